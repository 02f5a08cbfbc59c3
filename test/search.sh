#!/bin/sh
# Tests reading past headings and damage, with the batch job and the example that searches by itself.
set -eu

. test/support/setup.sh
compile_sanitized hosts/c/rainjob.c hosts/c/example_search.c

# All four commands have to print just the same for all.rain as for the given files of whole messages.
# Any other arguments are the complaints about all.rain. What `days` printed is left in `output`.
reads_as() {
  cat /dev/null $1 > whole.rain
  shift
  for command in show stats months days; do
    rainjob $command tables.csv whole.rain > expected
    check $command tables.csv all.rain "$@"
    diff expected output
  done
}

has_days() { lines "$@" | with_column_names days | diff - output; }

rainjob write tables.csv february.txt > february.rain
head -c 58 february.rain > a
tail -c +59 february.rain > b
sent 83784 2026-02-19 68.2 1 > c
printf 'ISRA01 SBBR 191200\r\r\n' > h
printf '\r\n' > crlf
head -c 20 b > cut_b

a_but_last='83781,2026-02-17,0.0,0 83781,2026-02-18,trace,0 83781,2026-02-19,missing,0 83784,2026-02-18,12.5,0'
b_row=82331,2026-02-19,0.04,0
c_row=83784,2026-02-19,68.2,1
cut_short='the message is cut short'
no_mark="the bytes don't begin with RAIN"

# ---- Headings ----

# Headings are passed over in silence, even one that has a message's marks.
cat h a crlf h b crlf > all.rain
reads_as 'a b'
echo 'RAINFALL 7777' | cat - a b > all.rain
reads_as 'a b'
cp h all.rain
reads_as ''

# Text is damage if it's too long for a heading, or has no line ending.
printf '%199s\n' '' | tr ' ' x | cat a - b > all.rain
reads_as 'a b'
printf '%200s\n' '' | tr ' ' x | cat a - b > all.rain
reads_as 'a b' "all.rain: skipped 201 bytes at byte 58: $no_mark"
printf RAI | cat a b - > all.rain
reads_as 'a b' "all.rain: skipped 3 bytes at byte 90: $cut_short"
cp february.txt all.rain
reads_as '' "all.rain: skipped 534 bytes at byte 0: $no_mark"

# ---- Messages that are cut short ----

head -c 70 february.rain > cut.rain
check show tables.csv cut.rain 'cut.rain: skipped 12 bytes at byte 58: the message is cut short'

# A message that's cut short doesn't cost the next one.
cat a cut_b c > all.rain
reads_as 'a c' "all.rain: skipped 20 bytes at byte 58: $cut_short"
has_days $a_but_last $c_row

# Another program finds the same.
example_search < all.rain > output
diff - output <<END
58 bytes at 0: a whole message
20 bytes at 58: damage, since $cut_short
35 bytes at 78: a whole message
END

# The next message is read even if it ends just where the cut one would have.
head -c 23 a | cat - c b > all.rain
reads_as 'c b' "all.rain: skipped 23 bytes at byte 0: $cut_short"
has_days $b_row $c_row

# A dry month is cut short, and the next message ends just where it would have.
{ echo 'bulletin 101028 013011'; yes '013011 0' | head -n 28; } > month.txt
printf 'bulletin 013011\n013011 0\n' > day.txt
rainjob write tables.csv month.txt > month.rain
rainjob write tables.csv day.txt > day.rain
test "$(wc -c < month.rain)" -eq 64
test "$(wc -c < day.rain)" -eq 22
head -c 42 month.rain | cat - day.rain > spliced.rain
lines missing,0,1,0,0,0.000,0.000 | check_rows stats tables.csv spliced.rain \
  'spliced.rain: skipped 42 bytes at byte 0: the message is cut short'

# ---- Changed bytes ----

# Takes the byte of the first message whose lowest bit is changed, and the reason to expect.
flipped() {
  byte=$(od -An -tu1 -j "$1" -N 1 a)
  { head -c "$1" a; printf "\\$(printf %o $((byte ^ 1)))"; tail -c "+$(($1 + 2))" a; cat b; } > all.rain
  reads_as b "all.rain: skipped 58 bytes at byte 0: $2"
  has_days $b_row
}

flipped 0 "$no_mark"
flipped 7 "$cut_short"
flipped 30 "the message's checksum doesn't match its bytes"
flipped 57 "the message's size doesn't match its contents"

# One bit is flipped, which would make 12.5 mm 217.3. The message after it is still read.
printf 'bulletin 001001 013011\n001001 83781\n013011 12.5\n' | rainjob write tables.csv /dev/stdin > one.rain
mismatch="skipped 26 bytes at byte 0: the message's checksum doesn't match its bytes"
{ head -c 16 one.rain; printf '\303'; tail -c +18 one.rain; cat one.rain; } > flipped.rain
lines 83781,1,0,0,0,12.500,12.500 | check_rows stats tables.csv flipped.rain "flipped.rain: $mismatch"
check show tables.csv flipped.rain "flipped.rain: $mismatch"
rainjob show tables.csv one.rain | diff - output

# Whichever byte of a file is damaged, that's reported. If its two messages then get right
# checksums, the damage reaches their codes and fields.
for at in $(seq "$(wc -c < february.rain)"); do
  for byte in '\000' '\377'; do
    { head -c "$((at - 1))" february.rain; printf "$byte"; tail -c "+$((at + 1))" february.rain; } > damaged.rain
    { head -c 50 damaged.rain | sealed; tail -c +59 damaged.rain | head -c -8 | sealed; } > resealed.rain
    for command in show stats; do
      run $command tables.csv damaged.rain
      cmp -s damaged.rain february.rain || test -s errors
      run $command tables.csv resealed.rain
      if grep checksum errors; then exit 1; fi
    done
  done
done

# ---- What is reported ----

# An unbroken stretch is named once, whatever it's made of, and separate ones are each named.
cat h a h cut_b cut_b c > all.rain
reads_as 'a c' "all.rain: skipped 61 bytes at byte 79: $no_mark"
has_days $a_but_last $c_row
printf x | cat - a cut_b c cut_b > all.rain
reads_as 'a c' "all.rain: skipped 1 byte at byte 0: $no_mark" \
  "all.rain: skipped 20 bytes at byte 59: $cut_short" \
  "all.rain: skipped 20 bytes at byte 114: $cut_short"

# What's reported of a whole message counts from the start of the file, headings and all.
cat h a h c > all.rain
(
  export WORK_LIMIT=10
  reads_as c "all.rain: skipped the message at byte 21: code 101000: the repeat's count is beyond the work limit"
  has_days $c_row
)

sent 83784 2026-02-30 68.2 1 | cat h a h - > all.rain
lines $a_but_last 83784,2026-02-19,682.8,0 | check_rows days tables.csv all.rain "$(left_out 100 '1 reading')"

# The tables refuse this message's code, 063255. It's skipped whole, with the message that's inside it.
{ printf 'RAIN\0\0\0\67\0\1\77\377'; cat c; } | sealed | cat - b > all.rain
reads_as b "all.rain: skipped the message at byte 0: code 063255: the code isn't in the tables"
