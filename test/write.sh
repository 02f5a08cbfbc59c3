#!/bin/sh
# Tests `rainjob write`.
set -eu

. test/support/setup.sh
compile_sanitized hosts/c/rainjob.c

bad_line="isn't a bulletin's codes or one of its readings"
rainjob write tables.csv february.txt > february.rain

# ---- Good reports ----

printf 'bulletin 001001 013011\n001001 83781\n013011 12.5\n' > a.txt
rainjob write tables.csv a.txt > a.rain
test "$(od -An -tx1 a.rain | tr -d ' \n')" = 5241494e0000001a000201010d0ba3a283f01381267037373737

: > empty.txt
rainjob write tables.csv empty.txt > empty.rain
test ! -s empty.rain

# The smallest message has no codes.
echo bulletin | rainjob write tables.csv /dev/stdin > least.rain
test "$(od -An -tx1 least.rain | tr -d ' \n')" = 5241494e000000120000aac689bb37373737
check show tables.csv least.rain
echo bulletin | diff - output

# A tab does for a blank, and a comment needs neither before it.
printf 'bulletin\t001001\t013011\n001001\t83781\n013011\t12.5#mm\n' > tabs.txt
rainjob write tables.csv tabs.txt | cmp - a.rain

# ---- Bad lines and bulletins ----

# In each of these, the last line is the bad one.
for report in '013011 1' 'bulletin 13011' 'bulletin 013011\n013011' 'bulletin 013011\n013011 1 mm'; do
  printf "$report\n" > bad.txt
  check write tables.csv bad.txt "bad.txt: line $(wc -l < bad.txt) $bad_line"
  test ! -s output
done

printf 'bulletin 013011\n013011 0.04\n' > fine.txt
check write tables.csv fine.txt \
  'fine.txt: bulletin at line 1: readings[0]: code 013011: the reading has more decimals than its field'
test ! -s output

printf 'bulletin 013011\n013011 1,5\n' > comma.txt
check write tables.csv comma.txt "comma.txt: line 2 $bad_line"

# This isn't 68 mm.
printf 'bulletin 013011\n013011 68\000.8\n' > zero.txt
check write tables.csv zero.txt 'zero.txt: line 2 has a zero byte'
test ! -s output

# ---- Line endings ----

# This report begins with a comment, which ends at the first carriage return.
tr '\n' '\r' < february.txt > mac.txt
rainjob write tables.csv mac.txt | cmp - february.rain

# However its lines end, a report gives the same bytes, and a mistake is on the same line.
for odd in '\n' '\r\n' '\r'; do
  for even in '\n' '\r\n' '\r'; do
    sed 's/$/ # A comment/' february.txt |
      awk -v odd="$odd" -v even="$even" '{ printf "%s%s", $0, NR % 2 ? odd : even }' > endings.txt
    rainjob write tables.csv endings.txt | cmp - february.rain

    printf "${odd}${odd}# A comment${even}oops${odd}" > endings.txt
    check write tables.csv endings.txt "endings.txt: line 4 $bad_line"
  done
done

# This was 682.8 mm before it was cut short.
printf 'bulletin 001001 013011\n001001 83784\n013011 68' | cat a.txt - > cut.txt
check write tables.csv cut.txt 'cut.txt: line 6 has no line ending'
cmp a.rain output
printf '\r' >> cut.txt
rainjob write tables.csv cut.txt > both.rain
lines 83781,1,0,0,0,12.500,12.500 83784,1,0,0,0,68.000,68.000 | check_rows stats tables.csv both.rain

# Wherever a report is cut, only messages of the whole report are written. If the cut is inside a
# line, that line is named, and the bulletin in progress isn't written.
printf '# Rain\nbulletin 013011\r013011 682.8\r\n\nbulletin 013011\n 013011 12.5 # mm\n \n# End\n' > whole.txt
rainjob write tables.csv whole.txt > whole.rain
for size in $(seq 0 "$(wc -c < whole.txt)"); do
  head -c "$size" whole.txt > cut.txt
  run write tables.csv cut.txt
  head -c "$(wc -c < output)" whole.rain | cmp - output

  sed 's/\r$//' cut.txt | tr '\r' '\n' > lines.txt
  if test -n "$(tail -c 1 cut.txt | tr -d '\r\n')"; then
    line=$(($(wc -l < lines.txt) + 1))
    check write tables.csv cut.txt "cut.txt: line $line has no line ending"
    test "$(wc -c < output)" -eq "$((line > 5 ? 26 : 0))"
  elif grep 'line ending' errors; then
    exit 1
  fi
done

# ---- Byte order marks ----

# Some editors begin a file with a byte order mark.
printf $mark | cat - a.txt > marked.txt
rainjob write tables.csv marked.txt | cmp - a.rain
{ head -n 1 a.txt; printf $mark; tail -n +2 a.txt; } > marked.txt
check write tables.csv marked.txt "marked.txt: line 2 $bad_line"
test ! -s output

# A mark at the start changes nothing, whatever follows it, and even in a pipe.
for size in $(seq 0 30) "$(wc -c < whole.txt)"; do
  for report in whole.txt a.txt; do
    head -c "$size" $report > start.txt
    run write tables.csv /dev/stdin < start.txt
    cat output errors > unmarked
    printf $mark | cat - start.txt | run write tables.csv /dev/stdin
    cat output errors | cmp - unmarked
  done
done

# Anywhere else it's refused, and so are a second mark and a part of one.
for size in $(seq 1 "$(wc -c < a.txt)"); do
  { head -c "$size" a.txt; printf $mark; tail -c "+$((size + 1))" a.txt; } > marked.txt
  run write tables.csv marked.txt
  test -s errors
  test ! -s output
done

for start in $mark$mark '\357' '\357\273' "\n$mark"; do
  printf "$start" | cat - a.txt > marked.txt
  run write tables.csv marked.txt
  test -s errors
  test ! -s output
done
