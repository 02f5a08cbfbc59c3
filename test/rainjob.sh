#!/bin/sh
# Tests the batch job's `write`, `show` and `stats`.
set -eu

. test/support/setup.sh
compile_sanitized hosts/c/rainjob.c

# What's shown can be written again, and gives the same bytes.
rainjob write tables.csv february.txt > february.rain
rainjob show tables.csv february.rain > shown.txt
rainjob write tables.csv shown.txt | cmp - february.rain
grep -E '^(bulletin| *013011)' shown.txt > rain.txt
diff - rain.txt <<'END'
bulletin 210013 013011 301011 101000 031001 307001
    013011 0.0  # Precipitação (mm)
    013011 trace  # Precipitação (mm)
    013011 missing  # Precipitação (mm)
    013011 12.5  # Precipitação (mm)
    013011 682.8  # Precipitação (mm)
bulletin 301011 307002
  013011 0.04  # Precipitação (mm)
END

# This report begins with a comment, which ends at the first carriage return.
tr '\n' '\r' < february.txt > mac.txt
rainjob write tables.csv mac.txt | cmp - february.rain

# However its lines end, a report gives the same bytes, and a mistake is on the same line.
for odd in '\n' '\r\n' '\r'; do
  for even in '\n' '\r\n' '\r'; do
    sed 's/$/ # A comment/' february.txt |
      awk -v odd="$odd" -v even="$even" '{ printf "%s%s", $0, NR % 2 ? odd : even }' > endings.txt
    rainjob write tables.csv endings.txt | cmp - february.rain

    printf "${odd}${odd}# A comment${even}oops${odd}" > endings.txt
    check write tables.csv endings.txt "endings.txt: line 4 isn't a bulletin's codes or one of its readings"
  done
done

printf 'bulletin 013011\n013011 0.04\n' > fine.txt
check write tables.csv fine.txt \
  'fine.txt: bulletin at line 1: readings[0]: code 013011: the reading has more decimals than its field'
test ! -s output

printf 'bulletin 013011\n013011 1,5\n' > comma.txt
check write tables.csv comma.txt "comma.txt: line 2 isn't a bulletin's codes or one of its readings"

# This isn't 68 mm.
printf 'bulletin 013011\n013011 68\000.8\n' > zero.txt
check write tables.csv zero.txt 'zero.txt: line 2 has a zero byte'
test ! -s output

printf '301001,sequence,A,301002\n301002,sequence,B,301001\n' > circular.csv
check show circular.csv february.rain 'circular.csv: code 301001: the sequence contains itself'

printf '013011,rainfall,Precipita\347\343o,mm,1,0,12\n' > latin1.csv
check show latin1.csv february.rain "latin1.csv: line 1: the text isn't UTF-8"

# This message has 101000 031001 013011, a count of 200 and no more data. Those after it are read.
printf 'RAIN\0\0\0\31\0\3\101\0\37\1\15\13\310' | sealed | cat - february.rain > greedy.rain
check show tables.csv greedy.rain \
  "greedy.rain: skipped the message at byte 0: code 101000: the repeat's count is beyond the remaining data"
diff shown.txt output

head -c 70 february.rain > cut.rain
check show tables.csv cut.rain 'cut.rain: skipped 12 bytes at byte 58: the message is cut short'

row_a=83781,1,0,0,0,12.500,12.500
printf 'bulletin 001001 013011\n001001 83781\n013011 12.5\n' > a.txt
rainjob write tables.csv a.txt > a.rain
test "$(od -An -tx1 a.rain | tr -d ' \n')" = 5241494e0000001a000201010d0ba3a283f01381267037373737
lines $row_a | check_rows stats tables.csv a.rain

# Some editors begin a file with a byte order mark.
printf $mark | cat - a.txt > marked.txt
rainjob write tables.csv marked.txt | cmp - a.rain
{ head -n 1 a.txt; printf $mark; tail -n +2 a.txt; } > marked.txt
check write tables.csv marked.txt "marked.txt: line 2 isn't a bulletin's codes or one of its readings"
test ! -s output

# This was 682.8 mm before it was cut short.
printf 'bulletin 001001 013011\n001001 83784\n013011 68' | cat a.txt - > cut.txt
check write tables.csv cut.txt 'cut.txt: line 6 has no line ending'
cmp a.rain output
printf '\r' >> cut.txt
rainjob write tables.csv cut.txt > both.rain
lines $row_a 83784,1,0,0,0,68.000,68.000 | check_rows stats tables.csv both.rain

# One bit is flipped, which would make 12.5 mm 217.3. The message after it is still read.
mismatch="skipped 26 bytes at byte 0: the message's checksum doesn't match its bytes"
{ head -c 16 a.rain; printf '\303'; tail -c +18 a.rain; cat a.rain; } > flipped.rain
lines $row_a | check_rows stats tables.csv flipped.rain "flipped.rain: $mismatch"
check show tables.csv flipped.rain "flipped.rain: $mismatch"
rainjob show tables.csv a.rain | diff - output

# A dry month is cut short, and the next message ends just where it would have.
{ echo 'bulletin 101028 013011'; yes '013011 0' | head -n 28; } > month.txt
printf 'bulletin 013011\n013011 0\n' > day.txt
rainjob write tables.csv month.txt > month.rain
rainjob write tables.csv day.txt > day.rain
test "$(wc -c < month.rain)" -eq 64
test "$(wc -c < day.rain)" -eq 22
head -c 42 month.rain | cat - day.rain > spliced.rain
lines missing,0,1,0,0,0.000,0.000 | check_rows stats tables.csv spliced.rain \
  'spliced.rain: skipped 42 bytes at byte 0: the message is cut short'

# Whichever byte of a file is damaged, that's reported. If its two messages then get right
# checksums, the damage reaches their codes and fields.
for at in $(seq "$(wc -c < february.rain)"); do
  for byte in '\000' '\377'; do
    { head -c "$((at - 1))" february.rain; printf "$byte"; tail -c "+$((at + 1))" february.rain; } > damaged.rain
    { head -c 50 damaged.rain | sealed; tail -c +59 damaged.rain | head -c -8 | sealed; } > resealed.rain
    for command in show stats; do
      run $command tables.csv damaged.rain
      cmp -s damaged.rain february.rain || test -s errors
      run $command tables.csv resealed.rain
      if grep checksum errors; then exit 1; fi
    done
  done
done

# Wherever a report is cut, only messages of the whole report are written. If the cut is inside a
# line, that line is named, and the bulletin in progress isn't written.
printf '# Rain\nbulletin 013011\r013011 682.8\r\n\nbulletin 013011\n 013011 12.5 # mm\n \n# End\n' > whole.txt
rainjob write tables.csv whole.txt > whole.rain
for size in $(seq 0 "$(wc -c < whole.txt)"); do
  head -c "$size" whole.txt > cut.txt
  run write tables.csv cut.txt
  head -c "$(wc -c < output)" whole.rain | cmp - output

  sed 's/\r$//' cut.txt | tr '\r' '\n' > lines.txt
  if test -n "$(tail -c 1 cut.txt | tr -d '\r\n')"; then
    line=$(($(wc -l < lines.txt) + 1))
    check write tables.csv cut.txt "cut.txt: line $line has no line ending"
    test "$(wc -c < output)" -eq "$((line > 5 ? 26 : 0))"
  elif grep 'line ending' errors; then
    exit 1
  fi
done

: > empty.txt
rainjob write tables.csv empty.txt > empty.rain
test ! -s empty.rain

# A mark at the start changes nothing, whatever follows it, and even in a pipe.
for size in $(seq 0 30) "$(wc -c < whole.txt)"; do
  for report in whole.txt a.txt; do
    head -c "$size" $report > start.txt
    run write tables.csv /dev/stdin < start.txt
    cat output errors > unmarked
    printf $mark | cat - start.txt | run write tables.csv /dev/stdin
    cat output errors | cmp - unmarked
  done
done

# Anywhere else it's refused, and so are a second mark and a part of one.
for size in $(seq 1 "$(wc -c < a.txt)"); do
  { head -c "$size" a.txt; printf $mark; tail -c "+$((size + 1))" a.txt; } > marked.txt
  run write tables.csv marked.txt
  test -s errors
  test ! -s output
done

for start in $mark$mark '\357' '\357\273' "\n$mark"; do
  printf "$start" | cat - a.txt > marked.txt
  run write tables.csv marked.txt
  test -s errors
  test ! -s output
done

# The 21st code that the first message follows is its third rainfall.
(
  export WORK_LIMIT=20
  check show tables.csv february.rain \
    'february.rain: skipped the message at byte 0: code 013011: the work limit was reached'
)

# Statistics keep gaps, traces and dry days apart, and add readings of different precisions.
cat february.txt - > season.txt <<'END'
bulletin 013011 102003 001001 013011
013011 1
001001 82331
013011 0.1
001001 1
013011 missing
001001 2
013011 0
END
rainjob write tables.csv season.txt > season.rain
check_rows stats tables.csv season.rain <<'END'
1,0,0,0,1,missing,missing
2,0,1,0,0,0.000,0.000
82331,2,0,0,0,0.140,0.100
83781,0,1,1,1,trace,trace
83784,2,0,0,0,695.300,682.800
missing,1,0,0,0,1.000,1.000
END

# A reading that's too fine to add costs only its own station its row.
{
  echo 'bulletin 207003 102003 001001 013011'
  printf '001001 %s\n013011 %s\n' 82331 4 82331 0.0254 83781 12.5
} > inch.txt
rainjob write tables.csv inch.txt > inch.rain
lines $row_a | check_rows stats tables.csv inch.rain "stats: no row for station 82331: $inexact"

printf 'bulletin 207003 013011\n013011 0.0001\n' > finest.txt
rainjob write tables.csv finest.txt > finest.rain
check_rows stats tables.csv finest.rain "stats: no row for station missing: $inexact" < /dev/null

# Tables can make 013011 a measure, as they might to copy BUFR's, where -0.1 stands for a trace.
sed 's/^013011,.*/013011,measure,Rain,mm,1,-1,14/' tables.csv > measures.csv
printf 'bulletin 013011 013011\n013011 0.1\n013011 -0.1\n' > negative.txt
rainjob write measures.csv negative.txt > negative.rain
check stats measures.csv negative.rain 'stats: no row for station missing: its rainfall is negative'

# If they make the station a measure, a change of precision gives 8378 the units of 83780.
sed 's/^001001,identifier/001001,measure/' tables.csv > measures.csv
printf 'bulletin %s 001001 013011\n001001 %s\n013011 1\n' 207000 83780 207001 8378 > two.txt
rainjob write measures.csv two.txt > two.rain
check_rows stats measures.csv two.rain <<'END'
8378,1,0,0,0,1.000,1.000
83780,1,0,0,0,1.000,1.000
END

# The statistics depend on the readings alone, and not on the kinds and scales that carry them.
for station in identifier,,,0,0 count,,,0,0 measure,,,0,-5 measure,,,2,0 rainfall,,,0,0; do
  for rain in rainfall,,,1,0 measure,,,1,-1 identifier,,,0,-5; do
    printf '001001,%s,17\n013011,%s,12\n' "$station" "$rain" > kinds.csv
    for change in 201130 202127 202129 207001; do
      printf 'bulletin %s 102002 001001 013011\n001001 10\n013011 10\n001001 100\n013011 0\n' \
        201000 "$change" > kinds.txt
      rainjob write kinds.csv kinds.txt > kinds.rain
      lines 10,2,0,0,0,20.000,10.000 100,0,2,0,0,0.000,0.000 | check_rows stats kinds.csv kinds.rain
    done
  done
done

printf '001001,measure,Station,,1,0,17\n' > kinds.csv
printf 'bulletin 001001\n001001 1.5\n' > kinds.txt
rainjob write kinds.csv kinds.txt > kinds.rain
check stats kinds.csv kinds.rain "stats: no row for station 1.5: its number isn't a whole number of 64 bits"

# Whatever is odd about a station, and wherever that comes, it's named once and the other rows are
# just as they'd be without it. These tables let any of it through.
printf '001001,measure,Station,,1,-100,17\n013011,measure,Rain,mm,4,-10,17\n' > loose.csv
printf 'bulletin 013011\n013011 3\n' > others.txt
printf 'bulletin 001001 013011 013011\n001001 %s\n013011 1\n013011 2\n' 1 15 2 1 >> others.txt
rainjob write loose.csv others.txt > others.rain
rainjob stats loose.csv others.rain > others.csv

# Takes the station, the reason, and the odd bulletin's codes and readings. That's tried before,
# between and after the others, once and twice, and with a good reading of station 7 at both ends.
costs_one_row() {
  printf "bulletin $3\n" > odd.txt
  for line in 0 2 6 10 14 18; do
    for middle in odd.txt 'odd.txt odd.txt'; do
      { head -n $line others.txt; cat $middle; tail -n +$((line + 1)) others.txt; } > mixed.txt
      if test "$1" = 7; then cat seven.txt mixed.txt seven.txt; else cat mixed.txt; fi > all.txt
      rainjob write loose.csv all.txt > all.rain
      check stats loose.csv all.rain "stats: no row for station $1: $2"
      diff others.csv output
    done
  done
}

printf 'bulletin 001001 013011\n001001 7\n013011 5\n' > seven.txt
not_whole="its number isn't a whole number of 64 bits"
costs_one_row 7 "$inexact" '001001 013011\n001001 7\n013011 0.0001'
costs_one_row 7 "$inexact" '001001 013011 013011\n001001 7\n013011 0.0254\n013011 0.0246'
costs_one_row 7 "$inexact" '001001 202110 013011\n001001 7\n013011 10000000000000000'
costs_one_row 7 "$inexact" '001001 202110 013011 013011\n001001 7\n013011 5000000000000000\n013011 5000000000000000'
costs_one_row 7 'its rainfall is negative' '001001 013011\n001001 7\n013011 -0.001'
costs_one_row 7 'its rainfall is negative' '001001 013011 013011\n001001 7\n013011 -0.001\n013011 0.0001'
costs_one_row 1.5 "$not_whole" '001001 013011\n001001 1.5\n013011 9'
costs_one_row -1.5 "$not_whole" '001001 013011\n001001 -1.5\n013011 -0.001'
costs_one_row 1.5 "$not_whole" '001001 013011 207001 001001 013011\n001001 1.5\n013011 9\n001001 1.5\n013011 9'
costs_one_row 15000000000000000000 "$not_whole" \
  '202109 001001 202110 001001 202000 013011\n001001 15000000000000000000\n001001 15000000000000000000\n013011 9'

# In one bulletin, an odd station's rain doesn't go to the one before it, or hide the one after it.
{
  echo 'bulletin 102005 001001 013011'
  printf '001001 %s\n013011 %s\n' 1 1 2.5 9 3 -0.001 4 0.0001 5 2
} > several.txt
rainjob write loose.csv several.txt > several.rain
lines 1,1,0,0,0,1.000,1.000 5,1,0,0,0,2.000,2.000 | check_rows stats loose.csv several.rain \
  'stats: no row for station 3: its rainfall is negative' \
  "stats: no row for station 4: $inexact" \
  "stats: no row for station 2.5: $not_whole"

# A bulletin can have 200,000 stations, though the tables' count stops at 254.
awk 'BEGIN {
  print "bulletin 102000 031001 001001 013011\n031001 200000"
  for (n = 1; n <= 200000; n++) print "001001 " n "\n013011 " n % 1000 ".5"
}' > network.txt
rainjob write tables.csv network.txt > network.rain
rainjob stats tables.csv network.rain > stats.csv
test "$(sed -n 200000p stats.csv)" = 199999,1,0,0,0,999.500,999.500

# Prints tables with repeats that many deep around 013011, whose name and unit have that many
# letters of two bytes each. Sequence 300000 is the outermost.
nested_tables() {
  awk -v depth="$1" -v name="$2" -v unit="$3" '
    function code(n) { return sprintf("3%02d%03d", n / 256, n % 256) }
    function letters(n) { while (n--) printf "ç" }
    BEGIN {
      printf "031001,count,Count,,0,0,8\n013011,rainfall,"
      letters(name); printf ","; letters(unit); print ",1,0,12"
      for (n = 0; n < depth; n++) print code(n) ",sequence,,101001 " code(n + 1)
      print code(depth) ",sequence,,013011"
    }'
}

# A message of 30 KB isn't shown as gigabytes.
nested_tables 0 500000 2 > long.csv
{ printf 'bulletin 101000 031001 013011\n031001 20000\n'; yes '013011 0' | head -n 20000; } > dry.txt
rainjob write long.csv dry.txt > dry.rain
test "$(rainjob show long.csv dry.rain | head -c 20000000 | wc -c)" -lt 20000000

# Whatever the tables say, an observation is shown in a short line of UTF-8 that `write` can read.
printf 'bulletin 300000\n013011 682.8\n' > one.txt
for depth in 0 20 21 16000; do
  for name in 0 99 100 101 5000; do
    for unit in 0 101 5000; do
      for prefix in '' x; do
        nested_tables "$depth" "$name" "$unit" | sed "s/,ç/,${prefix}ç/g" > odd.csv
        rainjob write odd.csv one.txt > one.rain
        rainjob show odd.csv one.rain > shown.txt
        test "$(tail -n +2 shown.txt | wc -c)" -le 512
        iconv -f UTF-8 -t UTF-8 shown.txt > /dev/null
        rainjob write odd.csv shown.txt | cmp - one.rain
      done
    done
  done
done
