#!/bin/sh
# Tests `rainjob stats`.
set -eu

. test/support/setup.sh
compile_sanitized hosts/c/rainjob.c

# ---- Rows ----

printf 'bulletin 001001 013011\n001001 83781\n013011 12.5\n' | rainjob write tables.csv /dev/stdin > one.rain
lines 83781,1,0,0,0,12.500,12.500 | check_rows stats tables.csv one.rain

# Statistics keep gaps, traces and dry days apart, and add readings of different precisions.
cat february.txt - > season.txt <<'END'
bulletin 013011 102003 001001 013011
013011 1
001001 82331
013011 0.1
001001 1
013011 missing
001001 2
013011 0
END
rainjob write tables.csv season.txt > season.rain
check_rows stats tables.csv season.rain <<'END'
1,0,0,0,1,missing,missing
2,0,1,0,0,0.000,0.000
82331,2,0,0,0,0.140,0.100
83781,0,1,1,1,trace,trace
83784,2,0,0,0,695.300,682.800
missing,1,0,0,0,1.000,1.000
END

# Stations come in the order of their numbers, and then a trace and a missing one.
lines 001001,rainfall,Station,,0,0,17 013011,rainfall,Rain,mm,1,0,12 > order.csv
{
  echo 'bulletin 102004 001001 013011'
  printf '001001 %s\n013011 %s\n' missing 1 trace 2 10 3 9 trace
} | rainjob write order.csv /dev/stdin > order.rain
check_rows stats order.csv order.rain <<'END'
9,0,0,1,0,trace,trace
10,1,0,0,0,3.000,3.000
trace,1,0,0,0,2.000,2.000
missing,1,0,0,0,1.000,1.000
END

# If the tables make the station a measure, a change of precision gives 8378 the units of 83780.
sed 's/^001001,identifier/001001,measure/' tables.csv > measures.csv
printf 'bulletin %s 001001 013011\n001001 %s\n013011 1\n' 207000 83780 207001 8378 > two.txt
rainjob write measures.csv two.txt > two.rain
check_rows stats measures.csv two.rain <<'END'
8378,1,0,0,0,1.000,1.000
83780,1,0,0,0,1.000,1.000
END

# The statistics depend on the readings alone, and not on the kinds and scales that carry them.
for station in identifier,,,0,0 count,,,0,0 measure,,,0,-5 measure,,,2,0 rainfall,,,0,0; do
  for rain in rainfall,,,1,0 measure,,,1,-1 identifier,,,0,-5; do
    printf '001001,%s,17\n013011,%s,12\n' "$station" "$rain" > kinds.csv
    for change in 201130 202127 202129 207001; do
      printf 'bulletin %s 102002 001001 013011\n001001 10\n013011 10\n001001 100\n013011 0\n' \
        201000 "$change" > kinds.txt
      rainjob write kinds.csv kinds.txt > kinds.rain
      lines 10,2,0,0,0,20.000,10.000 100,0,2,0,0,0.000,0.000 | check_rows stats kinds.csv kinds.rain
    done
  done
done

# A bulletin can have 200,000 stations, though the tables' count stops at 254. Here they come in rising,
# falling and shuffled order.
awk 'BEGIN {
  for (n = 1; n <= 200000; n++) printf "%d,1,0,0,0,%d.500,%d.500\n", n, n % 1000, n % 1000
}' > network.rows
for stride in 1 199999 7919; do
  awk -v stride=$stride 'BEGIN {
    print "bulletin 102000 031001 001001 013011\n031001 200000"
    for (i = 0; i < 200000; i++) { n = 1 + i * stride % 200000; print "001001 " n "\n013011 " n % 1000 ".5" }
  }' > network.txt
  rainjob write tables.csv network.txt > network.rain
  check_rows stats tables.csv network.rain < network.rows
done

# ---- Stations that lose their rows ----

not_whole="its number isn't a whole number of 64 bits"

# A reading that's too fine to add costs only its own station its row.
{
  echo 'bulletin 207003 102003 001001 013011'
  printf '001001 %s\n013011 %s\n' 82331 4 82331 0.0254 83781 12.5
} > inch.txt
rainjob write tables.csv inch.txt > inch.rain
lines 83781,1,0,0,0,12.500,12.500 | check_rows stats tables.csv inch.rain \
  "stats: no row for station 82331: $inexact"

printf 'bulletin 207003 013011\n013011 0.0001\n' > finest.txt
rainjob write tables.csv finest.txt > finest.rain
check_rows stats tables.csv finest.rain "stats: no row for station missing: $inexact" < /dev/null

# Tables can make 013011 a measure, as they might to copy BUFR's, where -0.1 stands for a trace.
sed 's/^013011,.*/013011,measure,Rain,mm,1,-1,14/' tables.csv > measures.csv
printf 'bulletin 013011 013011\n013011 0.1\n013011 -0.1\n' > negative.txt
rainjob write measures.csv negative.txt > negative.rain
check stats measures.csv negative.rain 'stats: no row for station missing: its rainfall is negative'

printf '001001,measure,Station,,1,0,17\n' > kinds.csv
printf 'bulletin 001001\n001001 1.5\n' > kinds.txt
rainjob write kinds.csv kinds.txt > kinds.rain
check stats kinds.csv kinds.rain "stats: no row for station 1.5: $not_whole"

# Whatever is odd about a station, and wherever that comes, it's named once and the other rows are
# just as they'd be without it. These tables let any of it through.
printf '001001,measure,Station,,1,-100,17\n013011,measure,Rain,mm,4,-10,17\n' > loose.csv
printf 'bulletin 013011\n013011 3\n' > others.txt
printf 'bulletin 001001 013011 013011\n001001 %s\n013011 1\n013011 2\n' 1 15 2 1 >> others.txt
rainjob write loose.csv others.txt > others.rain
rainjob stats loose.csv others.rain > others.csv

# Takes the station, the reason, and the odd bulletin's codes and readings. That's tried before,
# between and after the others, once and twice, and with a good reading of station 7 at both ends.
costs_one_row() {
  printf "bulletin $3\n" > odd.txt
  for line in 0 2 6 10 14 18; do
    for middle in odd.txt 'odd.txt odd.txt'; do
      { head -n $line others.txt; cat $middle; tail -n +$((line + 1)) others.txt; } > mixed.txt
      if test "$1" = 7; then cat seven.txt mixed.txt seven.txt; else cat mixed.txt; fi > all.txt
      rainjob write loose.csv all.txt > all.rain
      check stats loose.csv all.rain "stats: no row for station $1: $2"
      diff others.csv output
    done
  done
}

printf 'bulletin 001001 013011\n001001 7\n013011 5\n' > seven.txt
costs_one_row 7 "$inexact" '001001 013011\n001001 7\n013011 0.0001'
costs_one_row 7 "$inexact" '001001 013011 013011\n001001 7\n013011 0.0254\n013011 0.0246'
costs_one_row 7 "$inexact" '001001 202110 013011\n001001 7\n013011 10000000000000000'
costs_one_row 7 "$inexact" '001001 202110 013011 013011\n001001 7\n013011 5000000000000000\n013011 5000000000000000'
costs_one_row 7 'its rainfall is negative' '001001 013011\n001001 7\n013011 -0.001'
costs_one_row 7 'its rainfall is negative' '001001 013011 013011\n001001 7\n013011 -0.001\n013011 0.0001'
costs_one_row 1.5 "$not_whole" '001001 013011\n001001 1.5\n013011 9'
costs_one_row -1.5 "$not_whole" '001001 013011\n001001 -1.5\n013011 -0.001'
costs_one_row 1.5 "$not_whole" '001001 013011 207001 001001 013011\n001001 1.5\n013011 9\n001001 1.5\n013011 9'
costs_one_row 15000000000000000000 "$not_whole" \
  '202109 001001 202110 001001 202000 013011\n001001 15000000000000000000\n001001 15000000000000000000\n013011 9'

# In one bulletin, an odd station's rain doesn't go to the one before it, or hide the one after it.
{
  echo 'bulletin 102005 001001 013011'
  printf '001001 %s\n013011 %s\n' 1 1 2.5 9 3 -0.001 4 0.0001 5 2
} > several.txt
rainjob write loose.csv several.txt > several.rain
lines 1,1,0,0,0,1.000,1.000 5,1,0,0,0,2.000,2.000 | check_rows stats loose.csv several.rain \
  'stats: no row for station 3: its rainfall is negative' \
  "stats: no row for station 4: $inexact" \
  "stats: no row for station 2.5: $not_whole"
