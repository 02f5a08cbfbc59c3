#!/bin/sh
# Tests `days` and `months`, and the example that keeps a record of its own.
set -eu

. test/support/setup.sh
compile_sanitized hosts/c/rainjob.c hosts/c/example_record.c

disputed() { echo "all.rain: station $1 is disputed on $2"; }

# ---- Resends, corrections and disputes ----

# A bulletin that's sent again changes nothing.
rainjob write tables.csv february.txt > f.rain
cat > f.days <<'END'
82331,2026-02-19,0.04,0
83781,2026-02-17,0.0,0
83781,2026-02-18,trace,0
83781,2026-02-19,missing,0
83784,2026-02-18,12.5,0
83784,2026-02-19,682.8,0
END
cat > f.months <<'END'
82331,2026-02,1,0,0,27,0,0.040,0.040
83781,2026-02,0,1,1,26,0,trace,trace
83784,2026-02,2,0,0,26,0,695.300,682.800
END
for files in f.rain 'f.rain f.rain'; do
  cat $files > all.rain
  check_rows days tables.csv all.rain < f.days
  check_rows months tables.csv all.rain < f.months
done

: > all.rain
check_rows days tables.csv all.rain < /dev/null
check_rows months tables.csv all.rain < /dev/null

# A correction stands, wherever it comes.
sent 83784 2026-02-19 68.2 1 > fix.rain
sed 's/682.8,0/68.2,1/' f.days > fixed.days
for files in 'fix.rain f.rain f.rain' 'f.rain fix.rain f.rain' 'f.rain f.rain fix.rain'; do
  cat $files > all.rain
  check_rows days tables.csv all.rain < fixed.days
  sed 's/695.300,682.800/80.700,68.200/' f.months | check_rows months tables.csv all.rain
done

# Another program gets the same entries from the library, and goes on after a message that's refused.
head -c 58 f.rain > first.rain
tail -c +59 f.rain > second.rain
sent 7 2026-02-30 1 > undated.rain
head -c 30 fix.rain > cut.rain
example_record tables.csv first.rain second.rain cut.rain fix.rain undated.rain first.rain second.rain > output 2> errors
diff fixed.days output
lines 'cut.rain: refused' 'undated.rain: 1 left out' | diff - errors

# A late report fills a gap, and a missing reading withdraws another only if it's a correction.
{
  cat f.rain
  sent 83781 2026-02-19 3.5
  sent 83784 2026-02-18 missing
  sent 82331 2026-02-19 missing 1
} > all.rain
sed 's/missing,0/3.5,0/; s/0.04,0/missing,1/' f.days | check_rows days tables.csv all.rain
check_rows months tables.csv all.rain <<'END'
82331,2026-02,0,0,0,28,0,missing,missing
83781,2026-02,1,1,1,25,0,3.500,3.500
83784,2026-02,2,0,0,26,0,695.300,682.800
END

# A trace disputes a dry day until that's corrected, but 12.50 agrees with 12.5.
{ cat f.rain; sent 83781 2026-02-17 trace; sent_under 207001 83784 2026-02-18 12.5; } > dispute.rain
for files in 'dispute.rain dispute.rain' dispute.rain; do
  cat $files > all.rain
  sed 's/17,0.0/17,disputed/; s/12.5/12.50/' f.days | check_rows days tables.csv all.rain "$(disputed 83781 2026-02-17)"
  sed 's/0,1,1,26,0/0,0,1,26,1/' f.months | check_rows months tables.csv all.rain "$(disputed 83781 2026-02-17)"
done

sent 83781 2026-02-17 0 1 >> all.rain
sed 's/17,0.0,0/17,0.0,1/; s/12.5/12.50/' f.days | check_rows days tables.csv all.rain
check_rows months tables.csv all.rain < f.months

# ---- Readings that are left out ----

# A reading with no real date or no station is reported, unless it's missing.
{ sent 7 2024-02-29 1.5; sent 7 2026-02-30 missing; } > all.rain
lines 7,2024-02-29,1.5,0 | check_rows days tables.csv all.rain
lines 7,2024-02,1,0,0,28,0,1.500,1.500 | check_rows months tables.csv all.rain
{ sent 7 2100-02-29 2; sent missing 2024-02-28 2; } >> all.rain
lines 7,2024-02-29,1.5,0 | check_rows days tables.csv all.rain "$(left_out 66 '1 reading')" "$(left_out 99 '1 reading')"
lines 7,2024-02,1,0,0,28,0,1.500,1.500 |
  check_rows months tables.csv all.rain "$(left_out 66 '1 reading')" "$(left_out 99 '1 reading')"

# A withdrawal stands if it can be dated.
grep -v ^82331 f.days > first.days
grep -v ^82331 f.months > first.months
sent 83784 2026-2-19 missing 1 | cat first.rain - > all.rain
sed 's/682.8,0/missing,1/' first.days | check_rows days tables.csv all.rain

# Takes a missing reading's station, date and correction number, and any complaint.
changes_nothing() {
  sent "$1" "$2" missing "$3" > withdrawal.rain
  shift 3
  cat first.rain withdrawal.rain > all.rain
  check_rows days tables.csv all.rain "$@" < first.days
  check_rows months tables.csv all.rain "$@" < first.months
}

# If it can't be, it's reported, to another program too.
for slip in '83784 missing-2-19' 'missing 2026-2-19' '83784 2026-13-19' '83784 2026-2-0' '83784 2026-2-32' \
    '83784 2026-2-missing' 'missing 2026-2-30'; do
  changes_nothing $slip 1 "$(left_out 58 '1 reading')"
  example_record tables.csv first.rain withdrawal.rain > output 2> errors
  diff first.days output
  lines 'withdrawal.rain: 1 left out' | diff - errors
done

# Padding isn't, and nor is a missing reading that's no correction.
for date in 2026-2-29 2026-2-30 2026-2-31 2026-4-31; do changes_nothing 83784 $date 1; done
for correction in 0 missing ''; do changes_nothing 83784 missing-2-19 "$correction"; done

{
  echo 'bulletin 008192 001001 301011 102004 004003 013011'
  lines '008192 1' '001001 83784' '004001 2026' '004002 2'
  printf '004003 %s\n013011 %s\n' 19 68.2 30 missing 32 missing 31 5
} | rainjob write tables.csv /dev/stdin | cat first.rain - > all.rain
sed 's/682.8,0/68.2,1/' first.days | check_rows days tables.csv all.rain "$(left_out 58 '2 readings')"

# Nothing carries over from one bulletin to the next.
printf 'bulletin 013011 013011 013011\n013011 1\n013011 missing\n013011 trace\n' > bare.txt
{ sent 7 2026-01-01 1; rainjob write tables.csv bare.txt; } > all.rain
lines 7,2026-01-01,1.0,0 | check_rows days tables.csv all.rain "$(left_out 33 '2 readings')"

# ---- Rows and their order ----

# Stations are in the order of their numbers, and a reading keeps all of its decimals.
{ sent_under 207003 7 2026-01-31 0.0254; sent 7 2026-02-01 4; sent 10 2026-01-31 0; } > all.rain
lines 7,2026-01-31,0.0254,0 7,2026-02-01,4.0,0 10,2026-01-31,0.0,0 | check_rows days tables.csv all.rain

# One that's too fine to add costs only its month's row, until it's corrected.
lines 7,2026-02,1,0,0,27,0,4.000,4.000 10,2026-01,0,1,0,30,0,0.000,0.000 > others.months
check_rows months tables.csv all.rain "months: no row for station 7 in 2026-01: $inexact" < others.months
sent 7 2026-01-31 0.1 1 >> all.rain
lines 7,2026-01,1,0,0,30,0,0.100,0.100 | cat - others.months | check_rows months tables.csv all.rain

# The first and last dates, and a correction number that needs a wider field.
{ sent 7 9999-12-31 1 15; sent 7 1-1-1 2; } > all.rain
lines 7,0001-01-01,2.0,0 7,9999-12-31,1.0,15 | check_rows days tables.csv all.rain
lines 7,0001-01,1,0,0,30,0,2.000,2.000 7,9999-12,1,0,0,30,0,1.000,1.000 | check_rows months tables.csv all.rain

# Rows that differ only in their year or their station are kept apart. A disputed day has no total.
{ sent 7 2000-02-01 1; sent 7 2100-02-01 2; sent 8 2100-02-01 3; sent 8 2100-02-01 4; } > all.rain
check_rows months tables.csv all.rain "$(disputed 8 2100-02-01)" <<'END'
7,2000-02,1,0,0,28,0,1.000,1.000
7,2100-02,1,0,0,27,0,2.000,2.000
8,2100-02,0,0,0,27,1,missing,missing
END

# ---- Mistakes that pass without a complaint, as README.md's limits say ----

# A correction number carries on to the next station, whose false reading then outranks its correction.
{
  lines 'bulletin 008192 301011 004003 102002 001001 013011' '008192 2' '004001 2026' '004002 2' '004003 19'
  printf '001001 %s\n013011 %s\n' 83781 5 83784 682.8
} | rainjob write tables.csv /dev/stdin | cat - fix.rain > all.rain
lines 83781,2026-02-19,5.0,2 83784,2026-02-19,682.8,2 | check_rows days tables.csv all.rain

# The year 26 doesn't correct 2026.
sent 83784 26-02-19 68.2 1 | cat first.rain - > all.rain
lines 83784,0026-02-19,68.2,1 | LC_ALL=C sort - first.days | check_rows days tables.csv all.rain

# A correction of one day withdraws another that it gives as missing.
{
  lines 'bulletin 008192 001001 301011 102002 004003 013011' '008192 1' '001001 83784' '004001 2026' '004002 2'
  printf '004003 %s\n013011 %s\n' 18 missing 19 68.2
} | rainjob write tables.csv /dev/stdin | cat first.rain - > all.rain
sed 's/12.5,0/missing,1/; s/682.8,0/68.2,1/' first.days | check_rows days tables.csv all.rain

# Two equal readings for a day count as one, except in `stats`.
{
  lines 'bulletin 001001 301011 004003 013011 013011' '001001 7' '004001 2026' '004002 2' '004003 19'
  lines '013011 5' '013011 5'
} | rainjob write tables.csv /dev/stdin > all.rain
lines 7,2026-02,1,0,0,27,0,5.000,5.000 | check_rows months tables.csv all.rain
lines 7,2,0,0,0,10.000,5.000 | check_rows stats tables.csv all.rain

# Short text passes as a heading.
echo '404 Not Found' > all.rain
check_rows days tables.csv all.rain < /dev/null

# ---- Damage and skipped messages ----

# A correction that's damaged or cut short is skipped.
{ head -c 24 fix.rain; printf '\377'; tail -c +26 fix.rain; cat f.rain; head -c 20 fix.rain; } > all.rain
skipped="all.rain: skipped 35 bytes at byte 0: the message's checksum doesn't match its bytes"
cut="all.rain: skipped 20 bytes at byte $(cat fix.rain f.rain | wc -c): the message is cut short"
check_rows days tables.csv all.rain "$skipped" "$cut" < f.days
check_rows months tables.csv all.rain "$skipped" "$cut" < f.months

# If the damage comes with a right checksum, it reaches the dates and the corrections.
for at in $(seq "$(head -c -8 fix.rain | wc -c)"); do
  for byte in '\000' '\377'; do
    { head -c "$((at - 1))" fix.rain; printf "$byte"; tail -c "+$((at + 1))" fix.rain; } | head -c -8 | sealed > damaged.rain
    cat f.rain damaged.rain > all.rain
    run days tables.csv all.rain
    run months tables.csv all.rain
    if grep checksum errors; then exit 1; fi
  done
done

cp f.rain all.rain
(
  export WORK_LIMIT=20
  head -n 1 f.days | check_rows days tables.csv all.rain \
    'all.rain: skipped the message at byte 0: code 013011: the work limit was reached'
)

# ---- Other tables ----

# Tables needn't have the correction number.
grep -v ^008192 tables.csv > older.csv
check_rows days older.csv all.rain < f.days
check_rows months older.csv all.rain < f.months

# ---- Months that lose their rows ----

# Takes the reason, a change of precision, and the rain of station 7's first days in February.
# Its other months and its neighbors keep their rows, and a dispute in that month is still named.
costs_one_month() {
  reason=$1 change=$2
  shift 2
  cp others.rain all.rain
  day=0
  for rain; do
    day=$((day + 1))
    sent_under $change 7 2026-02-$day $rain >> all.rain
  done

  dispute=$(disputed 7 2026-02-28)
  check_rows months tables.csv all.rain "$dispute" "months: no row for station 7 in 2026-02: $reason" < others.months

  for each in $(seq $day); do sent 7 2026-02-$each missing 1; done >> all.rain
  lines 7,2026-02,0,0,0,27,1,missing,missing | LC_ALL=C sort - others.months |
    check_rows months tables.csv all.rain "$dispute"
}

# From here on, the tables make 013011 a measure, so that it can be negative.
sed -i 's/^013011,.*/013011,measure,Rain,mm,2,-10,17/' tables.csv
{
  sent 6 2026-02-01 1; sent 8 2026-02-01 2
  sent 7 2026-01-31 3; sent 7 2026-03-01 4
  sent 7 2026-02-28 5; sent 7 2026-02-28 6
} > others.rain
cat > others.months <<'END'
6,2026-02,1,0,0,27,0,1.000,1.000
7,2026-01,1,0,0,30,0,3.000,3.000
7,2026-03,1,0,0,30,0,4.000,4.000
8,2026-02,1,0,0,27,0,2.000,2.000
END
costs_one_month 'its rainfall is negative' 207000 -0.1
costs_one_month 'its rainfall is negative' 207002 -0.001 0.0001
costs_one_month "$inexact" 207002 0.0254 0.0246
costs_one_month "$inexact" 202112 10000000000000000
costs_one_month "$inexact" 202112 5000000000000000 5000000000000000

# To `days`, negative rain is a reading like any other. Disputed, it costs `months` no row.
sent 7 2026-01-01 -0.1 > all.rain
lines 7,2026-01-01,-0.10,0 | check_rows days tables.csv all.rain
sent 7 2026-01-01 0.1 >> all.rain
lines 7,2026-01,0,0,0,30,1,missing,missing | check_rows months tables.csv all.rain "$(disputed 7 2026-01-01)"
