#!/bin/sh
# Tests the daily record's commands, in the batch job at the given path. It starts in the package's
# folder.
set -eu

. hosts/c/test_setup.sh
tables=tables.csv

# Prints a message of one reading. Takes the station, the date, the rain, and any correction number.
# If `under` is set, that code comes first.
sent() {
  {
    echo "bulletin ${under:-} ${4:+008192} 001001 301011 004003 013011"
    echo "${4:+008192 $4}"
    echo "001001 $1"
    echo "$2" | awk -F- '{ print "004001 " $1 "\n004002 " $2 "\n004003 " $3 }'
    echo "013011 $3"
  } | "$rainjob" write $tables /dev/stdin
}

under() { (under=$1; shift; "$@"); }

# Runs a command on all.rain, and expects the rows on its input. Any other arguments are the
# complaints, and the exit has to be 1 just if there are some.
prints() {
  command=$1
  shift
  status=0
  "$rainjob" $command $tables all.rain > output 2> errors < /dev/null || status=$?
  for complaint; do echo "rainjob: $complaint"; done | diff - errors
  test $status = $(($# > 0))
  case $command in
    days) echo station,date,rain,correction ;;
  esac > expected
  cat >> expected
  diff expected output
}

rows() { printf '%s\n' "$@"; }
disputed() { echo "all.rain: station $1 is disputed on $2"; }
left_out() { echo "all.rain: message at byte $1: $2 left out, with no valid station, date or correction"; }

# A bulletin that's sent again changes nothing.
"$rainjob" write tables.csv february.txt > f.rain
cat > f.days <<'END'
82331,2026-02-19,0.04,0
83781,2026-02-17,0.0,0
83781,2026-02-18,trace,0
83781,2026-02-19,missing,0
83784,2026-02-18,12.5,0
83784,2026-02-19,682.8,0
END
for files in f.rain 'f.rain f.rain'; do
  cat $files > all.rain
  prints days < f.days
done

: > all.rain
prints days < /dev/null

# A correction stands, wherever it comes.
sent 83784 2026-02-19 68.2 1 > fix.rain
sed 's/682.8,0/68.2,1/' f.days > fixed.days
for files in 'fix.rain f.rain f.rain' 'f.rain fix.rain f.rain' 'f.rain f.rain fix.rain'; do
  cat $files > all.rain
  prints days < fixed.days
done

# A late report fills a gap, and a missing reading withdraws another only if it's a correction.
{
  cat f.rain
  sent 83781 2026-02-19 3.5
  sent 83784 2026-02-18 missing
  sent 82331 2026-02-19 missing 1
} > all.rain
sed 's/missing,0/3.5,0/; s/0.04,0/missing,1/' f.days | prints days

# A trace disputes a dry day until that's corrected, but 12.50 agrees with 12.5.
{ cat f.rain; sent 83781 2026-02-17 trace; under 207001 sent 83784 2026-02-18 12.5; } > dispute.rain
for files in 'dispute.rain dispute.rain' dispute.rain; do
  cat $files > all.rain
  sed 's/17,0.0/17,disputed/; s/12.5/12.50/' f.days | prints days "$(disputed 83781 2026-02-17)"
done

sent 83781 2026-02-17 0 1 >> all.rain
sed 's/17,0.0,0/17,0.0,1/; s/12.5/12.50/' f.days | prints days

# A reading with no real date or no station is reported, unless it's missing.
{ sent 7 2024-02-29 1.5; sent 7 2026-02-30 missing; } > all.rain
rows 7,2024-02-29,1.5,0 | prints days
{ sent 7 2100-02-29 2; sent missing 2024-02-28 2; } >> all.rain
rows 7,2024-02-29,1.5,0 | prints days "$(left_out 66 '1 reading')" "$(left_out 99 '1 reading')"

# Stations are in the order of their numbers, and a reading keeps all of its decimals.
{ under 207003 sent 7 2026-01-31 0.0254; sent 7 2026-02-01 4; sent 10 2026-01-31 0; } > all.rain
rows 7,2026-01-31,0.0254,0 7,2026-02-01,4.0,0 10,2026-01-31,0.0,0 | prints days

# The first and last dates, and a correction number that needs a wider field.
{ sent 7 9999-12-31 1 15; sent 7 1-1-1 2; } > all.rain
rows 7,0001-01-01,2.0,0 7,9999-12-31,1.0,15 | prints days

# Nothing carries over from one bulletin to the next.
printf 'bulletin 013011 013011 013011\n013011 1\n013011 missing\n013011 trace\n' > bare.txt
{ sent 7 2026-01-01 1; "$rainjob" write tables.csv bare.txt; } > all.rain
rows 7,2026-01-01,1.0,0 | prints days "$(left_out 33 '2 readings')"

# A damaged correction is skipped, and a file is read as far as it's whole.
{ head -c 24 fix.rain; printf '\377'; tail -c +26 fix.rain; cat f.rain; head -c 20 fix.rain; } > all.rain
skipped="all.rain: skipped the message at byte 0: the message's checksum doesn't match its bytes"
stopped="all.rain: stopped at byte $(cat fix.rain f.rain | wc -c): the message is cut short"
prints days "$skipped" "$stopped" < f.days

# If the damage comes with a right checksum, it reaches the dates and the corrections.
for at in $(seq "$(head -c -8 fix.rain | wc -c)"); do
  for byte in '\000' '\377'; do
    { head -c "$((at - 1))" fix.rain; printf "$byte"; tail -c "+$((at + 1))" fix.rain; } | head -c -8 | sealed > damaged.rain
    cat f.rain damaged.rain > all.rain
    survives days tables.csv all.rain
    if grep checksum errors; then exit 1; fi
  done
done

cp f.rain all.rain
(
  export WORK_LIMIT=20
  head -n 1 f.days | prints days 'all.rain: skipped the message at byte 0: code 013011: the work limit was reached'
)

# Tables needn't have the correction number.
grep -v ^008192 tables.csv > older.csv
tables=older.csv
prints days < f.days
