#!/bin/sh
# Tests `rainjob show`.
set -eu

. test/support/setup.sh
compile_sanitized hosts/c/rainjob.c

# What's shown can be written again, and gives the same bytes.
rainjob write tables.csv february.txt > february.rain
rainjob show tables.csv february.rain > shown.txt
rainjob write tables.csv shown.txt | cmp - february.rain
grep -E '^(bulletin| *013011)' shown.txt > rain.txt
diff - rain.txt <<'END'
bulletin 210013 013011 301011 101000 031001 307001
    013011 0.0  # Precipitação (mm)
    013011 trace  # Precipitação (mm)
    013011 missing  # Precipitação (mm)
    013011 12.5  # Precipitação (mm)
    013011 682.8  # Precipitação (mm)
bulletin 301011 307002
  013011 0.04  # Precipitação (mm)
END

# ---- Messages that are skipped ----

# This message has 101000 031001 013011, a count of 200 and no more data. Those after it are read.
printf 'RAIN\0\0\0\31\0\3\101\0\37\1\15\13\310' | sealed | cat - february.rain > greedy.rain
check show tables.csv greedy.rain \
  "greedy.rain: skipped the message at byte 0: code 101000: the repeat's count is beyond the remaining data"
diff shown.txt output

# The 21st code that the first message follows is its third rainfall.
(
  export WORK_LIMIT=20
  check show tables.csv february.rain \
    'february.rain: skipped the message at byte 0: code 013011: the work limit was reached'
)

# ---- Long labels and deep repeats ----

# A label is cut after 200 bytes, or before the character that has the 201st.
x199=$(repeated x 199) y200=$(repeated y 200)
lines "001001,identifier,${x199}xx,,0,0,17" "013011,rainfall,${x199}ç,$y200,1,0,12" > labels.csv
lines 'bulletin 001001 013011' '001001 83781' '013011 12.5' | rainjob write labels.csv /dev/stdin > labels.rain
check show labels.csv labels.rain
lines 'bulletin 001001 013011' "001001 83781  # ${x199}x..." "013011 12.5  # $x199... ($y200)" | diff - output

# Takes how many repeats a reading is in, and how many blanks it's indented by.
is_indented() {
  codes="$(printf '1%02d001 ' $(seq "$1" -1 1))013011"
  lines "bulletin $codes" '013011 1' | rainjob write tables.csv /dev/stdin > deep.rain
  check show tables.csv deep.rain
  lines "bulletin $codes" "$(repeated ' ' "$2")013011 1.0  # Precipitação (mm)" | diff - output
}

is_indented 19 38
is_indented 20 40
is_indented 21 40

# Prints tables with repeats that many deep around 013011, whose name and unit have that many
# letters of two bytes each. Sequence 300000 is the outermost.
nested_tables() {
  awk -v depth="$1" -v name="$2" -v unit="$3" '
    function code(n) { return sprintf("3%02d%03d", n / 256, n % 256) }
    function letters(n) { while (n--) printf "ç" }
    BEGIN {
      printf "031001,count,Count,,0,0,8\n013011,rainfall,"
      letters(name); printf ","; letters(unit); print ",1,0,12"
      for (n = 0; n < depth; n++) print code(n) ",sequence,,101001 " code(n + 1)
      print code(depth) ",sequence,,013011"
    }'
}

# A message of 30 KB isn't shown as gigabytes.
nested_tables 0 500000 2 > long.csv
{ printf 'bulletin 101000 031001 013011\n031001 20000\n'; yes '013011 0' | head -n 20000; } > dry.txt
rainjob write long.csv dry.txt > dry.rain
test "$(rainjob show long.csv dry.rain | head -c 20000000 | wc -c)" -lt 20000000

# Whatever the tables say, an observation is shown in a short line of UTF-8 that `write` can read.
printf 'bulletin 300000\n013011 682.8\n' > one.txt
for depth in 0 20 21 16000; do
  for name in 0 99 100 101 5000; do
    for unit in 0 101 5000; do
      for prefix in '' x; do
        nested_tables "$depth" "$name" "$unit" | sed "s/,ç/,${prefix}ç/g" > odd.csv
        rainjob write odd.csv one.txt > one.rain
        rainjob show odd.csv one.rain > shown.txt
        test "$(tail -n +2 shown.txt | wc -c)" -le 512
        iconv -f UTF-8 -t UTF-8 shown.txt > /dev/null
        rainjob write odd.csv shown.txt | cmp - one.rain
      done
    done
  done
done
