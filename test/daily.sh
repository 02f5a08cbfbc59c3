#!/bin/sh
# Tests the daily record from C. It runs in the package's folder, alongside hosts.sh, so it has a
# build of its own.
set -eu

stet build --lib c rain.stet -o dist/daily

for name in example_record rainjob; do
  cc -O1 -g -Wall -Wextra -Werror -fsanitize=address,undefined -fno-sanitize-recover=all \
    -iquote dist/daily "hosts/c/$name.c" dist/daily/librain.a -pthread -o "dist/daily/$name-checked"
done

sh hosts/c/test_daily.sh "$PWD/dist/daily/rainjob-checked" "$PWD/dist/daily/example_record-checked"

# Thirty years from 600 stations, shuffled. Sanitizers would hide how long that really takes.
for name in make_network rainjob; do
  cc -O2 -Wall -Wextra -Werror -iquote dist/daily "hosts/c/$name.c" dist/daily/librain.a -pthread -o "dist/daily/$name"
done

folder=$(mktemp -d)
trap 'rm -r "$folder"' EXIT
dist/daily/make_network 1000 > "$folder/network.rain"
timeout 60 dist/daily/rainjob months demo/tables.csv "$folder/network.rain" > "$folder/months.csv"
awk 'BEGIN {
  print "station,month,wet,dry,trace,missing,disputed,total,most"
  split("31 28 31 30 31 30 31 31 30 31 30 31", lengths)
  for (station = 1; station <= 600; station++) for (year = 1991; year <= 2020; year++) for (month = 1; month <= 12; month++) {
    days = lengths[month] + (month == 2 && year % 4 == 0)
    total = dry = 0
    for (day = 1; day <= days; day++) { rain = (station + day) % 10; total += rain; dry += !rain }
    printf "%d,%d-%02d,%d,%d,0,0,0,%d.000,9.000\n", station, year, month, days - dry, dry, total
  }
}' | cmp - "$folder/months.csv"

timeout 60 dist/daily/rainjob days demo/tables.csv "$folder/network.rain" > "$folder/days.csv"
test "$(wc -l < "$folder/days.csv")" -eq $((1 + 600 * 10958))
test "$(tail -n 17 "$folder/days.csv" | head -n 1)" = 600,2020-12-15,5.0,1
