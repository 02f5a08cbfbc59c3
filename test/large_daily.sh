#!/bin/sh
# Tests `days` and `months` on thirty years from 600 stations, shuffled.
set -eu

. test/support/setup.sh
compile_optimized hosts/c/rainjob.c test/support/make_network.c

make_network 1000 > network.rain
timeout 60 rainjob months tables.csv network.rain > months.csv
awk 'BEGIN {
  print "station,month,wet,dry,trace,missing,disputed,total,most"
  split("31 28 31 30 31 30 31 31 30 31 30 31", lengths)
  for (station = 1; station <= 600; station++) for (year = 1991; year <= 2020; year++) for (month = 1; month <= 12; month++) {
    days = lengths[month] + (month == 2 && year % 4 == 0)
    total = dry = 0
    for (day = 1; day <= days; day++) { rain = (station + day) % 10; total += rain; dry += !rain }
    printf "%d,%d-%02d,%d,%d,0,0,0,%d.000,9.000\n", station, year, month, days - dry, dry, total
  }
}' | cmp - months.csv

timeout 60 rainjob days tables.csv network.rain > days.csv
test "$(wc -l < days.csv)" -eq $((1 + 600 * 10958))
test "$(tail -n 17 days.csv | head -n 1)" = 600,2020-12-15,5.0,1
