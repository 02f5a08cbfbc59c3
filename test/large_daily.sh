#!/bin/sh
# Tests `days` and `months` on thirty years from 600 stations, shuffled.
set -eu

. test/support/setup.sh
compile_optimized hosts/c/rainjob.c test/support/make_network.c
limited_by='timeout 60'

make_network 1000 > network.rain
awk 'BEGIN {
  split("31 28 31 30 31 30 31 31 30 31 30 31", lengths)
  for (station = 1; station <= 600; station++) for (year = 1991; year <= 2020; year++) for (month = 1; month <= 12; month++) {
    days = lengths[month] + (month == 2 && year % 4 == 0)
    total = dry = 0
    for (day = 1; day <= days; day++) { rain = (station + day) % 10; total += rain; dry += !rain }
    printf "%d,%d-%02d,%d,%d,0,0,0,%d.000,9.000\n", station, year, month, days - dry, dry, total
  }
}' | check_rows months tables.csv network.rain

check days tables.csv network.rain
test "$(wc -l < output)" -eq $((1 + 600 * 10958))
test "$(tail -n 17 output | head -n 1)" = 600,2020-12-15,5.0,1
