#!/bin/sh
# Tests the search for whole messages on large damaged files.
set -eu

. test/support/setup.sh
compile_optimized hosts/c/rainjob.c test/support/make_false_starts.c
limited_by='timeout 60'

printf 'bulletin 001001 013011\n001001 7\n013011 1\n' | rainjob write tables.csv /dev/stdin > one.rain

# Reading each false start through would mean 500 TB of checksums in the first file, and 4.5 TB in
# the second, where there's a whole message after each one.
make_false_starts 10000000 /dev/null | cat - one.rain | run stats tables.csv /dev/stdin
lines 7,1,0,0,0,1.000,1.000 | with_column_names stats | diff - output
test "$(wc -l < errors)" -eq 1
grep -q ': skipped 100000008 bytes at byte 0: ' errors

make_false_starts 500000 one.rain | run stats tables.csv /dev/stdin
lines 7,500000,0,0,0,500000.000,1.000 | with_column_names stats | diff - output
test "$(wc -l < errors)" -eq 500001
