#!/bin/sh
# Tests the memory and time that tables of 20 MB take.
set -eu

. test/support/setup.sh
compile_optimized hosts/c/rainjob.c test/support/within_limits.c
limited_by=within_limits

bad_row="line 1: code 013011: the row doesn't have the cells of a table entry"
{ printf 013011; repeated , 20000000; echo; } | check_tables "$bad_row"
{ printf 013011; repeated ,x 10000000; echo; } | check_tables "$bad_row"
{ cat tables.csv; repeated N 20000000; } | check_tables
{ cat tables.csv; repeated R 20000000; } | check_tables
{ printf '013012,rainfall,"'; repeated , 20000000; echo '",mm,1,0,12'; } | check_tables

# Each @ is a place for a run: between rows, in a comment, or in a cell, with or without quotes.
places='@# @N@013011@,rainfall,@,"@",1,0,@12@N300000,sequence,,013011 @N'

# Prints those tables with a run in one place. Takes the place, the text and how often it comes.
with_run() {
  echo "$places" | cut -d @ -f "-$1" | tr -d '@\n' | tr N '\n'
  repeated "$2" "$3"
  echo "$places" | cut -d @ -f "$(($1 + 1))-" | tr -d '@\n' | tr N '\n'
}

# Whatever fills 20 MB, and wherever, it's within the limits, and gives what a short run of it does.
# A run of lines changes the number of a later one, so that's left out.
for text in , ',""' '"' ' ' 0 'x ' '013011 ' N R '#RN'; do
  for place in $(seq 9); do
    with_run "$place" "$text" 100 | run show /dev/stdin /dev/null
    sed 's/line [0-9]*//' output errors > short
    with_run "$place" "$text" $((10000000 / ${#text} * 2)) | run show /dev/stdin /dev/null
    sed 's/line [0-9]*//' output errors > long
    diff short long || { echo "That's for a run of '$text' in place $place."; exit 1; }
  done
done

# Repeats are slowest to check when they're as deep as they can be, in tables that have every code.
awk 'BEGIN {
  for (n = 0; n < 16384; n++) printf "0%02d%03d,count,,,0,0,8\n", n / 256, n % 256
  for (n = 0; n < 16383; n++) printf "3%02d%03d,sequence,,013011\n", n / 256, n % 256
  printf "363255,sequence,,"
  for (n = 0; n < 43000; n++) {
    for (span = 63; span; span--) printf " 1%02d%03d", span, 1 + int(255 * rand())
    printf " 013011"
  }
  print ""
}' | check_tables
