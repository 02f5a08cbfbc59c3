#!/bin/sh
# Tests the memory and time that tables of 20 MB take. It takes the paths of the batch job and of
# within_limits, and starts in the package's folder.
set -eu

. hosts/c/test_setup.sh
within_limits=$2

# Prints some text that many times. An N in it stands for LF, and an R for CR.
repeated() { yes "$1" | head -n "$2" | tr -d '\n' | tr NR '\n\r'; }

# Tries the tables on its input, and expects that exit and complaint, and nothing else.
gives() {
  status=0
  "$within_limits" "$rainjob" show /dev/stdin /dev/null > output 2> errors || status=$?
  test "$status $(cat errors)" = "$1 ${2:+rainjob: /dev/stdin: $2}" || { cat errors; exit 1; }
  test ! -s output
}

bad_row="line 1: code 013011: the row doesn't have the cells of a table entry"
{ printf 013011; repeated , 20000000; echo; } | gives 1 "$bad_row"
{ printf 013011; repeated ,x 10000000; echo; } | gives 1 "$bad_row"
{ cat tables.csv; repeated N 20000000; } | gives 0
{ cat tables.csv; repeated R 20000000; } | gives 0
{ printf '013012,rainfall,"'; repeated , 20000000; echo '",mm,1,0,12'; } | gives 0
