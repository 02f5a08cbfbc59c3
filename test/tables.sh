#!/bin/sh
# Tests which tables the batch job accepts.
set -eu

. test/support/setup.sh
compile_sanitized hosts/c/rainjob.c

# These two take the tables on their input.
accepted() {
  rainjob show /dev/stdin /dev/null > output 2>&1
  test ! -s output
}

# Takes the complaint, and then any command and file to use in place of showing an empty one.
refused() {
  status=0
  rainjob "${2:-show}" /dev/stdin "${3:-/dev/null}" > output 2> errors || status=$?
  echo "rainjob: /dev/stdin: $1" | diff - errors
  test $status = 1
  test ! -s output
}

mark='\357\273\277'

# With a width of 1 in place of 12, this 30.0 mm would be read as 240.7.
printf 'bulletin 001001 013011\n001001 83784\n013011 30.0\n' > report.txt
cut='001001,identifier,Station,,0,0,17\n013011,rainfall,Rain,mm,1,0,1'
unended='the line has no line ending'
printf $cut | refused "line 2: $unended" write report.txt
printf ${cut}2 | refused "line 2: $unended" write report.txt
for ending in '\n' '\r\n' '\r'; do
  printf ${cut}2$ending | rainjob write /dev/stdin report.txt > report.rain
  rainjob stats tables.csv report.rain > stats.csv
  printf '%s\n' station,wet,dry,trace,missing,total,most 83784,1,0,0,0,30.000,30.000 | diff - stats.csv
done

head -c -1 tables.csv | refused "line 16: $unended"
printf '# end' | cat tables.csv - | refused "line 17: $unended"
printf ' ' | cat tables.csv - | refused "line 17: $unended"
accepted < /dev/null
printf $mark | accepted

# These would be shown as Rain, and as meters.
zero='the line has a zero byte'
printf '013012,rainfall,Rain\000fall,mm,1,0,12\n' | refused "line 1: $zero"
printf '013012,rainfall,R,m\000m,1,0,12\n' | refused "line 1: $zero"
printf '#\000\n' | cat tables.csv - | refused "line 17: $zero"

# Only a mark at the very start is skipped. Joining two files can put one before a later row.
row='013012,rainfall,R,mm,1,0,12\n'
marked='the line begins with a stray byte order mark'
printf "$mark$row" | cat tables.csv - | refused "line 17: $marked"
printf " $mark$row" | cat tables.csv - | refused "line 17: $marked"
printf "$mark$mark$row" | refused "line 1: $marked"
printf "$mark$row" | accepted
printf "013012,rainfall,R${mark}ain,mm,1,0,12\n" | accepted

# A row can have blanks at its ends, even next to a quote.
printf ' "013012",rainfall,R,mm,1,0,"12" \n' | accepted
