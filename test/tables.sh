#!/bin/sh
# Tests which tables the batch job accepts.
set -eu

. test/support/setup.sh
compile_sanitized hosts/c/rainjob.c

rainjob write tables.csv february.txt > february.rain

# ---- Line endings ----

# With a width of 1 in place of 12, this 30.0 mm would be read as 240.7.
printf 'bulletin 001001 013011\n001001 83784\n013011 30.0\n' > report.txt
cut='001001,identifier,Station,,0,0,17\n013011,rainfall,Rain,mm,1,0,1'
unended='the line has no line ending'
for text in $cut ${cut}2; do
  printf $text | check write /dev/stdin report.txt "/dev/stdin: line 2: $unended"
  test ! -s output
done

for ending in '\n' '\r\n' '\r'; do
  printf ${cut}2$ending | rainjob write /dev/stdin report.txt > report.rain
  lines 83784,1,0,0,0,30.000,30.000 | check_rows stats tables.csv report.rain
done

head -c -1 tables.csv | check_tables "line 16: $unended"
printf '# end' | cat tables.csv - | check_tables "line 17: $unended"
printf ' ' | cat tables.csv - | check_tables "line 17: $unended"
check_tables < /dev/null
printf $mark | check_tables

# ---- Zero bytes, byte order marks and other encodings ----

# These would be shown as Rain, and as meters.
zero='the line has a zero byte'
printf '013012,rainfall,Rain\000fall,mm,1,0,12\n' | check_tables "line 1: $zero"
printf '013012,rainfall,R,m\000m,1,0,12\n' | check_tables "line 1: $zero"
printf '#\000\n' | cat tables.csv - | check_tables "line 17: $zero"

# Only a mark at the very start is skipped. Joining two files can put one before a later row.
row='013012,rainfall,R,mm,1,0,12\n'
marked='the line begins with a stray byte order mark'
printf "$mark$row" | cat tables.csv - | check_tables "line 17: $marked"
printf " $mark$row" | cat tables.csv - | check_tables "line 17: $marked"
printf "$mark$mark$row" | check_tables "line 1: $marked"
printf "$mark$row" | check_tables
printf "013012,rainfall,R${mark}ain,mm,1,0,12\n" | check_tables

printf '013011,rainfall,Precipita\347\343o,mm,1,0,12\n' > latin1.csv
check show latin1.csv february.rain "latin1.csv: line 1: the text isn't UTF-8"

# ---- Rows and sequences ----

# A row can have blanks at its ends, even next to a quote.
printf ' "013012",rainfall,R,mm,1,0,"12" \n' | check_tables

# Between a quote and a comma, it can't.
bad_row="the row doesn't have the cells of a table entry"
echo '013011,rainfall, "Rain",mm,1,0,12' | check_tables "line 1: $bad_row"
echo '013011,rainfall,"Rain" ,mm,1,0,12' | check_tables "line 1: $bad_row"

printf '301001,sequence,A,301002\n301002,sequence,B,301001\n' > circular.csv
check show circular.csv february.rain 'circular.csv: code 301001: the sequence contains itself'

# ---- Which fault is named ----

# It's in the first bad line. There, no ending comes first, then a zero byte, and then a stray mark.
printf '013011,rainfall,Rain,mm,1,0,57\n#\000\n# end' |
  check_tables "line 1: code 013011: the element's scale, reference or width isn't allowed"
printf '#\000' | check_tables "line 1: $unended"
printf "\n$mark#\000\n" | check_tables "line 2: $zero"
