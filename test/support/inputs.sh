# How the scripts make the batch job's input.

# The byte order mark, as printf takes it.
mark='\357\273\277'

lines() { printf '%s\n' "$@"; }

# Prints some text that many times. An N in it stands for LF, and an R for CR.
repeated() { yes "$1" | head -n "$2" | tr -d '\n' | tr NR '\n\r'; }

# Prints a message of one reading, for tables.csv. Takes the station, the date, the rain, and any
# correction number.
sent() {
  {
    echo "bulletin ${first_code:-} ${4:+008192} 001001 301011 004003 013011"
    echo "${4:+008192 $4}"
    echo "001001 $1"
    echo "$2" | awk -F- '{ print "004001 " $1 "\n004002 " $2 "\n004003 " $3 }'
    echo "013011 $3"
  } | rainjob write tables.csv /dev/stdin
}

# Takes a change of precision to put first, and then the arguments of `sent`.
sent_under() { (first_code=$1; shift; sent "$@"); }

# Prints its input, and then the checksum of that and 7777. gzip ends with the same checksum, lowest
# byte first, and a size.
sealed() {
  tee covered
  printf "$(gzip < covered | tail -c 8 | od -An -to1 | awk '{ for (n = 4; n; n--) printf "\\%s", $n }')7777"
}
