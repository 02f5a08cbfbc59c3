# What the batch job's test scripts share. It moves them to a new folder with the demo's files.

rainjob=$1
folder=$(mktemp -d)
trap 'rm -r "$folder"' EXIT
cp demo/* "$folder"
cd "$folder"

# Prints its input, and then the checksum of that and 7777. gzip ends with the same checksum, lowest
# byte first, and a size.
sealed() {
  tee covered
  printf "$(gzip < covered | tail -c 8 | od -An -to1 | awk '{ for (n = 4; n; n--) printf "\\%s", $n }')7777"
}

# The job either succeeds quietly or says why it can't. A sanitizer also exits with 1, so only the
# job's own complaints are allowed.
survives() {
  status=0
  "$rainjob" "$@" > output 2> errors || status=$?
  if test -s errors; then test "$status" = 1; else test "$status" = 0; fi
  if grep -v '^rainjob: ' errors; then exit 1; fi
}
