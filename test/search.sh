#!/bin/sh
# Tests the search for whole messages from C. It runs in the package's folder, alongside the other
# scripts, so it has a build of its own.
set -eu

stet build --lib c rain.stet -o dist/search

for name in example_search rainjob; do
  cc -O1 -g -Wall -Wextra -Werror -fsanitize=address,undefined -fno-sanitize-recover=all \
    -iquote dist/search "hosts/c/$name.c" dist/search/librain.a -pthread -o "dist/search/$name-checked"
done

sh hosts/c/test_search.sh "$PWD/dist/search/rainjob-checked" "$PWD/dist/search/example_search-checked"

# Large damaged files. Sanitizers would hide how long those really take.
for name in make_false_starts rainjob; do
  cc -O2 -Wall -Wextra -Werror -iquote dist/search "hosts/c/$name.c" dist/search/librain.a -pthread -o "dist/search/$name"
done

folder=$(mktemp -d)
trap 'rm -r "$folder"' EXIT
printf 'bulletin 001001 013011\n001001 7\n013011 1\n' | dist/search/rainjob write demo/tables.csv /dev/stdin > "$folder/one.rain"

# Runs `stats` on its input, and expects that row and that many reports of damage.
gives() {
  status=0
  timeout 60 dist/search/rainjob stats demo/tables.csv /dev/stdin > "$folder/output" 2> "$folder/errors" || status=$?
  test $status = 1
  printf '%s\n' station,wet,dry,trace,missing,total,most "$1" | diff - "$folder/output"
  test "$(wc -l < "$folder/errors")" -eq "$2"
}

# Reading each false start through would mean 500 TB of checksums in the first file, and 4.5 TB in
# the second, where there's a whole message after each one.
dist/search/make_false_starts 10000000 /dev/null | cat - "$folder/one.rain" | gives 7,1,0,0,0,1.000,1.000 1
grep -q ': skipped 100000008 bytes at byte 0: ' "$folder/errors"
dist/search/make_false_starts 500000 "$folder/one.rain" | gives 7,500000,0,0,0,500000.000,1.000 500001
