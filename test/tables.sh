#!/bin/sh
# Tests the reading of tables from C. It runs in the package's folder, alongside the other scripts, so
# it has a build of its own.
set -eu

stet build --lib c rain.stet -o dist/tables

cc -O1 -g -Wall -Wextra -Werror -fsanitize=address,undefined -fno-sanitize-recover=all \
  -iquote dist/tables hosts/c/rainjob.c dist/tables/librain.a -pthread -o dist/tables/rainjob-checked
sh hosts/c/test_tables.sh "$PWD/dist/tables/rainjob-checked"

# Sanitizers would hide how much memory and time large tables really take.
cc -O2 -Wall -Wextra -Werror -iquote dist/tables hosts/c/rainjob.c dist/tables/librain.a -pthread -o dist/tables/rainjob
cc -O2 -Wall -Wextra -Werror hosts/c/within_limits.c -o dist/tables/within_limits
sh hosts/c/test_large_tables.sh "$PWD/dist/tables/rainjob" "$PWD/dist/tables/within_limits"
