#!/bin/sh
# Tests the daily record from C. It runs in the package's folder, alongside hosts.sh, so it has a
# build of its own.
set -eu

stet build --lib c rain.stet -o dist/daily

cc -O1 -g -Wall -Wextra -Werror -fsanitize=address,undefined -fno-sanitize-recover=all \
  -iquote dist/daily hosts/c/rainjob.c dist/daily/librain.a -pthread -o dist/daily/rainjob-checked

sh hosts/c/test_daily.sh "$PWD/dist/daily/rainjob-checked"
