#!/bin/sh
# Tests the search for whole messages from C. It runs in the package's folder, alongside the other
# scripts, so it has a build of its own.
set -eu

stet build --lib c rain.stet -o dist/search

cc -O1 -g -Wall -Wextra -Werror -fsanitize=address,undefined -fno-sanitize-recover=all \
  -iquote dist/search hosts/c/rainjob.c dist/search/librain.a -pthread -o dist/search/rainjob-checked

sh hosts/c/test_search.sh "$PWD/dist/search/rainjob-checked"
