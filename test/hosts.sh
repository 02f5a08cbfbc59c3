#!/bin/sh
# Builds the library for C, and runs the C callers' tests. It runs in the package's folder.
set -eu

stet build --lib c rain.stet -o dist/c

# The sanitizers catch a result that's leaked, or used after it's freed.
for name in example rainjob test_library; do
  cc -O1 -g -Wall -Wextra -Werror -fsanitize=address,undefined -fno-sanitize-recover=all \
    -iquote dist/c "hosts/c/$name.c" dist/c/librain.a -pthread -o "dist/$name-checked"
done

dist/example-checked > dist/example.txt
printf 'Rainfall: %s\n' missing trace 682.8 | diff - dist/example.txt
sh hosts/c/test_rainjob.sh "$PWD/dist/rainjob-checked"
dist/test_library-checked
