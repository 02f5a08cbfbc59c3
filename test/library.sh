#!/bin/sh
# Tests the library without the batch job, through the first example and library.c.
set -eu

. test/support/setup.sh
compile_sanitized hosts/c/example.c test/library.c

example > output
printf 'Rainfall: %s\n' missing trace 682.8 | diff - output

library
