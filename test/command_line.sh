#!/bin/sh
# Tests what the batch job's commands share: their arguments, WORK_LIMIT, and files that can't be used.
set -eu

. test/support/setup.sh
compile_sanitized hosts/c/rainjob.c

rainjob write tables.csv february.txt > february.rain

# ---- Arguments ----

cat > usage <<'END'
usage: rainjob write TABLES REPORT > BULLETINS
       rainjob show TABLES BULLETINS
       rainjob stats TABLES BULLETINS
       rainjob days TABLES BULLETINS
       rainjob months TABLES BULLETINS
WORK_LIMIT sets the most steps that one message may take.
END

# These aren't a command and its two files, so `run` can't take them.
for arguments in '' 'totals tables.csv february.rain' 'stats tables.csv' 'stats tables.csv february.rain more'; do
  { rainjob $arguments 2> errors || echo "exit $?"; } > output
  echo 'exit 2' | diff - output
  diff usage errors
done

# ---- WORK_LIMIT ----

for limit in abc -1 10x ''; do
  (
    export WORK_LIMIT="$limit"
    check stats tables.csv february.rain "WORK_LIMIT: it isn't a number of steps"
    test ! -s output
  )
done

(
  export WORK_LIMIT=20
  check write tables.csv february.txt 'february.txt: bulletin at line 2: code 013011: the work limit was reached'
  test ! -s output
)

# ---- Files ----

for command in write show stats days months; do
  check $command none february.rain "none: can't open it"
  test ! -s output
  check $command tables.csv none "none: can't open it"
  test ! -s output
  check $command tables.csv . ".: can't read it"
  test ! -s output
done

ln -sf /dev/full output
check stats tables.csv february.rain "standard output: can't write it"
rm output
