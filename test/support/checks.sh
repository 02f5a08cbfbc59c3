# How the scripts check the batch job. `run`, `check` and `check_rows` all take the job's command,
# tables and file, and leave what it printed in `output` and `errors`.

# A large test sets this to a command that runs the job and fails if it takes too much.
limited_by=

# The job either succeeds quietly, or says why it can't and exits with 1. A sanitizer also exits with 1,
# so only the job's own complaints are allowed.
run() {
  status=0
  $limited_by rainjob "$1" "$2" "$3" > output 2> errors || status=$?
  if test -s errors; then expected_status=1; else expected_status=0; fi
  if grep -v '^rainjob: ' errors || test $status != $expected_status; then
    echo "rainjob $1 $2 $3 exited with $status." >&2
    exit 1
  fi
}

# Like `run`, and any more arguments are all of the job's complaints, in order.
check() {
  run "$@"
  shift 3
  for complaint; do echo "rainjob: $complaint"; done | diff - errors
}

# Like `check`, and the job has to print its column names and then the rows on this function's input.
check_rows() {
  with_column_names "$1" > expected
  check "$@"
  diff expected output
}

# Prints a command's column names, and then its input.
with_column_names() {
  case $1 in
    stats) echo station,wet,dry,trace,missing,total,most ;;
    days) echo station,date,rain,correction ;;
    months) echo station,month,wet,dry,trace,missing,disputed,total,most ;;
  esac
  cat
}

# Has the job read just the tables on this function's input. Takes the complaint, if they're refused.
check_tables() {
  check show /dev/stdin /dev/null ${1:+"/dev/stdin: $1"}
  test ! -s output
}

# These are complaints, or parts of them, that several scripts expect.
inexact="its total can't be kept exactly in thousandths"
left_out() { echo "all.rain: message at byte $1: $2 left out, with no valid station, date or correction"; }
