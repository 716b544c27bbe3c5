# What the scripts share. They keep a run's standard output in the file `out`, and its standard
# error in `err`.

example=$(dirname "$0")/../example

copy_example() { cp "$example"/* .; }

# Runs the program with README.md's options. A run that hangs exits with 124.
convert() {
  timeout 60 "$PROGRAM" --grid grid.csv --wells wells.csv --radius 400 --step 25 --to 125 "$@"
}

# Runs a command that may fail, for `expect_exit`. It uses files so that it works in a pipeline.
catch_exit() {
  echo "$*" > last_command
  code=0
  "$@" || code=$?
  echo $code > last_code
}

attempt() { catch_exit convert "$@" 2> err; }

fail() {
  echo "$(cat last_command): $1. It exited with $(cat last_code): $(cat err)" >&2
  exit 1
}

# The last command that was caught has to have exited with $1, and to have said any $2.
expect_exit() {
  [ "$(cat last_code)" = "$1" ] || fail "expected the exit code $1"
  [ $# = 1 ] || grep -qF -- "$2" err || fail "expected the message \"$2\""
}

# It has to have been refused with the message $1, before it printed anything.
expect_refusal() {
  expect_exit 2 "$1"
  [ ! -s out ] || fail "expected no output"
}
