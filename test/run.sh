#!/bin/sh
# Tests the output and exit codes of the built program, $PROGRAM. It runs in an empty folder.
set -eu

# Runs a command, saves what it prints in the files out and err, and checks its exit code.
expect_exit() {
  expected_code=$1
  shift
  code=0
  "$@" > out 2> err || code=$?
  if [ "$code" != "$expected_code" ]; then
    echo "$*: expected exit code $expected_code, but got $code: $(cat err)"
    exit 1
  fi
}

expect_text() {
  grep -qF -- "$2" "$1" || { echo "expected '$2' in $1, but got: $(cat "$1")"; exit 1; }
}

printf 'paper 4960 7016\nnotice A\npage\ntext 400 400 8 Hello\nend\n' > job
expect_exit 0 "$PROGRAM" job
expect_text out 'Printed 1 notice on 1 sheet'

expect_exit 2 "$PROGRAM" missing
expect_text err 'no such file or folder'

expect_exit 0 "$PROGRAM" --help
expect_text out usage

expect_exit 2 "$PROGRAM" --out job < job
expect_text job 'notice A'

expect_exit 2 "$PROGRAM" --out out job
expect_text err '--out is where the report'

ln -s loop loop
echo 'earlier sheets' > sheets
expect_exit 2 "$PROGRAM" --out sheets loop
expect_text err 'bandplan: "loop"'
