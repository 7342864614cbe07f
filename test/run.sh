#!/bin/sh
# Tests the output and exit codes of the built program, $PROGRAM. It runs in an empty folder.
set -eu

# Runs a command, saves what it prints in the files out and err, and checks its exit code.
expect_exit() {
  expected_code=$1
  shift
  code=0
  "$@" > out 2> err || code=$?
  if [ "$code" != "$expected_code" ]; then
    echo "$*: expected exit code $expected_code, but got $code: $(cat err)"
    exit 1
  fi
}

expect_text() {
  grep -qF -- "$2" "$1" || { echo "expected '$2' in $1, but got: $(cat "$1")"; exit 1; }
}

echo 'C4 E4 G#4 1' > score
expect_exit 0 "$PROGRAM" score
expect_text out 'Step 12.'

expect_exit 1 "$PROGRAM" - --limit 10 < score
expect_text out 'Try a limit of 13.7 cents or more.'

expect_exit 2 "$PROGRAM" missing
expect_text err 'The score file does not exist.'

expect_exit 2 "$PROGRAM" .
expect_text err 'that is a folder.'

expect_exit 0 "$PROGRAM" --help
expect_text out 'The option limit'
