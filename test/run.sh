#!/bin/sh
# Tests the output and exit codes of the built program, $PROGRAM. It runs in an empty folder.
set -eu

# Runs a command on the store `map`, saves what it prints in out and err, and checks its exit code.
expect_exit() {
  expected_code=$1
  shift
  code=0
  "$PROGRAM" map "$@" > out 2> err || code=$?
  if [ "$code" != "$expected_code" ]; then
    echo "$*: expected exit code $expected_code, but got $code: $(cat err)"
    exit 1
  fi
}

expect_text() {
  grep -qF -- "$2" "$1" || { echo "expected '$2' in $1, but got: $(cat "$1")"; exit 1; }
}

expect_exit 2 show 1
expect_text err 'holds no store'

expect_exit 0 create
expect_exit 0 add-road 1 2 40 --both-ways
expect_exit 0 show 1
expect_text out 'to 2 on page 3, length 40'

expect_exit 1 show 9
expect_text err 'there is no junction 9'

expect_exit 0 --help
expect_text out usage
