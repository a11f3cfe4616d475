#!/bin/sh
# Tests the output and exit codes of the built program, $PROGRAM. It runs in an empty folder.
set -eu

# Runs the program, saves what it prints in the files out and err, and checks its exit code.
expect_exit() {
  expected_code=$1
  shift
  code=0
  "$PROGRAM" "$@" > out 2> err || code=$?
  if [ "$code" != "$expected_code" ]; then
    echo "$*: expected exit code $expected_code, but got $code: $(cat err)"
    exit 1
  fi
}

expect_text() {
  grep -qF -- "$2" "$1" || { echo "expected '$2' in $1, but got: $(cat "$1")"; exit 1; }
}

cp "$(dirname "$0")/../examples/small.wiring" wiring
expect_exit 0 wiring
expect_text out '2 racks, 4 switches in 2 levels, 4 cables'

echo '1s fail a t' > faults
expect_exit 0 wiring faults
expect_text out 't: default, except a'
expect_text out '1s to 1.011s (11ms): misrouted, 1 pair'

expect_exit 1 faults
expect_text err 'faults:1: expected level or cable'

if [ -w /dev/full ]; then
  code=0
  "$PROGRAM" wiring > /dev/full 2> err || code=$?
  [ "$code" = 3 ]
  expect_text err 'the output is incomplete'
fi

expect_exit 2 missing
expect_text err 'no such file or folder'

expect_exit 0 --help
expect_text out usage
