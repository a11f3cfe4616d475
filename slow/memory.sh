#!/bin/sh
# Measures the memory that a restart of the whole large fat tree takes, which has to fit in 2 GB.
# It takes a few minutes, so the gate doesn't run it. It needs GNU time.
# Run it in an empty folder, with the built program's path in PROGRAM.
set -eu
. "$(dirname "$0")/../test/helpers.sh"

# Its arguments are the cables' least and greatest delays in microseconds, and then any options.
check_restart() {
  least=$1 most=$2
  shift 2
  fat_tree spread "$least" "$most" > wiring
  switches_like . | schedule fail repair > faults

  env time -o peak -f %M "$PROGRAM" wiring faults "$@" > out
  megabytes=$(($(cat peak) * 1024 / 1000000))
  echo "delays of ${least}us to ${most}us${*:+ with $*}: $megabytes MB, of 2000 MB allowed"
  [ "$megabytes" -le 2000 ]
  expect_no_exceptions_remain
}

check_restart 1000 2000
check_restart 1 1001
check_restart 1000 11000 --delay 20ms
