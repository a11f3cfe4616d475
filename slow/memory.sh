#!/bin/sh
# Measures the memory that a restart of the whole large fat tree takes, which has to fit in 2 GB.
# It takes a few minutes, so the gate doesn't run it. It needs GNU time.
# Run it in an empty folder, with the built program's path in PROGRAM.
set -eu

# Its arguments are the cables' least and greatest delays in microseconds, and then any options.
check_restart() {
  least=$1 most=$2
  shift 2
  awk -v k=48 -v least="$least" -v most="$most" '
  function cable(a, b) { print "cable", a, b, "delay=" least + (n++ * 7919) % (most - least) "us" }
  BEGIN {
    half = k / 2
    for (plane = 0; plane < half; plane++)
      for (i = 0; i < half; i++) print "level 2 t" plane "." i
    for (pod = 0; pod < k; pod++)
      for (plane = 0; plane < half; plane++) {
        print "level 0 r" pod "." plane
        print "level 1 s" pod "." plane
        for (i = 0; i < half; i++) {
          cable("s" pod "." plane, "r" pod "." i)
          cable("s" pod "." plane, "t" plane "." i)
        }
      }
  }' > wiring
  awk '$1 == "level" { print "1s fail", $3; print "2s repair", $3 }' wiring > faults

  env time -o peak -f %M "$PROGRAM" wiring faults "$@" > out
  megabytes=$(($(cat peak) * 1024 / 1000000))
  echo "delays of ${least}us to ${most}us${*:+ with $*}: $megabytes MB, of 2000 MB allowed"
  [ "$megabytes" -le 2000 ]
  [ "$(grep 'exceptions:' out | tail -n 1)" = '  exceptions: none' ]
}

check_restart 1000 2000
check_restart 1 1001
check_restart 1000 11000 --delay 20ms
