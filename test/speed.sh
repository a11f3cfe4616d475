#!/bin/sh
# Tests that a run on a large network with uneven delays takes no longer than its news calls for.
set -eu

# Prints a fat tree of 48-port switches, whose cables have delays of 1ms to 11ms.
fat_tree() {
  awk -v k=48 'function cable(a, b) { print "cable", a, b, "delay=" 1000 + delay() "us" }
  function delay() {
    seed = seed * 16807 % 2147483647
    return seed % 10000
  }
  BEGIN {
    half = k / 2
    seed = 1
    for (plane = 0; plane < half; plane++)
      for (i = 0; i < half; i++) print "level 2 t" plane "." i
    for (pod = 0; pod < k; pod++)
      for (plane = 0; plane < half; plane++) {
        print "level 0 r" pod "." plane
        print "level 1 s" pod "." plane
        for (i = 0; i < half; i++) {
          cable("s" pod "." plane, "r" pod "." i)
          cable("s" pod "." plane, "t" plane "." i)
        }
      }
  }'
}

# Runs the program, saves its report in the file out, and prints the seconds of CPU that it took.
seconds_for() {
  ("$PROGRAM" "$@" > out && times > cpu) || exit 1
  awk -F '[ms ]+' 'NR == 2 { print 60 * $1 + $2 + 60 * $3 + $4 }' cpu
}

# Fails the parts that standard input lists, repairs them, and checks how long that took. So that
# the machine's speed doesn't matter, the limit is a multiple of a run with no faults.
check_outage() {
  awk '{ print "1s fail", $0; print "2s repair", $0 }' > faults
  startup=$(seconds_for wiring)
  seconds=$(seconds_for wiring faults)
  tr -d , < out | awk -v name="$1" -v startup="$startup" -v seconds="$seconds" '
    $2 == "settled" { messages += $4; settlings++ }
    END {
      limit = startup * (5 + messages / 30000)
      printf "%s: %d messages in %.1f s, of %.1f s allowed\n", name, messages, seconds, limit
      exit settlings != 2 || seconds > limit
    }'
}

fat_tree > wiring
echo r0.0 | check_outage 'a rack'
