#!/bin/sh
# Tests that a run on a large network with uneven delays takes no longer than its news calls for.
# Its arguments are the kinds of outage to try, and slow/speed.sh passes the largest.
set -eu

# Prints a fat tree of 48-port switches, whose cables have delays of 1ms to 11ms. They're either
# random, or rise along the rows, so that each switch hears from its neighbors in their order.
fat_tree() {
  awk -v k=48 -v delays="$1" '
  function cable(a, b) { print "cable", a, b, "delay=" 1000 + delay() "us" }
  function delay() {
    if (delays == "rising") return (plane * half + i) * 17 + pod
    seed = seed * 16807 % 2147483647
    return seed % 10000
  }
  BEGIN {
    half = k / 2
    seed = 1
    for (plane = 0; plane < half; plane++)
      for (i = 0; i < half; i++) print "level 2 t" plane "." i
    for (pod = 0; pod < k; pod++)
      for (plane = 0; plane < half; plane++) {
        print "level 0 r" pod "." plane
        print "level 1 s" pod "." plane
        for (i = 0; i < half; i++) {
          cable("s" pod "." plane, "r" pod "." i)
          cable("s" pod "." plane, "t" plane "." i)
        }
      }
  }'
}

# Lists the parts that fail or are drained in a kind of outage.
parts() {
  case $1 in
    lower-cable) echo r0.0 s0.0 ;;
    upper-cable) echo s0.0 t0.0 ;;
    rack) echo r0.0 ;;
    middle) echo s0.0 ;;
    top) echo t0.0 ;;
    pod) switches_like '^s0[.]' ;;
    plane) switches_like '^t0[.]' ;;
    whole-plane) switches_like '^(t0[.]|s.*[.]0$)' ;;
    plane-cables) awk '$1 == "cable" && $2 ~ /[.]0$/ { print $2, $3 }' wiring ;;
    top-level) switches_like '^t' ;;
  esac
}

switches_like() { awk -v pattern="$1" '$1 == "level" && $3 ~ pattern { print $3 }' wiring; }

# Runs the program, saves its report in the file out, and prints the seconds of CPU that it took.
seconds_for() {
  ("$PROGRAM" "$@" > out && times > cpu) || exit 1
  awk -F '[ms ]+' 'NR == 2 { print 60 * $1 + $2 + 60 * $3 + $4 }' cpu
}

# Fails or drains the parts that standard input lists, undoes that, and checks how long it took. So
# that the machine's speed doesn't matter, the limit is a multiple of a run with no faults.
check_outage() {
  awk -v first="$2" -v second="$3" '{ print "1s", first, $0; print "2s", second, $0 }' > faults
  startup=$(seconds_for wiring) && seconds=$(seconds_for wiring faults) || return 1
  tr -d , < out | awk -v name="$1" -v startup="$startup" -v seconds="$seconds" '
    $2 == "settled" { messages += $4; settlings++ }
    END {
      limit = startup * (10 + messages / 30000)
      printf "%s: %d messages in %.1f s, of %.1f s allowed\n", name, messages, seconds, limit
      exit settlings != 2 || seconds > limit
    }'
}

[ $# -gt 0 ] || set -- lower-cable upper-cable rack middle top drain:whole-plane drain:plane-cables
status=0
for delays in random rising; do
  fat_tree "$delays" > wiring
  for kind in "$@"; do
    case $kind in
      drain:*) parts "${kind#drain:}" | check_outage "$kind, $delays delays" drain undrain ;;
      *) parts "$kind" | check_outage "$kind, $delays delays" fail repair ;;
    esac || status=1
  done
done

exit "$status"
