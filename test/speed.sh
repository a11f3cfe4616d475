#!/bin/sh
# Tests that a run on a large network with uneven delays takes no longer than its news calls for.
# Its arguments are the kinds of outage to try, and slow/speed.sh passes the largest.
set -eu
. "$(dirname "$0")/helpers.sh"

# Lists the parts that fail or are drained in a kind of outage.
parts() {
  case $1 in
    lower-cable) echo r0.0 s0.0 ;;
    upper-cable) echo s0.0 t0.0 ;;
    rack) echo r0.0 ;;
    middle) echo s0.0 ;;
    top) echo t0.0 ;;
    pod) switches_like '^s0[.]' ;;
    plane) switches_like '^t0[.]' ;;
    whole-plane) whole_plane ;;
    plane-cables) awk '$1 == "cable" && $2 ~ /[.]0$/ { print $2, $3 }' wiring ;;
    top-level) switches_like '^t' ;;
  esac
}

# Fails or drains the parts that standard input lists, undoes that, and checks how long it took. So
# that the machine's speed doesn't matter, the limit is a multiple of a run with no faults.
check_outage() {
  schedule "$2" "$3" > faults
  startup=$(seconds_for wiring) && seconds=$(seconds_for wiring faults) || return 1
  tr -d , < out | awk -v name="$1" -v startup="$startup" -v seconds="$seconds" '
    $2 == "settled" { messages += $4; settlings++ }
    END {
      limit = startup * (10 + messages / 30000)
      printf "%s: %d messages in %.1f s, of %.1f s allowed\n", name, messages, seconds, limit
      exit settlings != 2 || seconds > limit
    }'
}

[ $# -gt 0 ] || set -- lower-cable upper-cable rack middle top drain:whole-plane drain:plane-cables
status=0
for delays in random rising; do
  fat_tree "$delays" 1000 11000 > wiring
  for kind in "$@"; do
    case $kind in
      drain:*) parts "${kind#drain:}" | check_outage "$kind, $delays delays" drain undrain ;;
      *) parts "$kind" | check_outage "$kind, $delays delays" fail repair ;;
    esac || status=1
  done
done

exit "$status"
