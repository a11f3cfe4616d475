#!/bin/sh
# Tests that idle parts add little time. One cable of each rack of the large fat tree is drained,
# each to a different switch, and those of eight pods are replaced. That has to take about as long
# as it does without the drains.
set -eu
. "$(dirname "$0")/helpers.sh"

fat_tree > wiring
awk 'BEGIN { for (pod = 0; pod < 48; pod++) for (i = 0; i < 24; i++) {
  cable = "r" pod "." i " s" pod "." i
  print "1s drain", cable
  if (pod < 8) { print 2 * pod + 2 "s fail", cable; print 2 * pod + 3 "s repair", cable }
} }' > faults
grep -v drain faults > undrained

without=$(seconds_for wiring undrained)
with=$(seconds_for wiring faults)
expect_lines $((17 * 1152)) '^    cable .*: idle$'
expect_line '^Lost traffic: none$'
expect_no_line warning
echo "scattered cables: $with s with their drains, and $without s without"
awk -v with="$with" -v without="$without" 'BEGIN { exit with > 2.5 * without }'
