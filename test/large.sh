#!/bin/sh
# Checks the reports of six separate runs on the large fat tree. None of them is timed.
set -eu
. "$(dirname "$0")/helpers.sh"

mixed_faults_are_reported_and_repaired() {
  fat_tree > wiring
  cat > faults <<'END'
1s fail r0.0 s0.0
2s fail t5.5
3s fail r47.23
4s fail s20.3
5s repair r0.0 s0.0
5s repair t5.5
5s repair r47.23
5s repair s20.3
END
  "$PROGRAM" wiring faults > out
  expect_line '^1,152 racks, 2,880 switches in 3 levels, 55,296 cables$'
  # After the first cut, each other rack has just one more entry.
  expect_line '^ +0 +1152 +2 +3 +1151$'
  expect_line '^  1s to 1.013s \(13ms\): misrouted, 1,151 pairs$'
  expect_line '^    every rack but r0.0 -> r0.0$'
  expect_line '^  3s to 5s \(2s\): cut off, 2,302 pairs$'
  expect_no_exceptions_remain
  expect_no_line onward
}

# When four middle switches of a plane fail, the others keep their 25 entries.
failed_middle_switches_add_no_entries() {
  fat_tree > wiring
  switches_like '^s[0-3][.]0$' | schedule fail > faults
  "$PROGRAM" wiring faults --tables > out
  expect_line '^ +1 +1148 +25 +25 +0$'
  expect_no_line drop
}

replacing_a_drained_plane_loses_nothing() {
  fat_tree > wiring
  whole_plane | schedule drain fail repair undrain > faults
  "$PROGRAM" wiring faults > out
  expect_lines $((3 * 72)) '^    switch .*: idle$'
  expect_no_exceptions_remain
  expect_line '^Lost traffic: none$'
}

# Each top switch then carries all the traffic between pods.
a_drained_top_level_still_carries_traffic() {
  fat_tree > wiring
  switches_like '^t' | schedule drain > faults
  "$PROGRAM" wiring faults > out
  expect_lines 576 '^    switch .*: still carries 1,299,456 pairs$'
}

# With many different delays, news arrives in a thousand separate instants.
uneven_delays_give_the_same_table_sizes() {
  fat_tree spread 1000 2000 > wiring
  echo '1s fail r0.0 s0.0' > faults
  "$PROGRAM" wiring faults > out
  expect_line '^ +0 +1152 +2 +3 +1151$'
  expect_no_line onward
}

# The switch's cables are faster than its management links.
putting_a_top_switch_back_loses_nothing() {
  fat_tree spread 1 1001 > wiring
  echo t0.0 | schedule fail repair > faults
  "$PROGRAM" wiring faults > out
  expect_line '^  1s to .*: misrouted'
  expect_no_line '^  2[.0-9]*s '
}

mixed_faults_are_reported_and_repaired
failed_middle_switches_add_no_entries
replacing_a_drained_plane_loses_nothing
a_drained_top_level_still_carries_traffic
uneven_delays_give_the_same_table_sizes
putting_a_top_switch_back_loses_nothing
