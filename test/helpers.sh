# What the scripts that run the large fat tree share. They source this file. Its functions use the
# files `wiring` and `out` in the current folder.

# Prints a fat tree of 48-port switches, which has room for 27,648 servers. Its racks are rPOD.N,
# its middle switches are sPOD.PLANE, and its top switches are tPLANE.N. The arguments give the
# cables delays of their own, from LEAST microseconds up to MOST:
#
#     fat_tree                      none has a delay of its own
#     fat_tree random LEAST MOST    the delays are random, and the same on each run
#     fat_tree spread LEAST MOST    each delay in the range is used in turn, in a scattered order
#     fat_tree rising LEAST MOST    each switch hears from its neighbors in their order
fat_tree() {
  awk -v ports=48 -v pattern="${1-}" -v least="${2-}" -v most="${3-}" '
  function cable(a, b) {
    if (pattern == "") print "cable", a, b
    else print "cable", a, b, "delay=" least + extra_delay(most - least) "us"
  }
  function extra_delay(range) {
    if (pattern == "rising") return (plane * half + i) * int(range / (half * half)) + pod
    if (pattern == "spread") return count++ * 7919 % range
    seed = seed * 16807 % 2147483647
    return seed % range
  }
  BEGIN {
    half = ports / 2
    seed = 1
    for (plane = 0; plane < half; plane++)
      for (i = 0; i < half; i++) print "level 2 t" plane "." i
    for (pod = 0; pod < ports; pod++)
      for (plane = 0; plane < half; plane++) {
        print "level 0 r" pod "." plane
        print "level 1 s" pod "." plane
        for (i = 0; i < half; i++) {
          cable("s" pod "." plane, "r" pod "." i)
          cable("s" pod "." plane, "t" plane "." i)
        }
      }
  }'
}

# Lists the switches whose names match a pattern.
switches_like() { awk -v pattern="$1" '$1 == "level" && $3 ~ pattern { print $3 }' wiring; }

# Lists the top and middle switches of the first plane.
whole_plane() { switches_like '^(t0[.]|s.*[.]0$)'; }

# Prints faults for the parts that standard input lists. The first argument is what happens to them
# all at 1s, the second at 2s, and so on.
schedule() {
  awk -v actions="$*" '
    BEGIN { count = split(actions, action) }
    { for (i = 1; i <= count; i++) print i "s", action[i], $0 }'
}

# Runs the program, saves its report in the file out, and prints the seconds of CPU that it took.
seconds_for() {
  ("$PROGRAM" "$@" > out && times > cpu) || exit 1
  awk -F '[ms ]+' 'NR == 2 { print 60 * $1 + $2 + 60 * $3 + $4 }' cpu
}

fail() { echo "$1"; exit 1; }

expect_line() { grep -qE -- "$1" out || fail "expected a line that matches '$1'"; }

expect_lines() {
  found=$(grep -cE -- "$2" out) || true
  [ "$found" = "$1" ] || fail "expected $1 lines that match '$2', but found $found"
}

expect_no_line() { expect_lines 0 "$1"; }

expect_no_exceptions_remain() {
  [ "$(grep 'exceptions:' out | tail -n 1)" = '  exceptions: none' ] || fail 'exceptions remain'
}
