#!/bin/sh
# Runs a fat tree of 48-port switches, which has room for 27,648 servers, through some faults.
set -eu

awk -v k=48 'BEGIN {
  half = k / 2
  for (plane = 0; plane < half; plane++)
    for (i = 0; i < half; i++) print "level 2 t" plane "." i
  for (pod = 0; pod < k; pod++)
    for (plane = 0; plane < half; plane++) {
      print "level 0 r" pod "." plane
      print "level 1 s" pod "." plane
      for (i = 0; i < half; i++) print "cable s" pod "." plane, "r" pod "." i, "t" plane "." i
    }
}' > wiring

cat > faults <<'END'
1s fail r0.0 s0.0
2s fail t5.5
3s fail r47.23
4s fail s20.3
5s repair r0.0 s0.0
5s repair t5.5
5s repair r47.23
5s repair s20.3
END

"$PROGRAM" wiring faults > out

expect_line() {
  grep -qE -- "$1" out || { echo "expected a line that matches '$1'"; exit 1; }
}

expect_line '^1,152 racks, 2,880 switches in 3 levels, 55,296 cables$'
# After the first cut, each other rack has just one more entry.
expect_line '^ +0 +1152 +2 +3 +1151$'
expect_line '^  1s to 1.013s \(13ms\): misrouted, 1,151 pairs$'
expect_line '^    every rack but r0.0 -> r0.0$'
expect_line '^  3s to 5s \(2s\): cut off, 2,302 pairs$'
[ "$(grep 'exceptions:' out | tail -n 1)" = '  exceptions: none' ]
if grep onward out; then exit 1; fi

# When four middle switches of a plane fail, the others keep their 25 entries.
for pod in 0 1 2 3; do echo "1s fail s$pod.0"; done > faults
"$PROGRAM" wiring faults --tables > out
expect_line '^ +1 +1148 +25 +25 +0$'
if grep -m 1 drop out; then exit 1; fi

# A whole plane is drained, pulled, put back and undrained, and no traffic is lost.
awk '$1 == "level" && $3 ~ /^(t0[.]|s.*[.]0$)/ {
  print "1s drain", $3; print "2s fail", $3; print "3s repair", $3; print "4s undrain", $3
}' wiring > faults
"$PROGRAM" wiring faults > out
[ "$(grep -c '^    switch .*: idle$' out)" = $((3 * 72)) ]
[ "$(grep 'exceptions:' out | tail -n 1)" = '  exceptions: none' ]
expect_line '^Lost traffic: none$'

# Runs the program, saves its report in the file out, and prints the seconds of CPU that it took.
seconds_for() {
  ("$PROGRAM" "$@" > out && times > cpu) || exit 1
  awk -F '[ms ]+' 'NR == 2 { print 60 * $1 + $2 + 60 * $3 + $4 }' cpu
}

# One cable of each rack is drained, each to a different switch, and those of eight pods are replaced.
# They're all idle, so that takes about as long as it does without the drains.
awk 'BEGIN { for (pod = 0; pod < 48; pod++) for (i = 0; i < 24; i++) {
  cable = "r" pod "." i " s" pod "." i
  print "1s drain", cable
  if (pod < 8) { print 2 * pod + 2 "s fail", cable; print 2 * pod + 3 "s repair", cable }
} }' > faults
grep -v drain faults > undrained
without=$(seconds_for wiring undrained)
with=$(seconds_for wiring faults)
[ "$(grep -c '^    cable .*: idle$' out)" = $((17 * 1152)) ]
expect_line '^Lost traffic: none$'
if grep -m 1 warning out; then exit 1; fi
echo "scattered cables: $with s with their drains, and $without s without"
awk -v with="$with" -v without="$without" 'BEGIN { exit with > 2.5 * without }'

# With the whole top level drained, each of its switches carries all the traffic between pods.
awk '$1 == "level" && $2 == 2 { print "1s drain", $3 }' wiring > faults
"$PROGRAM" wiring faults > out
[ "$(grep -c '^    switch .*: still carries 1,299,456 pairs$' out)" = 576 ]

# Prints the wiring with a thousand different delays, from so many microseconds up.
with_delays_from() {
  awk -v least="$1" '$1 != "cable" { print; next }
    { for (i = 3; i <= NF; i++) print "cable", $2, $i, "delay=" least + (n++ * 7919) % 1000 "us" }' \
    wiring
}

# With many different delays, news arrives in a thousand separate instants.
with_delays_from 1000 > uneven
echo '1s fail r0.0 s0.0' > faults
"$PROGRAM" uneven faults > out
expect_line '^ +0 +1152 +2 +3 +1151$'
if grep onward out; then exit 1; fi

# A top switch is put back with no loss, though its cables are faster than its management links.
with_delays_from 1 > fast
printf '1s fail t0.0\n2s repair t0.0\n' > faults
"$PROGRAM" fast faults > out
expect_line '^  1s to .*: misrouted'
if grep -m 1 '^  2[.0-9]*s ' out; then exit 1; fi
