The options are rounded down to the microsecond.

$ cat faults
1s fail a u
$ tmp/main examples/small.wiring faults --delay 1.5us --detect 2500ns
2 racks, 4 switches in 2 levels, 4 cables

At the start
  exceptions: none
  table sizes:
    level  running  smallest  largest  exception entries
        0        2         2        2                  0
        1        2         2        2                  0

1s: cable a u fails
1.000003s: settled, after 2 messages
  exceptions:
    u: default, except a
  table sizes:
    level  running  smallest  largest  exception entries
        0        2         2        3                  1
        1        2         1        2                  0

Lost traffic
  1s to 1.000002s (2µs): misrouted, 1 pair
    a -> b
  1s to 1.000003s (3µs): misrouted, 1 pair
    b -> a
