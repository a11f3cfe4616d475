A loss changes its cause, and repairing a switch leaves its cable broken.

$ cat faults
1s fail a t
1005ms fail u
2s fail a u
3s repair u
4s repair a u
$ tmp/main examples/small.wiring faults
2 racks, 4 switches in 2 levels, 4 cables

At the start
  exceptions: none
  table sizes:
    level  running  smallest  largest  exception entries
        0        2         2        2                  0
        1        2         2        2                  0

1s: cable a t fails
1.005s: switch u fails
1.016s: settled, after 2 messages
  exceptions: none
  table sizes:
    level  running  smallest  largest  exception entries
        0        2         1        2                  0
        1        1         1        1                  0

2s: cable a u fails
2s: settled, after 0 messages
  exceptions: none
  table sizes:
    level  running  smallest  largest  exception entries
        0        2         1        2                  0
        1        1         1        1                  0

3s: switch u is repaired
3.012s: settled, after 6 messages
  exceptions: none
  table sizes:
    level  running  smallest  largest  exception entries
        0        2         1        2                  0
        1        2         1        1                  0

4s: cable a u is repaired
4.013s: settled, after 4 messages
  exceptions:
    t: default, except a
  table sizes:
    level  running  smallest  largest  exception entries
        0        2         2        3                  1
        1        2         1        2                  0

Lost traffic
  1s to 1.005s (5ms): misrouted, 2 pairs
    a b -> a b
  1.005s to 4s (2.995s): cut off, 2 pairs
    a b -> a b
  4s to 4.011s (11ms): misrouted, 1 pair
    a -> b
  4s to 4.013s (13ms): misrouted, 1 pair
    b -> a
