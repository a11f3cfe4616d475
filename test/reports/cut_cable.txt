A cut cable brings an exception down its plane, and the repair removes it.

$ tmp/main examples/pods.wiring examples/cut.faults
4 racks, 12 switches in 3 levels, 16 cables

At the start
  exceptions: none
  table sizes:
    level  running  smallest  largest  exception entries
        0        4         2        2                  0
        1        4         3        3                  0
        2        4         4        4                  0

100ms: cable a1 sa1 fails
113ms: settled, after 15 messages
  exceptions:
    sa1 sb1 t1 t2: default, except a1
  table sizes:
    level  running  smallest  largest  exception entries
        0        4         2        3                  3
        1        4         2        3                  0
        2        4         3        4                  0

2s: cable a1 sa1 is repaired
2.014s: settled, after 18 messages
  exceptions: none
  table sizes:
    level  running  smallest  largest  exception entries
        0        4         2        2                  0
        1        4         3        3                  0
        2        4         4        4                  0

Lost traffic
  100ms to 110ms (10ms): misrouted, 3 pairs
    a1 -> a2 b1 b2
  100ms to 113ms (13ms): misrouted, 3 pairs
    a2 b1 b2 -> a1
