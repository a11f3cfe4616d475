A switch that takes the default route to a rack still advertises the exception.

$ cat faults
1s fail t1
2s fail sa1 t2
3s repair t1
4s repair sa1 t2
$ tmp/main examples/pods.wiring faults --trace
4 racks, 12 switches in 3 levels, 16 cables

At the start
  exceptions: none
  table sizes:
    level  running  smallest  largest  exception entries
        0        4         2        2                  0
        1        4         3        3                  0
        2        4         4        4                  0

1s: switch t1 fails
1.01s: settled, after 0 messages
  exceptions: none
  table sizes:
    level  running  smallest  largest  exception entries
        0        4         2        2                  0
        1        4         3        3                  0
        2        3         4        4                  0

2s: cable sa1 t2 fails
2.01s: sa1 advertises no default, only a1 a2
2.01s: t2 advertises default, except a1 a2
2.011s: sb1 advertises default, except a1 a2
2.012s: settled, after 11 messages
  exceptions:
    sa1: no default, only a1 a2
    sb1 t2: default, except a1 a2
  table sizes:
    level  running  smallest  largest  exception entries
        0        4         3        4                  6
        1        4         2        3                  0
        2        3         2        4                  0

3s: switch t1 is repaired
3.011s: t1 advertises default
3.012s: sa1 advertises default
3.012s: sb1 advertises default
3.014s: settled, after 23 messages
  exceptions:
    t2: default, except a1 a2
  table sizes:
    level  running  smallest  largest  exception entries
        0        4         2        2                  0
        1        4         3        5                  2
        2        4         2        4                  0

4s: cable sa1 t2 is repaired
4.011s: t2 advertises default
4.012s: settled, after 7 messages
  exceptions: none
  table sizes:
    level  running  smallest  largest  exception entries
        0        4         2        2                  0
        1        4         3        3                  0
        2        4         4        4                  0

Lost traffic
  1s to 1.01s (10ms): misrouted, 8 pairs
    a1 a2 -> b1 b2
    b1 b2 -> a1 a2
  2s to 2.011s (11ms): misrouted, 4 pairs
    a1 a2 -> b1 b2
  2s to 2.012s (12ms): misrouted, 4 pairs
    b1 b2 -> a1 a2
