A drained part carries traffic that has no other way.

$ cat faults
1s drain t1
1s drain a1 sa1
2s fail a1 sa2
3s fail a1 sa1
$ tmp/main examples/pods.wiring faults --trace
4 racks, 12 switches in 3 levels, 16 cables

At the start
  exceptions: none
  table sizes:
    level  running  smallest  largest  exception entries
        0        4         2        2                  0
        1        4         3        3                  0
        2        4         4        4                  0

1s: switch t1 is drained
1s: cable a1 sa1 is drained
1s: sa1 advertises default; last resort for a1
1s: t1 advertises default; last resort
1.001s: t2 advertises default; last resort for a1
1.002s: sb1 advertises default; last resort for a1
1.003s: settled, after 10 messages
  drained:
    switch t1: idle
    cable a1 sa1: idle
  exceptions:
    sa1 sb1 t2: default; last resort for a1
    t1: default; last resort
  table sizes:
    level  running  smallest  largest  exception entries
        0        4         2        3                  3
        1        4         3        4                  1
        2        4         4        4                  0

2s: cable a1 sa2 fails
2.011s: t3 advertises default, except a1
2.011s: t4 advertises default, except a1
2.012s: sa2 advertises default, except a1
2.012s: sb2 advertises default, except a1
2.013s: settled, after 15 messages
  drained:
    switch t1: still carries 2 pairs
      b1 b2 -> a1
    cable a1 sa1: still carries 6 pairs
      a1 -> a2 b1 b2
      a2 b1 b2 -> a1
  exceptions:
    sa1 sb1 t2: default; last resort for a1
    sa2 sb2 t3 t4: default, except a1
    t1: default; last resort
  table sizes:
    level  running  smallest  largest  exception entries
        0        4         2        3                  3
        1        4         2        4                  1
        2        4         3        4                  0

3s: cable a1 sa1 fails
3.011s: t1 advertises default, except a1; last resort
3.011s: t2 advertises default, except a1
3.012s: sa1 advertises default, except a1
3.012s: sb1 advertises default, except a1
3.012s: t1 advertises default; last resort
3.012s: t2 advertises default
3.012s: t3 advertises default
3.012s: t4 advertises default
3.013s: sa1 advertises default
3.013s: sa2 advertises default
3.013s: sb1 advertises default
3.013s: sb2 advertises default
3.014s: settled, after 29 messages
  drained:
    switch t1: idle
    cable a1 sa1: idle
    warning: without the idle parts, no path to the top from a1
  exceptions:
    t1: default; last resort
  table sizes:
    level  running  smallest  largest  exception entries
        0        4         1        2                  0
        1        4         2        3                  0
        2        4         3        3                  0

Lost traffic
  2s to 2.01s (10ms): misrouted, 3 pairs
    a1 -> a2 b1 b2
  2s to 2.013s (13ms): misrouted, 3 pairs
    a2 b1 b2 -> a1
  3s onward: cut off, 6 pairs
    a1 -> a2 b1 b2
    a2 b1 b2 -> a1
