A drained switch fails and is repaired, and no traffic is lost.

$ tmp/main examples/pods.wiring examples/planned.faults
4 racks, 12 switches in 3 levels, 16 cables

At the start
  exceptions: none
  table sizes:
    level  running  smallest  largest  exception entries
        0        4         2        2                  0
        1        4         3        3                  0
        2        4         4        4                  0

1s: switch sa1 is drained
1.003s: settled, after 10 messages
  drained:
    switch sa1: idle
  exceptions:
    sa1: default; last resort
    sb1 t1 t2: default; last resort for a1 a2
  table sizes:
    level  running  smallest  largest  exception entries
        0        4         2        4                  4
        1        4         3        3                  0
        2        4         4        4                  0

2s: switch sa1 fails
2.012s: settled, after 10 messages
  drained:
    switch sa1: idle
  exceptions:
    sb1 t1 t2: default, except a1 a2
  table sizes:
    level  running  smallest  largest  exception entries
        0        4         2        4                  4
        1        3         3        3                  0
        2        4         2        4                  0

3s: switch sa1 is repaired
3.014s: settled, after 24 messages
  drained:
    switch sa1: idle
  exceptions:
    sa1: default; last resort
    sb1 t1 t2: default; last resort for a1 a2
  table sizes:
    level  running  smallest  largest  exception entries
        0        4         2        4                  4
        1        4         3        3                  0
        2        4         4        4                  0

4s: switch sa1 is undrained
4.003s: settled, after 10 messages
  exceptions: none
  table sizes:
    level  running  smallest  largest  exception entries
        0        4         2        2                  0
        1        4         3        3                  0
        2        4         4        4                  0

Lost traffic: none
