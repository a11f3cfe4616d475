Tables show the choices in use, and last resorts are traced.

$ cat faults
1s drain t1
2s drain t2 sa1
$ tmp/main examples/pods.wiring faults --trace --tables
4 racks, 12 switches in 3 levels, 16 cables

At the start
  exceptions: none
  table sizes:
    level  running  smallest  largest  exception entries
        0        4         2        2                  0
        1        4         3        3                  0
        2        4         4        4                  0
  table of a1:
    a1: deliver
    (default): up to sa1 sa2
  table of a2:
    a2: deliver
    (default): up to sa1 sa2
  table of b1:
    b1: deliver
    (default): up to sb1 sb2
  table of b2:
    b2: deliver
    (default): up to sb1 sb2
  table of sa1:
    a1: down to a1
    a2: down to a2
    (default): up to t1 t2
  table of sa2:
    a1: down to a1
    a2: down to a2
    (default): up to t3 t4
  table of sb1:
    b1: down to b1
    b2: down to b2
    (default): up to t1 t2
  table of sb2:
    b1: down to b1
    b2: down to b2
    (default): up to t3 t4
  table of t1:
    a1: down to sa1
    a2: down to sa1
    b1: down to sb1
    b2: down to sb1
  table of t2:
    a1: down to sa1
    a2: down to sa1
    b1: down to sb1
    b2: down to sb1
  table of t3:
    a1: down to sa2
    a2: down to sa2
    b1: down to sb2
    b2: down to sb2
  table of t4:
    a1: down to sa2
    a2: down to sa2
    b1: down to sb2
    b2: down to sb2

1s: switch t1 is drained
1s: t1 advertises default; last resort
1.001s: settled, after 2 messages
  drained:
    switch t1: idle
  exceptions:
    t1: default; last resort
  table sizes:
    level  running  smallest  largest  exception entries
        0        4         2        2                  0
        1        4         3        3                  0
        2        4         4        4                  0
  table of a1:
    a1: deliver
    (default): up to sa1 sa2
  table of a2:
    a2: deliver
    (default): up to sa1 sa2
  table of b1:
    b1: deliver
    (default): up to sb1 sb2
  table of b2:
    b2: deliver
    (default): up to sb1 sb2
  table of sa1:
    a1: down to a1
    a2: down to a2
    (default): up to t2
  table of sa2:
    a1: down to a1
    a2: down to a2
    (default): up to t3 t4
  table of sb1:
    b1: down to b1
    b2: down to b2
    (default): up to t2
  table of sb2:
    b1: down to b1
    b2: down to b2
    (default): up to t3 t4
  table of t1:
    a1: down to sa1
    a2: down to sa1
    b1: down to sb1
    b2: down to sb1
  table of t2:
    a1: down to sa1
    a2: down to sa1
    b1: down to sb1
    b2: down to sb1
  table of t3:
    a1: down to sa2
    a2: down to sa2
    b1: down to sb2
    b2: down to sb2
  table of t4:
    a1: down to sa2
    a2: down to sa2
    b1: down to sb2
    b2: down to sb2

2s: cable sa1 t2 is drained
2s: sa1 advertises default; last resort except for a1 a2
2s: t2 advertises default; last resort for a1 a2
2.001s: sb1 advertises default; last resort for a1 a2
2.002s: settled, after 6 messages
  drained:
    switch t1: idle
    cable sa1 t2: idle
  exceptions:
    sa1: default; last resort except for a1 a2
    sb1 t2: default; last resort for a1 a2
    t1: default; last resort
  table sizes:
    level  running  smallest  largest  exception entries
        0        4         3        4                  6
        1        4         3        5                  2
        2        4         4        4                  0
  table of a1:
    a1: deliver
    a2: up to sa1 sa2
    (default): up to sa2
  table of a2:
    a2: deliver
    a1: up to sa1 sa2
    (default): up to sa2
  table of b1:
    b1: deliver
    a1: up to sb2
    a2: up to sb2
    (default): up to sb1 sb2
  table of b2:
    b2: deliver
    a1: up to sb2
    a2: up to sb2
    (default): up to sb1 sb2
  table of sa1:
    a1: down to a1
    a2: down to a2
    (default): up to t1 t2
  table of sa2:
    a1: down to a1
    a2: down to a2
    (default): up to t3 t4
  table of sb1:
    b1: down to b1
    b2: down to b2
    a1: up to t1 t2
    a2: up to t1 t2
    (default): up to t2
  table of sb2:
    b1: down to b1
    b2: down to b2
    (default): up to t3 t4
  table of t1:
    a1: down to sa1
    a2: down to sa1
    b1: down to sb1
    b2: down to sb1
  table of t2:
    a1: down to sa1
    a2: down to sa1
    b1: down to sb1
    b2: down to sb1
  table of t3:
    a1: down to sa2
    a2: down to sa2
    b1: down to sb2
    b2: down to sb2
  table of t4:
    a1: down to sa2
    a2: down to sa2
    b1: down to sb2
    b2: down to sb2

Lost traffic: none
