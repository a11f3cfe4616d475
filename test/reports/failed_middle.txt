A failed middle switch adds no entries to the others of its plane.

$ cat faults
1s fail sa1
$ tmp/main examples/pods.wiring faults --tables
4 racks, 12 switches in 3 levels, 16 cables

At the start
  exceptions: none
  table sizes:
    level  running  smallest  largest  exception entries
        0        4         2        2                  0
        1        4         3        3                  0
        2        4         4        4                  0
  table of a1:
    a1: deliver
    (default): up to sa1 sa2
  table of a2:
    a2: deliver
    (default): up to sa1 sa2
  table of b1:
    b1: deliver
    (default): up to sb1 sb2
  table of b2:
    b2: deliver
    (default): up to sb1 sb2
  table of sa1:
    a1: down to a1
    a2: down to a2
    (default): up to t1 t2
  table of sa2:
    a1: down to a1
    a2: down to a2
    (default): up to t3 t4
  table of sb1:
    b1: down to b1
    b2: down to b2
    (default): up to t1 t2
  table of sb2:
    b1: down to b1
    b2: down to b2
    (default): up to t3 t4
  table of t1:
    a1: down to sa1
    a2: down to sa1
    b1: down to sb1
    b2: down to sb1
  table of t2:
    a1: down to sa1
    a2: down to sa1
    b1: down to sb1
    b2: down to sb1
  table of t3:
    a1: down to sa2
    a2: down to sa2
    b1: down to sb2
    b2: down to sb2
  table of t4:
    a1: down to sa2
    a2: down to sa2
    b1: down to sb2
    b2: down to sb2

1s: switch sa1 fails
1.012s: settled, after 10 messages
  exceptions:
    sb1 t1 t2: default, except a1 a2
  table sizes:
    level  running  smallest  largest  exception entries
        0        4         2        4                  4
        1        3         3        3                  0
        2        4         2        4                  0
  table of a1:
    a1: deliver
    (default): up to sa2
  table of a2:
    a2: deliver
    (default): up to sa2
  table of b1:
    b1: deliver
    a1: up to sb2
    a2: up to sb2
    (default): up to sb1 sb2
  table of b2:
    b2: deliver
    a1: up to sb2
    a2: up to sb2
    (default): up to sb1 sb2
  table of sa2:
    a1: down to a1
    a2: down to a2
    (default): up to t3 t4
  table of sb1:
    b1: down to b1
    b2: down to b2
    (default): up to t1 t2
  table of sb2:
    b1: down to b1
    b2: down to b2
    (default): up to t3 t4
  table of t1:
    b1: down to sb1
    b2: down to sb1
  table of t2:
    b1: down to sb1
    b2: down to sb1
  table of t3:
    a1: down to sa2
    a2: down to sa2
    b1: down to sb2
    b2: down to sb2
  table of t4:
    a1: down to sa2
    a2: down to sa2
    b1: down to sb2
    b2: down to sb2

Lost traffic
  1s to 1.01s (10ms): misrouted, 6 pairs
    a1 a2 -> a1 a2 b1 b2
  1s to 1.012s (12ms): misrouted, 4 pairs
    b1 b2 -> a1 a2
