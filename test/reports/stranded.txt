A drained switch with no way to the top lists its last resorts.

$ cat wiring
level 0 a b
level 1 m n
level 2 t
cable m a b t
cable n a t
$ cat faults
1s drain a m
2s fail m t
2s drain m
$ tmp/main wiring faults --trace --tables
2 racks, 5 switches in 3 levels, 5 cables

At the start
  exceptions: none
  table sizes:
    level  running  smallest  largest  exception entries
        0        2         2        2                  0
        1        2         2        3                  0
        2        1         2        2                  0
  table of a:
    a: deliver
    (default): up to m n
  table of b:
    b: deliver
    (default): up to m
  table of m:
    a: down to a
    b: down to b
    (default): up to t
  table of n:
    a: down to a
    (default): up to t
  table of t:
    a: down to m n
    b: down to m

1s: cable a m is drained
1s: m advertises default; last resort for a
1.001s: settled, after 3 messages
  drained:
    cable a m: still carries 1 pair
      b -> a
  exceptions:
    m: default; last resort for a
  table sizes:
    level  running  smallest  largest  exception entries
        0        2         2        2                  0
        1        2         2        3                  0
        2        1         2        2                  0
  table of a:
    a: deliver
    (default): up to n
  table of b:
    b: deliver
    (default): up to m
  table of m:
    a: down to a
    b: down to b
    (default): up to t
  table of n:
    a: down to a
    (default): up to t
  table of t:
    a: down to n
    b: down to m

2s: cable m t fails
2s: switch m is drained
2s: m advertises default; last resort
2.01s: m advertises no default, only a b; last resort for a b
2.013s: t advertises default, except b
2.014s: n advertises default, except b
2.015s: settled, after 10 messages
  drained:
    cable a m: still carries 2 pairs
      a b -> a b
    switch m: still carries 2 pairs
      a b -> a b
  exceptions:
    m: no default, only a b; last resort for a b
    n t: default, except b
  table sizes:
    level  running  smallest  largest  exception entries
        0        2         2        3                  2
        1        2         2        2                  0
        2        1         1        1                  0
  table of a:
    a: deliver
    b: up to m
    (default): up to n
  table of b:
    b: deliver
    a: up to m
  table of m:
    a: down to a
    b: down to b
  table of n:
    a: down to a
    (default): up to t
  table of t:
    a: down to n

Lost traffic
  2s to 2.015s (15ms): misrouted, 1 pair
    a -> b
