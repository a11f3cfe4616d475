A switch with no default route drops packets, and needs no entry to.

$ cat wiring
level 0 a b
level 1 m n
level 2 t u
cable m a t u
cable n b t u
$ cat faults
1s fail m t
1s fail m u
$ tmp/main wiring faults --tables
2 racks, 6 switches in 3 levels, 6 cables

At the start
  exceptions: none
  table sizes:
    level  running  smallest  largest  exception entries
        0        2         2        2                  0
        1        2         2        2                  0
        2        2         2        2                  0
  table of a:
    a: deliver
    (default): up to m
  table of b:
    b: deliver
    (default): up to n
  table of m:
    a: down to a
    (default): up to t u
  table of n:
    b: down to b
    (default): up to t u
  table of t:
    a: down to m
    b: down to n
  table of u:
    a: down to m
    b: down to n

1s: cable m t fails
1s: cable m u fails
1.013s: settled, after 9 messages
  exceptions:
    m: no default, only a
  table sizes:
    level  running  smallest  largest  exception entries
        0        2         1        2                  0
        1        2         1        2                  0
        2        2         1        1                  0
  table of a:
    a: deliver
  table of b:
    b: deliver
    (default): up to n
  table of m:
    a: down to a
  table of n:
    b: down to b
    (default): up to t u
  table of t:
    b: down to n
  table of u:
    b: down to n

Lost traffic
  1s onward: cut off, 2 pairs
    a b -> a b
