Racks that share no top switch have no entries for each other.

$ cat wiring
level 0 a b
level 1 t u v
cable t a b
cable u a b
cable v a b
$ cat faults
1s fail v
2s fail a t
2s fail b u
$ tmp/main wiring faults --tables
2 racks, 5 switches in 2 levels, 6 cables

At the start
  exceptions: none
  table sizes:
    level  running  smallest  largest  exception entries
        0        2         2        2                  0
        1        3         2        2                  0
  table of a:
    a: deliver
    (default): up to t u v
  table of b:
    b: deliver
    (default): up to t u v
  table of t:
    a: down to a
    b: down to b
  table of u:
    a: down to a
    b: down to b
  table of v:
    a: down to a
    b: down to b

1s: switch v fails
1.01s: settled, after 0 messages
  exceptions: none
  table sizes:
    level  running  smallest  largest  exception entries
        0        2         2        2                  0
        1        2         2        2                  0
  table of a:
    a: deliver
    (default): up to t u
  table of b:
    b: deliver
    (default): up to t u
  table of t:
    a: down to a
    b: down to b
  table of u:
    a: down to a
    b: down to b

2s: cable a t fails
2s: cable b u fails
2.011s: settled, after 4 messages
  exceptions:
    t: default, except a
    u: default, except b
  table sizes:
    level  running  smallest  largest  exception entries
        0        2         2        2                  0
        1        2         1        1                  0
  table of a:
    a: deliver
    (default): up to u
  table of b:
    b: deliver
    (default): up to t
  table of t:
    b: down to b
  table of u:
    a: down to a

Lost traffic
  1s to 1.01s (10ms): misrouted, 2 pairs
    a b -> a b
  2s onward: cut off, 2 pairs
    a b -> a b
