Traffic that takes the default route keeps off its shunned parents.

$ cat wiring
level 0 a b
level 1 t u v
cable a t u v
cable b t delay=5ms
cable b u v
$ cat faults
1s fail a t
1s fail a u
1s fail b v
2s drain u
3s repair a t
$ tmp/main wiring faults
2 racks, 5 switches in 2 levels, 6 cables

At the start
  exceptions: none
  table sizes:
    level  running  smallest  largest  exception entries
        0        2         2        2                  0
        1        3         2        2                  0

1s: cable a t fails
1s: cable a u fails
1s: cable b v fails
1.015s: settled, after 9 messages
  exceptions:
    t u: default, except a
    v: default, except b
  table sizes:
    level  running  smallest  largest  exception entries
        0        2         2        2                  0
        1        3         1        1                  0

2s: switch u is drained
2.001s: settled, after 1 message
  drained:
    switch u: idle
  exceptions:
    t: default, except a
    u: default, except a; last resort
    v: default, except b
  table sizes:
    level  running  smallest  largest  exception entries
        0        2         2        2                  0
        1        3         1        1                  0

3s: cable a t is repaired
3.016s: settled, after 6 messages
  drained:
    switch u: idle
  exceptions:
    u: default, except a; last resort
    v: default, except b
  table sizes:
    level  running  smallest  largest  exception entries
        0        2         2        3                  1
        1        3         1        2                  0

Lost traffic
  1s to 3s (2s): cut off, 2 pairs
    a b -> a b
  3s to 3.011s (11ms): misrouted, 2 pairs
    a b -> a b
