The default route reaches a repaired rack before the news does.

$ cat wiring
level 0 a b
level 1 t u
cable t a
cable t b delay=5ms
cable u a b
$ cat faults
1s fail a t
1s fail b u
2s repair a t
$ tmp/main wiring faults
2 racks, 4 switches in 2 levels, 4 cables

At the start
  exceptions: none
  table sizes:
    level  running  smallest  largest  exception entries
        0        2         2        2                  0
        1        2         2        2                  0

1s: cable a t fails
1s: cable b u fails
1.015s: settled, after 4 messages
  exceptions:
    t: default, except a
    u: default, except b
  table sizes:
    level  running  smallest  largest  exception entries
        0        2         2        2                  0
        1        2         1        1                  0

2s: cable a t is repaired
2.016s: settled, after 5 messages
  exceptions:
    u: default, except b
  table sizes:
    level  running  smallest  largest  exception entries
        0        2         2        3                  1
        1        2         1        2                  0

Lost traffic
  1s to 2s (1s): cut off, 2 pairs
    a b -> a b
  2s to 2.011s (11ms): misrouted, 2 pairs
    a b -> a b
