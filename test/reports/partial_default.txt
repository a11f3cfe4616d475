Traffic is still lost while only some of the default route's parents deliver.

$ cat wiring
level 0 a b
level 1 t u v
cable a t u v
cable b t delay=5ms
cable b u v
$ cat faults
1s fail a t
1s fail a u
1s fail b v
3s repair a t
$ tmp/main wiring faults
2 racks, 5 switches in 2 levels, 6 cables

At the start
  exceptions: none
  table sizes:
    level  running  smallest  largest  exception entries
        0        2         2        2                  0
        1        3         2        2                  0

1s: cable a t fails
1s: cable a u fails
1s: cable b v fails
1.015s: settled, after 9 messages
  exceptions:
    t u: default, except a
    v: default, except b
  table sizes:
    level  running  smallest  largest  exception entries
        0        2         2        2                  0
        1        3         1        1                  0

3s: cable a t is repaired
3.016s: settled, after 6 messages
  exceptions:
    u: default, except a
    v: default, except b
  table sizes:
    level  running  smallest  largest  exception entries
        0        2         3        3                  2
        1        3         1        2                  0

Lost traffic
  1s to 3s (2s): cut off, 2 pairs
    a b -> a b
  3s to 3.011s (11ms): misrouted, 1 pair
    a -> b
  3s to 3.016s (16ms): misrouted, 1 pair
    b -> a
