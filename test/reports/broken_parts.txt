Drains are set on broken parts, and listed in the order of the latest.

$ cat wiring
level 0 a b c
level 1 t u
cable t a b c
cable u a b c
$ cat faults
1s fail u
2s drain u
2s drain t a
3s repair u
4s fail u c
5s undrain t a
5s drain t a
5s undrain u
5s drain u
$ tmp/main wiring faults --trace
3 racks, 5 switches in 2 levels, 6 cables

At the start
  exceptions: none
  table sizes:
    level  running  smallest  largest  exception entries
        0        3         2        2                  0
        1        2         3        3                  0

1s: switch u fails
1.01s: settled, after 0 messages
  exceptions: none
  table sizes:
    level  running  smallest  largest  exception entries
        0        3         2        2                  0
        1        1         3        3                  0

2s: switch u is drained
2s: cable a t is drained
2s: t advertises default; last resort for a
2.001s: settled, after 3 messages
  drained:
    switch u: idle
    cable a t: still carries 4 pairs
      a -> b c
      b c -> a
  exceptions:
    t: default; last resort for a
  table sizes:
    level  running  smallest  largest  exception entries
        0        3         2        2                  0
        1        1         3        3                  0

3s: switch u is repaired
3.011s: u advertises default; last resort
3.012s: settled, after 12 messages
  drained:
    switch u: still carries 4 pairs
      a -> b c
      b c -> a
    cable a t: still carries 4 pairs
      a -> b c
      b c -> a
  exceptions:
    t: default; last resort for a
    u: default; last resort
  table sizes:
    level  running  smallest  largest  exception entries
        0        3         2        3                  2
        1        2         3        3                  0

4s: cable c u fails
4.01s: u advertises default, except c; last resort
4.011s: settled, after 3 messages
  drained:
    switch u: still carries 2 pairs
      a b -> a b
    cable a t: still carries 4 pairs
      a -> b c
      b c -> a
  exceptions:
    t: default; last resort for a
    u: default, except c; last resort
  table sizes:
    level  running  smallest  largest  exception entries
        0        3         2        3                  2
        1        2         2        3                  0

5s: cable a t is undrained
5s: cable a t is drained
5s: switch u is undrained
5s: switch u is drained
5s: settled, after 0 messages
  drained:
    cable a t: still carries 4 pairs
      a -> b c
      b c -> a
    switch u: still carries 2 pairs
      a b -> a b
  exceptions:
    t: default; last resort for a
    u: default, except c; last resort
  table sizes:
    level  running  smallest  largest  exception entries
        0        3         2        3                  2
        1        2         2        3                  0

Lost traffic
  1s to 1.01s (10ms): misrouted, 6 pairs
    a b c -> a b c
  4s to 4.01s (10ms): misrouted, 1 pair
    c -> a
  4s to 4.011s (11ms): misrouted, 1 pair
    a -> c
