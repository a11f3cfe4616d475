Putting back an idle top switch loses nothing, though the other is drained.

$ cat wiring
level 0 a b
level 1 t u
cable t a b
cable u a b delay=5us
$ cat faults
1s fail b u
2s drain t
2s drain u
3s fail u
4s repair u
5s undrain u
$ tmp/main wiring faults --trace
2 racks, 4 switches in 2 levels, 4 cables

At the start
  exceptions: none
  table sizes:
    level  running  smallest  largest  exception entries
        0        2         2        2                  0
        1        2         2        2                  0

1s: cable b u fails
1.01s: u advertises default, except b
1.011s: settled, after 2 messages
  exceptions:
    u: default, except b
  table sizes:
    level  running  smallest  largest  exception entries
        0        2         2        3                  1
        1        2         1        2                  0

2s: switch t is drained
2s: switch u is drained
2s: t advertises default; last resort
2s: u advertises default, except b; last resort
2.001s: settled, after 3 messages
  drained:
    switch t: still carries 2 pairs
      a b -> a b
    switch u: idle
  exceptions:
    t: default; last resort
    u: default, except b; last resort
  table sizes:
    level  running  smallest  largest  exception entries
        0        2         2        3                  1
        1        2         1        2                  0

3s: switch u fails
3.01s: settled, after 0 messages
  drained:
    switch t: still carries 2 pairs
      a b -> a b
    switch u: idle
  exceptions:
    t: default; last resort
  table sizes:
    level  running  smallest  largest  exception entries
        0        2         2        2                  0
        1        1         2        2                  0

4s: switch u is repaired
4.011s: u advertises default, except b; last resort
4.012s: settled, after 6 messages
  drained:
    switch t: still carries 2 pairs
      a b -> a b
    switch u: idle
  exceptions:
    t: default; last resort
    u: default, except b; last resort
  table sizes:
    level  running  smallest  largest  exception entries
        0        2         2        3                  1
        1        2         1        2                  0

5s: switch u is undrained
5s: u advertises default, except b
5.000005s: settled, after 1 message
  drained:
    switch t: still carries 2 pairs
      a b -> a b
  exceptions:
    t: default; last resort
    u: default, except b
  table sizes:
    level  running  smallest  largest  exception entries
        0        2         2        3                  1
        1        2         1        2                  0

Lost traffic
  1s to 1.01s (10ms): misrouted, 1 pair
    b -> a
  1s to 1.010005s (10.005ms): misrouted, 1 pair
    a -> b
