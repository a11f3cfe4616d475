The warning is of all the idle parts together, and names no failed rack.

$ cat wiring
level 0 a b c
level 1 s
level 2 t u
cable s a b c t u
$ cat faults
1s fail c
2s drain t
3s drain s u
4s undrain t
$ tmp/main wiring faults
3 racks, 6 switches in 3 levels, 5 cables

At the start
  exceptions: none
  table sizes:
    level  running  smallest  largest  exception entries
        0        3         2        2                  0
        1        1         4        4                  0
        2        2         3        3                  0

1s: switch c fails
1.014s: settled, after 12 messages
  exceptions: none
  table sizes:
    level  running  smallest  largest  exception entries
        0        2         2        2                  0
        1        1         3        3                  0
        2        2         2        2                  0

2s: switch t is drained
2.001s: settled, after 1 message
  drained:
    switch t: idle
  exceptions:
    t: default; last resort
  table sizes:
    level  running  smallest  largest  exception entries
        0        2         2        2                  0
        1        1         3        3                  0
        2        2         2        2                  0

3s: cable s u is drained
3.001s: settled, after 3 messages
  drained:
    switch t: idle
    cable s u: idle
    warning: without the idle parts, no path to the top from a b
  exceptions:
    s: default; last resort except for a b
    t: default; last resort
    u: default; last resort for a b
  table sizes:
    level  running  smallest  largest  exception entries
        0        2         2        2                  0
        1        1         3        3                  0
        2        2         2        2                  0

4s: switch t is undrained
4.002s: settled, after 3 messages
  drained:
    cable s u: idle
  exceptions:
    u: default; last resort for a b
  table sizes:
    level  running  smallest  largest  exception entries
        0        2         2        2                  0
        1        1         3        3                  0
        2        2         2        2                  0

Lost traffic
  1s onward: cut off, 4 pairs
    a b -> c
    c -> a b
