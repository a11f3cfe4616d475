Long lists of racks are shortened.

$ cat wiring
level 0 a b c d e f g h i j
level 1 t u
cable t a b c d e f g h i j
cable u a b c d e f g h i j
$ cat faults
1s fail c t
2s drain u
3s fail t
4s fail u
$ tmp/main wiring faults
10 racks, 12 switches in 2 levels, 20 cables

At the start
  exceptions: none
  table sizes:
    level  running  smallest  largest  exception entries
        0       10         2        2                  0
        1        2        10       10                  0

1s: cable c t fails
1.011s: settled, after 10 messages
  exceptions:
    t: default, except c
  table sizes:
    level  running  smallest  largest  exception entries
        0       10         2        3                  9
        1        2         9       10                  0

2s: switch u is drained
2.001s: settled, after 10 messages
  drained:
    switch u: still carries 18 pairs
      every rack but c -> c
      c -> every rack but c
  exceptions:
    t: default, except c
    u: default; last resort
  table sizes:
    level  running  smallest  largest  exception entries
        0       10         2        3                  9
        1        2         9       10                  0

3s: switch t fails
3.01s: settled, after 0 messages
  drained:
    switch u: still carries 90 pairs
      every rack -> every rack
  exceptions:
    u: default; last resort
  table sizes:
    level  running  smallest  largest  exception entries
        0       10         2        2                  0
        1        1        10       10                  0

4s: switch u fails
4.01s: settled, after 0 messages
  drained:
    switch u: idle
    warning: without the idle parts, no path to the top from every rack
  exceptions: none
  table sizes:
    level  running  smallest  largest  exception entries
        0       10         1        1                  0
        1        0         -        -                  0

Lost traffic
  1s to 1.01s (10ms): misrouted, 9 pairs
    c -> every rack but c
  1s to 1.011s (11ms): misrouted, 9 pairs
    every rack but c -> c
  3s to 3.01s (10ms): misrouted, 72 pairs
    every rack but c -> every rack but c
  4s onward: cut off, 90 pairs
    every rack -> every rack
