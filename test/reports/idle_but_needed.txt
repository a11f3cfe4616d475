There's a warning if an idle cable is some racks' only way to the top.

$ cat wiring
level 0 a b c
level 1 s u
level 2 t
cable s a b c t
cable u a t
$ cat faults
1s drain s t
2s fail s t
3s undrain s t
4s drain s b
$ tmp/main wiring faults
3 racks, 6 switches in 3 levels, 6 cables

At the start
  exceptions: none
  table sizes:
    level  running  smallest  largest  exception entries
        0        3         2        2                  0
        1        2         2        4                  0
        2        1         3        3                  0

1s: cable s t is drained
1.002s: settled, after 6 messages
  drained:
    cable s t: idle
    warning: without the idle parts, no path to the top from b c
  exceptions:
    s: default; last resort except for a b c
    u t: default; last resort for b c
  table sizes:
    level  running  smallest  largest  exception entries
        0        3         2        4                  2
        1        2         2        4                  0
        2        1         3        3                  0

2s: cable s t fails
2.015s: settled, after 12 messages
  drained:
    cable s t: idle
    warning: without the idle parts, no path to the top from b c
  exceptions:
    s: no default, only a b c
    u t: default, except b c
  table sizes:
    level  running  smallest  largest  exception entries
        0        3         3        4                  6
        1        2         2        3                  0
        2        1         1        1                  0

3s: cable s t is undrained
3s: settled, after 0 messages
  exceptions:
    s: no default, only a b c
    u t: default, except b c
  table sizes:
    level  running  smallest  largest  exception entries
        0        3         3        4                  6
        1        2         2        3                  0
        2        1         1        1                  0

4s: cable b s is drained
4.001s: settled, after 3 messages
  drained:
    cable b s: still carries 4 pairs
      a c -> b
      b -> a c
  exceptions:
    s: no default, only a b c; last resort for b
    u t: default, except b c
  table sizes:
    level  running  smallest  largest  exception entries
        0        3         3        4                  6
        1        2         2        3                  0
        2        1         1        1                  0

Lost traffic
  2.012s to 2.015s (3ms): misrouted, 2 pairs
    a -> b c
