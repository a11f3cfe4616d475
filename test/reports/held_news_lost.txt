News that waits for a repaired top switch is lost if its cable breaks.

$ cat wiring
level 0 a b
level 1 t u
cable t a b
cable u a b delay=5us
$ cat faults
1s fail u
2s repair u
2.0105s fail b u
3s repair b u
$ tmp/main wiring faults --trace
2 racks, 4 switches in 2 levels, 4 cables

At the start
  exceptions: none
  table sizes:
    level  running  smallest  largest  exception entries
        0        2         2        2                  0
        1        2         2        2                  0

1s: switch u fails
1.01s: settled, after 0 messages
  exceptions: none
  table sizes:
    level  running  smallest  largest  exception entries
        0        2         2        2                  0
        1        1         2        2                  0

2s: switch u is repaired
2.0105s: cable b u fails
2.011s: u advertises default, except b
2.0205s: settled, after 8 messages
  exceptions:
    u: default, except b
  table sizes:
    level  running  smallest  largest  exception entries
        0        2         2        3                  1
        1        2         1        2                  0

3s: cable b u is repaired
3.010005s: u advertises default
3.011005s: settled, after 5 messages
  exceptions: none
  table sizes:
    level  running  smallest  largest  exception entries
        0        2         2        2                  0
        1        2         2        2                  0

Lost traffic
  1s to 1.01s (10ms): misrouted, 2 pairs
    a b -> a b
