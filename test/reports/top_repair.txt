A repaired top switch hears nothing until its peers' news is due.

$ cat wiring
level 0 a b
level 1 t u
cable a t u
cable b t u delay=1ms
$ cat faults
1s fail u
2s repair u
$ tmp/main wiring faults --delay 5ms --trace
2 racks, 4 switches in 2 levels, 4 cables

At the start
  exceptions: none
  table sizes:
    level  running  smallest  largest  exception entries
        0        2         2        2                  0
        1        2         2        2                  0

1s: switch u fails
1.01s: settled, after 0 messages
  exceptions: none
  table sizes:
    level  running  smallest  largest  exception entries
        0        2         2        2                  0
        1        1         2        2                  0

2s: switch u is repaired
2.015s: u advertises default
2.02s: settled, after 9 messages
  exceptions: none
  table sizes:
    level  running  smallest  largest  exception entries
        0        2         2        2                  0
        1        2         2        2                  0

Lost traffic
  1s to 1.01s (10ms): misrouted, 2 pairs
    a b -> a b
