News that's lost in a brief flap is sent again.

$ cat faults
11500us repair b t
0s fail a t
11ms fail t b
$ tmp/main examples/small.wiring faults --delay 2ms --trace
2 racks, 4 switches in 2 levels, 4 cables

At the start
  exceptions: none
  table sizes:
    level  running  smallest  largest  exception entries
        0        2         2        2                  0
        1        2         2        2                  0

0s: cable a t fails
10ms: t advertises default, except a
11ms: cable b t fails
11.5ms: cable b t is repaired
21ms: t advertises no routes
23.5ms: t advertises default, except a
25.5ms: settled, after 7 messages
  exceptions:
    t: default, except a
  table sizes:
    level  running  smallest  largest  exception entries
        0        2         2        3                  1
        1        2         1        2                  0

Lost traffic
  0s to 10ms (10ms): misrouted, 1 pair
    a -> b
  0s to 21ms (21ms): misrouted, 1 pair
    b -> a
