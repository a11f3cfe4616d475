Exceptions pass down four levels, with no time to detect a fault.

$ cat wiring
level 0 a b
level 1 m n
level 2 p q r s
level 3 t u
cable m a p q
cable n b r s
cable t p r
cable u q s
$ cat faults
1s fail m p
2s fail n s
3s repair m p
3s repair n s
$ tmp/main wiring faults --detect 0s --trace
2 racks, 10 switches in 4 levels, 10 cables

At the start
  exceptions: none
  table sizes:
    level  running  smallest  largest  exception entries
        0        2         2        2                  0
        1        2         2        2                  0
        2        4         2        2                  0
        3        2         2        2                  0

1s: cable m p fails
1.001s: t advertises default, except a
1.002s: p advertises default, except a
1.002s: r advertises default, except a
1.003s: settled, after 5 messages
  exceptions:
    p r t: default, except a
  table sizes:
    level  running  smallest  largest  exception entries
        0        2         2        2                  0
        1        2         2        3                  1
        2        4         1        2                  0
        3        2         1        2                  0

2s: cable n s fails
2s: n advertises default, except a
2.001s: u advertises default, except b
2.002s: q advertises default, except b
2.002s: s advertises default, except b
2.003s: m advertises default, except b
2.004s: settled, after 7 messages
  exceptions:
    m q s u: default, except b
    n p r t: default, except a
  table sizes:
    level  running  smallest  largest  exception entries
        0        2         2        2                  0
        1        2         2        2                  0
        2        4         1        2                  0
        3        2         1        1                  0

3s: cable m p is repaired
3s: cable n s is repaired
3.001s: m advertises default
3.001s: n advertises default
3.001s: p advertises default
3.001s: s advertises default
3.002s: t advertises default
3.002s: u advertises default
3.003s: q advertises default
3.003s: r advertises default
3.004s: settled, after 18 messages
  exceptions: none
  table sizes:
    level  running  smallest  largest  exception entries
        0        2         2        2                  0
        1        2         2        2                  0
        2        4         2        2                  0
        3        2         2        2                  0

Lost traffic
  1s to 1.003s (3ms): misrouted, 1 pair
    b -> a
  2s to 3s (1s): cut off, 2 pairs
    a b -> a b
  3s to 3.001s (1ms): misrouted, 2 pairs
    a b -> a b
