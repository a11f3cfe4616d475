# Reviews

## 2027-01-08, of commit 6011a5d
One bug, which is of speed. I found no wrong answer and no panic.

### What I tried
- 10,000 random runs against a simulation that I wrote for this review, on two to five levels and up
  to 70 racks, with uneven delays, flaps, ties, `--detect 0s` and overlapping drains. The periods of
  loss, settling times, message counts, tables and drained parts all agreed, and no run lost more
  with its drains than without.
- 27,000 runs that pull parts and put them back, mostly under a drain, alone and among other faults
  and drains. A part that was idle lost traffic only as in gap 1 below.
- Odd times and options, the limits of both, odd bytes and comments, empty, swapped and unreadable
  files, and a full disk.
- The 2,880-switch fat tree with 20,000 cables cut at once, a blackout, a staggered restart, and
  rolling work on 100 switches. Also a fat tree of 11,520 switches, and 20,000 racks under 4 tops.

### Bug 1: planned work on scattered cables takes minutes, though they're all idle
**Input.** The wiring is the fat tree that test/large.sh makes. One cable of each rack is drained,
and then those are replaced a pod at a time:

    awk 'BEGIN { for (p = 0; p < 48; p++) for (i = 0; i < 24; i++) {
      cable = "r" p "." i " s" p "." i
      print "1s drain", cable
      print 2 * p + 2 "s fail", cable
      print 2 * p + 3 "s repair", cable
    } }' > faults

**The right answer** is a run of 10 to 15 s. News settles 97 times, and README.md gives about 0.1 s
for a fault. It adds time only for a drained part "that still carries traffic", and here none does.

**The program** takes 133 s. Its report is right: all 1,152 cables are idle each time, and nothing
is lost. Each of these was timed alone, on one machine:

| Faults | Time |
|-|-|
| As above | 133 s |
| The same, without the drains | 15 s |
| As many drains and faults, on each rack's cable to its pod's first middle switch | 8 s |

### Gaps for the owner to decide
The program does what README.md or NOTES.md says in each of these, so I don't count them as bugs.

1. **A part can be reported idle and be unsafe to pull, and the report gives no warning.** Wire
   `level 0 a b c`, `level 1 s u`, `level 2 t`, `cable s a b c t` and `cable u a t`. After
   `1s drain s t` it prints `cable s t: idle`, yet `2s fail s t` misroutes `a -> b c` for 3ms. Staff
   have to work out for themselves that b and c would have no path to the top. Should it say so?
2. **A drained part can keep traffic that has a way round it.** Wire `level 0 a b`, `level 1 s u`,
   `level 2 t`, `cable s a b t` and `cable u b t`. After `1s drain s b`, the cable still carries
   `a -> b`, though a-s-t-u-b works, and is used once the cable fails. The report is true, but the
   cable can't be pulled without loss.
3. **Repairing a top switch can lose traffic that was getting through.** Wire `level 0 a b`,
   `level 1 t u`, `cable a t u` and `cable b t u delay=1ms`. With `--delay 5ms`, `1s fail u` and
   `2s repair u`, `b -> a` is misrouted from 2.012s to 2.015s. The loss is reported.
4. **Draining all 55,296 cables took 65 s here,** where README.md says half a minute.
