# Reviews

## 2027-01-08, of commit 6011a5d
One bug, which is of speed. I found no wrong answer and no panic.

### What I tried
- 10,000 random runs against a simulation that I wrote for this review, on two to five levels and up
  to 70 racks, with uneven delays, flaps, ties, `--detect 0s` and overlapping drains. The periods of
  loss, settling times, message counts, tables and drained parts all agreed, and no run lost more
  with its drains than without.
- 27,000 runs that pull parts and put them back, mostly under a drain, alone and among other faults
  and drains. A part that was idle lost traffic only as in gap 1 below.
- Odd times and options, the limits of both, odd bytes and comments, empty, swapped and unreadable
  files, and a full disk.
- The 2,880-switch fat tree with 20,000 cables cut at once, a blackout, a staggered restart, and
  rolling work on 100 switches. Also a fat tree of 11,520 switches, and 20,000 racks under 4 tops.

### Bug 1: planned work on scattered cables takes minutes, though they're all idle
**Input.** The wiring is the fat tree that test/large.sh makes. One cable of each rack is drained,
and then those are replaced a pod at a time:

    awk 'BEGIN { for (p = 0; p < 48; p++) for (i = 0; i < 24; i++) {
      cable = "r" p "." i " s" p "." i
      print "1s drain", cable
      print 2 * p + 2 "s fail", cable
      print 2 * p + 3 "s repair", cable
    } }' > faults

**The right answer** is a run of 10 to 15 s. News settles 97 times, and README.md gives about 0.1 s
for a fault. It adds time only for a drained part "that still carries traffic", and here none does.

**The program** takes 133 s. Its report is right: all 1,152 cables are idle each time, and nothing
is lost. Each of these was timed alone, on one machine:

| Faults | Time |
|-|-|
| As above | 133 s |
| The same, without the drains | 15 s |
| As many drains and faults, on each rack's cable to its pod's first middle switch | 8 s |

### Gaps for the owner to decide
The program does what README.md or NOTES.md says in each of these, so I don't count them as bugs.

1. **A part can be reported idle and be unsafe to pull, and the report gives no warning.** Wire
   `level 0 a b c`, `level 1 s u`, `level 2 t`, `cable s a b c t` and `cable u a t`. After
   `1s drain s t` it prints `cable s t: idle`, yet `2s fail s t` misroutes `a -> b c` for 3ms. Staff
   have to work out for themselves that b and c would have no path to the top. Should it say so?
2. **A drained part can keep traffic that has a way round it.** Wire `level 0 a b`, `level 1 s u`,
   `level 2 t`, `cable s a b t` and `cable u b t`. After `1s drain s b`, the cable still carries
   `a -> b`, though a-s-t-u-b works, and is used once the cable fails. The report is true, but the
   cable can't be pulled without loss.
3. **Repairing a top switch can lose traffic that was getting through.** Wire `level 0 a b`,
   `level 1 t u`, `cable a t u` and `cable b t u delay=1ms`. With `--delay 5ms`, `1s fail u` and
   `2s repair u`, `b -> a` is misrouted from 2.012s to 2.015s. The loss is reported.
4. **Draining all 55,296 cables took 65 s here,** where README.md says half a minute.

## 2027-01-08, of commit 91d3df0
A second look, where the review above didn't go. I found no new bug. The code hasn't changed, so its
bug 1 is still open.

### What I tried
- 12,000 random runs on two to seven levels. `--trace` replays to the exceptions at each settling,
  it and `--tables` only add lines, and each period's length and count match its lines. Shuffling
  the wiring or shifting the clock changes no loss or message count, nor does reordering 200 racks.
- The same runs on the program from before the last ticket (aa81a16). The offers, messages and
  drained parts are the same, and no pair loses traffic that didn't. Eight large runs are as fast,
  to within this machine's noise, which is about a third.
- 46,000 runs of README.md's planned work, on one or several idle parts, with other parts broken and
  drained. Pulling and undraining lost nothing. Putting a part back did in 95, all of which had
  cables faster than `--delay` (gap 1).
- Files reached through links, pipes and a slow FIFO, given twice over, joined together, or in
  UTF-16 or Latin-1. Each is read rightly or refused.
- Time and memory of 23 kinds of outage and drain under seven patterns of delays on a 720-switch fat
  tree, and most of them on the 2,880-switch one. Also two-level networks of up to 4,096 racks,
  networks of 10 and 5,001 levels, and 200,000 faults in a row.

### Gaps for the owner to decide
README.md or NOTES.md names the ground of each, so I don't count them as bugs.

1. **README.md's steps "to lose nothing" can lose traffic when a top switch is put back,** though
   it's drained and reported idle throughout. Wire `level 0 a b`, `level 1 t u`, `cable t a b` and
   `cable u a b delay=5us`, and use the default options and these faults:

       1s fail b u
       2s drain t
       2s drain u
       3s fail u
       4s repair u
       5s undrain u

   `a -> b` is misrouted from 4.01001s to 4.011005s, which is reported. Without `2s drain t`, the
   repair loses nothing. This is gap 3 above, but staff are told that a drain makes the work safe.
   Should the repair be safe, or the advice carry a warning?
2. **With uneven delays, restarting the large fat tree takes 8 GB, or more than 16 GB.** README.md
   warns that uneven delays cost more, but the most that it mentions is several hundred MB, for a
   pod. `wiring` and `uneven` are the files that test/large.sh makes, and the faults are:

       awk '$1 == "level" { print "1s fail", $3; print "2s repair", $3 }' wiring > restart

   | Cables' delays | Faults | Time | Memory |
   |-|-|-|-|
   | `wiring`: all 1ms | `restart` | 0.4 s | 81 MB |
   | `uneven`: 1ms to 2ms | `restart` | 67 s | 8.3 GB |
   | 1ms to 11ms (`% 10000` in `uneven`'s recipe), with `--delay 20ms` | `restart` | I stopped it at 89 s | over 16 GB |
   | 1us to 1ms (`1 +` in that recipe) | Just the lines for `s0.*`, one pod | 10 s | 1.1 GB |

   Should such a run fit on an ordinary machine, or should README.md say that it doesn't?
3. **Uneven delays slow other work too, beyond README.md's 2 s for each million messages.** Draining
   and undraining every middle switch of the fat tree takes 1 s with equal delays. With random ones
   of 1ms to 11ms it took 48 s for 4 million messages. Planned work on one of 4 top switches over
   4,096 racks goes from 0.1 s to 75 s, for 14 million. Other runs shared the machine in both.
4. **A delay under a microsecond, as a short fiber has, is refused with a misleading reason.**
   `delay=500ns` gets "a delay must be more than 0s", and `--delay 500ns` "has to be a length of
   time". Only NOTES.md says that times are rounded down to the microsecond.
