# defroute

Simulates a layered data center network whose switches keep a default route, and advertise
exceptions to it only when faults call for them. You give it the wiring and the faults. It prints the
exceptions and table sizes each time that news settles, and then every period of lost traffic.
Before planned work, you can drain a switch or a cable, and it says whether that's safe to pull.

## Running it
Build it with `stet build`, and then:

    tmp/main examples/pods.wiring examples/cut.faults
    tmp/main examples/pods.wiring examples/stranded.faults --trace --tables

The first prints, among other things:

    100ms: cable a1 sa1 fails
    113ms: settled, after 15 messages
      exceptions:
        sa1 sb1 t1 t2: default, except a1
      table sizes:
        level  running  smallest  largest  exception entries
            0        4         2        3                  3
            1        4         2        3                  0
            2        4         3        4                  0

    Lost traffic
      100ms to 110ms (10ms): misrouted, 3 pairs
        a1 -> a2 b1 b2
      100ms to 113ms (13ms): misrouted, 3 pairs
        a2 b1 b2 -> a1

A table shows the choices in use for each rack at or below its switch, and for the default route.
Any other rack has an *exception entry* just when the switch has choices for it, and those in use
aren't the default route's. So no entry is spent on dropping traffic. `smallest` and `largest` are
of the level's tables, and `exception entries` is their total.

Traffic is *misrouted* if there's a path but some or all packets are sent where they're lost, and
*cut off* if no working path goes up and then down. A line such as `a b -> a b c` means from each
rack on the left to each other rack on the right.

| Option | |
|-|-|
| `--delay TIME` | How long news takes between neighbors. It's 1ms by default. |
| `--detect TIME` | How long it takes to notice a fault or a repair. It's 10ms by default. |
| `--tables` | Prints every routing table whenever news settles. |
| `--trace` | Prints each change to what a switch advertises. |

It exits with 0 even if traffic was lost, with 1 for a mistake in a file, with 2 for a wrong option
or a file that can't be read, and with 3 if it can't write its output.

A **wiring** file lists the switches of each level, where level 0 has one for each rack, and the
cables between neighboring levels. Every top switch has to have a path down to every rack. To study a
network in which one doesn't, wire it in full and fail the missing cables at 0s, which starts the
report with a brief loss.

    level 0 a b
    level 1 t u
    cable t a b            # a cable from t to each of a and b
    cable u a b delay=5ms  # news takes longer on these

A **faults** file breaks, mends, drains and undrains cables and switches, in any order. In both
files, `#` starts a comment, even inside a word.

    100ms fail a t   # the cable between a and t
    1.5s fail u      # the switch u
    2m repair a t
    3m drain t
    4m undrain t

Times in the files and the options are rounded down to the microsecond. A delay is at least 1us.

### Time and memory
A fat tree of 2,880 switches and 55,296 cables takes about 0.1 s for each fault, and 100 MB, with
0.2 MB more for each fault. Drained parts that are idle add little. Each that still carries traffic
adds a millisecond or so whenever news settles. Uneven delays cost much more, since the switches
then pass on news of each rack separately. These figures vary with the pattern of the delays:

| Work | Cables' delays | Time | Memory |
|-|-|-|-|
| Restarting every switch, or draining a plane | equal | under 1 s | 100 MB |
| Draining a cable of each rack, and replacing them a pod at a time | equal | 10 s | 100 MB |
| Draining every cable | equal | 40 s | 100 MB |
| Restarting a rack | 1ms to 2ms | 1 s | 100 MB |
| Restarting a pod's middle switches | 1ms to 11ms | 5 to 25 s | 120 MB |
| Draining and undraining every middle switch | 1ms to 11ms | 40 s | 200 MB |
| Restarting every switch | 1ms to 2ms | up to 90 s | up to 1.5 GB |
| Restarting every switch | 1ms to 11ms | 5 to 12 minutes | 2 to 3.5 GB |

## Planned work
Pulling the switch sa1 with no warning misroutes 10 pairs for a while. To lose nothing, drain it,
check that it's reported idle with no warning, pull it, put it back and undrain it, and let news
settle after each step. That's examples/planned.faults:

    1s drain   sa1
    2s fail    sa1
    3s repair  sa1
    4s undrain sa1

`tmp/main examples/pods.wiring examples/planned.faults` prints this, between its table sizes:

    1s: switch sa1 is drained
    1.003s: settled, after 10 messages
      drained:
        switch sa1: idle
      exceptions:
        sa1: default; last resort
        sb1 t1 t2: default; last resort for a1 a2

    2s: switch sa1 fails
    2.012s: settled, after 10 messages
      drained:
        switch sa1: idle
      exceptions:
        sb1 t1 t2: default, except a1 a2

    3s: switch sa1 is repaired
    3.014s: settled, after 24 messages
      drained:
        switch sa1: idle
      exceptions:
        sa1: default; last resort
        sb1 t1 t2: default; last resort for a1 a2

    4s: switch sa1 is undrained
    4.003s: settled, after 10 messages
      exceptions: none

    Lost traffic: none

A drain is a setting. It takes effect at once, at the switch or at both ends of the cable. It may be
set or lifted on a broken part, and outlasts failure and repair. Draining a rack switch or a drained
part, or undraining a part that isn't drained, is a mistake in the file.

A drained part still works, and traffic that has no way round all the drained parts may still cross
it. So whenever news settles, they're listed in the order of their latest drains. If a1's other
cable breaks while its cable to sa1 is drained, the report says:

      drained:
        cable a1 sa1: still carries 6 pairs
          a1 -> a2 b1 b2
          a2 b1 b2 -> a1

A part carries a pair that has a working path, and some of whose packets may cross the part. One
that carries none is *idle*, as a broken one always is. **Any or all of the idle parts are safe to
pull, unless the list ends with a warning:**

      drained:
        cable s t: idle
        warning: without the idle parts, no path to the top from b c

It names each running rack that would have no working path up to the top level if all the idle parts
were pulled together, even one that has none already. It's left out if no part is idle. A repair
that's made once news has settled loses nothing, so long as every running rack has such a path.

A switch that advertises last resorts is listed among the exceptions, with one of these endings:

| Ending | The last resorts |
|-|-|
| `; last resort` | Its default route, and every rack that it offers. |
| `; last resort except for a1 a2` | The same, apart from those racks. |
| `; last resort for b1 b2` | Only those racks. |

## The rules that the switches follow
They're in src/switch.stet, src/shunning.stet and src/forwarding.stet, and the last is in
src/network.stet.
1. Each switch tells its parents which racks it reaches by going down.
2. The top switches compare their reach. Each offers its children a default route, except for the
   racks that it doesn't reach and another does.
3. A lower switch passes an exception on if all its parents have it, and it doesn't reach the rack.
4. A switch with no way to the top offers no default, and lists the racks that it can deliver to. Its
   children tell the top level of those, so that default routes that miss them get exceptions too.
5. A packet goes down if the switch reaches its rack. Otherwise it goes to any parent that offers
   the rack, unless it came from above, and then it's dropped. Those are the switch's *choices*.
6. A switch *shuns* a choice that's over a drained cable, or that has called that route a *last
   resort*. It uses the choices that it doesn't shun, or all of them if it shuns them all.
7. It calls a route a last resort if it's drained, or if it has choices and shuns them all. It tells
   its parents and its children in the usual messages, but top switches don't tell each other.
8. A packet on its way up that a switch has no choices for goes to the parents in use for the default
   route, or is dropped if there are none. That doesn't mean that the switch offers its rack.
9. A repaired top switch waits until its peers' news is due, which is the detection time plus
   `--delay` after its latest repair, even if no peer is running. News that would reach it sooner
   arrives then, in order. Its own sending, its drains and its noticing of links don't wait.

## What's proved, checked and tested
The proofs are about the calls that return, so they don't rule out a panic or an endless run.
They take each switch's news and drains as given. That those reach the right switches, and that a
drain outlasts a failure, are only tested.

**Proved of each switch, whatever it has heard:**
- It never sends up a packet that came from above. If it doesn't reach that packet's rack, it drops
  the packet, whatever its table says.
- Below the top, it passes an exception on just when no parent offers the rack and it doesn't reach
  the rack itself.
- Its table has an exception entry for a rack that it doesn't reach just when it has choices for
  that rack, and those that it uses aren't those that it uses for its default route.
- It never drops a packet from below whose rack has an entry, though a later switch may. Any other
  packet from below follows the default route, if there is one.
- It uses its choices and its default route, and calls routes last resorts, just as rules 6 to 8
  say. Its drains have no say in which racks it reaches or offers.
- It keeps the latest news from each neighbor and the latest setting of each drain, forgets a lost
  neighbor, and reports a change to what it says just when there is one.

**Proved of an accepted wiring, at every instant of a run:**
- Its cables join neighboring levels, every way up leads to the top, and every top switch has a path
  down to every rack. The check of those paths refuses no wiring that has them. That the switches
  and cables are the ones that the file names is only tested.
- A part is broken just when it has failed since it was last repaired, and a cable works just when
  it and both its switches are unbroken. Applying each fault at its time is only tested.
- A pair of racks is found cut off just when it has no working path, and misrouted just when it has
  one and some packet that follows the switches' rules is lost. Turning those findings into the
  printed periods is only tested.
- A rack is found for the warning just when it's running, and has no working path up to the top
  level that avoids the given parts (src/stranded.stet). That those are the idle parts, and when and
  how the line is printed, are only tested.
- Shunning loses no packet that would be sure to arrive if the switches used all their choices. That
  a run has the same choices at each moment with its drains as without is only tested.
- Taking the default route for want of a choice (rule 8) loses no packet that would be sure to
  arrive without that rule.

**Proved of any network whose news has settled** (src/guarantees.stet):
- No switch sends traffic to a parent that can't deliver it while another can.
- A switch that has to send a packet up uses every parent that can deliver it, except those that it
  shuns, and it shuns none if nothing is drained. One that has a path down to the rack uses only
  children that lead there.
- Every packet arrives, unless there's no working path up and then down to its rack.
- Every packet that follows a rack's entry arrives, if some top switch reaches that rack. For other
  racks, that's only tested.
- No packet that has a working path takes the default route for want of a choice.
- After full repair of any accepted wiring, no traffic is lost. If no switch still has a drain set,
  no exceptions or last resorts remain.
- In an accepted wiring, a pair crosses no drained part if the switches' choices, shunned or not,
  give it a path that avoids them all. A switch that reaches a rack has only downward choices for it,
  so it uses a drained way down even if there's a clear way round through its parents.
- A part is found to carry a pair just when the pair has a working path and some packet that follows
  the switches' rules may cross the part (src/drained.stet). Which parts are listed, and turning
  those pairs into the printed lines, are only tested.

**Checked at run time:** each time that the report says "settled", every switch holds the latest
news from just the switches that it has working cables to, and every top switch that reaches a rack
holds the latest from each other that does. That's what those proofs assume.

**Only tested:** that news does settle, when it arrives (including rule 9), the periods of lost
traffic, that idle parts are safe to pull and repairs lose nothing, reading the files and options,
and the report's counts and wording. The command is run on random networks of two to five levels and
up to 135 racks, with overlapping faults and drains. All that it prints is compared with a plain
simulation that has its own clock and tables (src/reference.tests and src/expected.tests). On small
random networks, src/drained.tests compares each run's losses with and without its drains, and fails
the idle parts singly and together, and src/network.tests repairs the broken ones likewise. Mistakes
in the files, and the exit codes, have example tests. On the large fat tree, test/speed.sh times
each kind of fault and draining a plane, and test/large.sh times planned work on scattered cables.
Two scripts are run by hand: slow/speed.sh times the largest outages, and slow/memory.sh measures
the memory of a restart.
