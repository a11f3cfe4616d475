# defroute

defroute shows operations staff what faults would do to a layered data center network. You give it
the wiring and a list of faults, and it simulates how the switches route around them. It reports
what the switches advertise, how large their routing tables grow, and when traffic is lost. Before
planned work, it also says whether a switch or a cable is safe to pull.

The switches stand in levels, and level 0 has one for each rack. A switch's *parents* are its
neighbors on the level above, and its *children* are those below. Traffic between racks goes up and
then down. Tables stay small because a switch sends whatever isn't for a rack below it to any of its
parents, which is called the *default route*.

A fault can leave a parent unable to deliver to some rack. That parent then advertises an
*exception*, which tells its children, "Send me anything except traffic for this rack." What the
switches tell each other is called *news*. It has *settled* once every fault has been noticed and no
more news is on its way.

## A first run
Build the program with `stet build`, which writes tmp/main. Then give it a wiring and its faults:

```
$ cat examples/small.wiring
# Two racks, a and b, under two top switches, t and u.
level 0 a b
level 1 t u
cable t a b
cable u a b
$ cat examples/small.faults
# The cable between a and t breaks, and is mended a second later.
1s fail   a t
2s repair a t
$ tmp/main examples/small.wiring examples/small.faults
2 racks, 4 switches in 2 levels, 4 cables

At the start
  exceptions: none
  table sizes:
    level  running  smallest  largest  exception entries
        0        2         2        2                  0
        1        2         2        2                  0

1s: cable a t fails
1.011s: settled, after 2 messages
  exceptions:
    t: default, except a
  table sizes:
    level  running  smallest  largest  exception entries
        0        2         2        3                  1
        1        2         1        2                  0

2s: cable a t is repaired
2.012s: settled, after 5 messages
  exceptions: none
  table sizes:
    level  running  smallest  largest  exception entries
        0        2         2        2                  0
        1        2         2        2                  0

Lost traffic
  1s to 1.01s (10ms): misrouted, 1 pair
    a -> b
  1s to 1.011s (11ms): misrouted, 1 pair
    b -> a
```

The cable breaks at 1s, and both its ends notice 10ms later. From then on, a sends its traffic to u
alone. The switch t advertises an exception for a, which reaches b after another 1ms, and b adds an
entry to its table so that traffic for a goes to u. Until those moments, each rack loses traffic to
the other. The repair removes the exception, and loses nothing.

## The files and options
The command is `tmp/main WIRING [FAULTS]`, with any of the options below.

A **wiring** file lists the switches of each level, and the cables between neighboring levels.

    level 0 a b
    level 1 t u
    cable t a b            # a cable from t to each of a and b
    cable u a b delay=5ms  # news takes longer on these

Every top switch has to have a path down to every rack. To study a network in which one doesn't,
wire it in full and fail the missing cables at 0s, which starts the report with a brief loss.

A **faults** file says when each *part*, which is a cable or a switch, fails or is repaired. It can
also drain and undrain parts, as "Planned work" explains. Its lines may come in any order.

    100ms fail a t   # the cable between a and t
    1.5s fail u      # the switch u
    2m repair a t
    3m drain t
    4m undrain t

In both files, `#` starts a comment, even inside a word. Times in the files and the options are
rounded down to the microsecond, and a delay is at least 1us.

| Option | What it does |
|-|-|
| `--delay TIME` | Sets how long news takes between neighbors. It's 1ms by default. |
| `--detect TIME` | Sets how long it takes to notice a fault or a repair. It's 10ms by default. |
| `--tables` | Prints every routing table whenever news settles. |
| `--trace` | Prints each change to what a switch advertises. |

The program exits with 0 even if traffic was lost, with 1 for a mistake in a file, with 2 for a
wrong option or a file that can't be read, and with 3 if it can't write its output.

## Reading the report
The report gives the exceptions and table sizes each time that news settles, and ends with every
period of lost traffic.

**Exceptions.** A switch *offers* its children the racks that it says it can deliver to. With
`default, except a`, it offers a default route and every rack but a. A switch with no way to the top
level says `no default, only a b` instead, or `no routes` if it has nothing to offer.

**Tables.** A switch's *choices* for a rack are the neighbors that it could send that rack's packets
to. They're the children that lead down to the rack, or if there are none, the parents that offer
it. It spreads traffic over all its choices, unless a drain steers it away from some.

A table shows the choices in use for each rack at or below its switch, and for the default route.
Any other rack has an *exception entry* just when the switch has choices for it, and those in use
aren't the default route's. So no entry is spent on dropping traffic. `smallest` and `largest` count
the entries in the level's smallest and largest tables, and `exception entries` is its total.

**Lost traffic.** A *pair* is the traffic from one rack to another. It's *misrouted* if there's a
path but some or all packets are sent where they're lost, and *cut off* if no working path goes up
and then down. A line such as `a b -> a b c` means from each rack on the left to each other rack on
the right. A long list of most of the racks is shortened, as in `every rack but c`.

## Planned work
To *drain* a part is to tell the switches to keep traffic off it where they can. To replace a part
and lose nothing, drain it, check that it's reported idle with no warning, pull it, put it back and
undrain it. Let news settle after each step.

You can try that on examples/pods.wiring, which has three levels, in two pods and two planes. A
*pod* is a group of racks and the middle switches that they share. A *plane* is a group of top
switches and the middle switches under them, one from each pod. Simply pulling the middle switch sa1
misroutes 10 pairs for a while, so examples/planned.faults drains it first:

    1s drain   sa1
    2s fail    sa1
    3s repair  sa1
    4s undrain sa1

Run `tmp/main examples/pods.wiring examples/planned.faults`. After the first step it reports
`switch sa1: idle` with no warning, and it ends with `Lost traffic: none`. The whole report is in
test/reports/planned_work.txt, beside other worked examples.

A drain is a setting. It takes effect at once, at the switch or at both ends of the cable. It may be
set or lifted on a broken part, and outlasts failure and repair. Draining a rack switch or a drained
part, or undraining a part that isn't drained, is a mistake in the file.

A drained part still works, and traffic that has no way round all the drained parts may still cross
it. So whenever news settles, they're listed in the order of their latest drains. If a1's other
cable breaks while its cable to sa1 is drained, the report says:

      drained:
        cable a1 sa1: still carries 6 pairs
          a1 -> a2 b1 b2
          a2 b1 b2 -> a1

A part carries a pair that has a working path, and some of whose packets may cross the part. One
that carries none is *idle*, as a broken one always is. **Any or all of the idle parts are safe to
pull, unless the list ends with a warning:**

      drained:
        cable s t: idle
        warning: without the idle parts, no path to the top from b c

It names each running rack that would have no working path up to the top level if all the idle parts
were pulled together, even one that has none already. It's left out if no part is idle. A repair
that's made once news has settled loses nothing, so long as every running rack has such a path.

A drain works by having switches advertise the routes that depend on it as *last resorts*, which
their neighbors use only for want of anything better. Such a switch is listed among the exceptions,
with one of these endings:

| Ending | The last resorts |
|-|-|
| `; last resort` | Its default route, and every rack that it offers. |
| `; last resort except for a1 a2` | The same, apart from those racks. |
| `; last resort for b1 b2` | Only those racks. |

## Time and memory
These figures are for a *fat tree* of 2,880 switches and 55,296 cables, which is shaped like
examples/pods.wiring, but has 48 pods of 24 racks, and 24 planes. It takes about 0.1 s for each
fault, and 100 MB, with 0.2 MB more for each fault. Drained parts that are idle add little. Each
that still carries traffic adds a millisecond or so whenever news settles. Uneven delays cost much
more, since the switches then pass on news of each rack separately. The costs vary with the pattern
of the delays:

| Work | Cables' delays | Time | Memory |
|-|-|-|-|
| Restarting every switch, or draining a plane | equal | under 1 s | 100 MB |
| Draining a cable of each rack, and replacing them a pod at a time | equal | 10 s | 100 MB |
| Draining every cable | equal | 40 s | 100 MB |
| Restarting a rack | 1ms to 2ms | 1 s | 100 MB |
| Restarting a pod's middle switches | 1ms to 11ms | 5 to 25 s | 120 MB |
| Draining and undraining every middle switch | 1ms to 11ms | 40 s | 200 MB |
| Restarting every switch | 1ms to 2ms | up to 90 s | up to 1.5 GB |
| Restarting every switch | 1ms to 11ms | 5 to 12 minutes | 2 to 3.5 GB |

## The rules that the switches follow
Rules 1 to 8 are in src/switch.stet, src/shunning.stet and src/forwarding.stet. Rule 9 is in
src/transit.stet, which decides when news arrives and when it's lost.
1. Each switch tells its parents which racks it reaches by going down.
2. The top switches, which are each other's *peers*, compare their reach. Each offers its children
   a default route, except for the racks that it doesn't reach and another does.
3. A lower switch passes an exception on if all its parents have it, and it doesn't reach the rack.
4. A switch with no way to the top offers no default, and lists the racks that it can deliver to. Its
   children tell the top level of those, so that default routes that miss them get exceptions too.
5. A packet goes down if the switch reaches its rack. Otherwise it goes to any parent that offers
   the rack, unless it came from above, and then it's dropped.
6. A switch *shuns* a choice that's over a drained cable, or that has called that route a *last
   resort*. It uses the choices that it doesn't shun, or all of them if it shuns them all.
7. It calls a route a last resort if it's drained, or if it has choices and shuns them all. It tells
   its parents and its children in the usual messages, but top switches don't tell each other.
8. A packet on its way up that a switch has no choices for goes to the parents in use for the
   default route, or is dropped if there are none. The switch still doesn't offer that rack.
9. A repaired top switch waits until its peers' news is due, which is the detection time plus
   `--delay` after its latest repair, even if no peer is running. News that would reach it sooner
   arrives then, in order. Its own sending, its drains and its noticing of links don't wait.

## What's proved, checked and tested
SPEC.md makes three promises, and this is how they stand:
1. **Once news settles, no switch sends traffic to a parent that can't deliver it while another
   can.** This is proved of any network whose news has settled.
2. **A packet that has started downward never goes up again.** This is proved of every switch at
   every moment, even while news is on its way.
3. **After full repair and settling, no exceptions remain.** This is proved of any accepted wiring,
   once no switch has a drain set.

That news does settle is only tested. But each time that the report says "settled", the program
checks that it really has, and would stop if it hadn't.

The proofs are about the calls that return, so they don't rule out a panic or an endless run.
They take each switch's news and drains as given. That those reach the right switches, and that a
drain outlasts a failure, are only tested.

**Proved of each switch, whatever it has heard:**
- It never sends up a packet that came from above. If it doesn't reach that packet's rack, it drops
  the packet, whatever its table says.
- Below the top, it passes an exception on just when no parent offers the rack and it doesn't reach
  the rack itself.
- Its table has an exception entry for a rack that it doesn't reach just when it has choices for
  that rack, and those that it uses aren't those that it uses for its default route.
- It never drops a packet from below whose rack has an entry, though a later switch may. Any other
  packet from below follows the default route, if there is one.
- It uses its choices and its default route, and calls routes last resorts, just as rules 6 to 8
  say. Its drains have no say in which racks it reaches or offers.
- It keeps the latest news from each neighbor and the latest setting of each drain, forgets a lost
  neighbor, and reports a change to what it says just when there is one.

**Proved of an accepted wiring, at every instant of a run:**
- Its cables join neighboring levels, every way up leads to the top, and every top switch has a path
  down to every rack. The check of those paths refuses no wiring that has them. That the switches
  and cables are the ones that the file names is only tested.
- A part is broken just when it has failed since it was last repaired, and a cable works just when
  it and both its switches are unbroken. Applying each fault at its time is only tested.
- A pair of racks is found cut off just when it has no working path, and misrouted just when it has
  one and some packet that follows the switches' rules is lost. Turning those findings into the
  printed periods is only tested.
- There's a warning just when some parts are idle, and a running rack has no working path up to the
  top level that avoids them. It names just those racks (src/stranded.stet). Collecting the idle
  parts, and printing the line, are only tested.
- Shunning loses no packet that would be sure to arrive if the switches used all their choices. That
  a run has the same choices at each moment with its drains as without is only tested.
- Taking the default route for want of a choice (rule 8) loses no packet that would be sure to
  arrive without that rule.

**Proved of any network whose news has settled** (src/guarantees.stet):
- No switch sends traffic to a parent that can't deliver it while another can.
- A switch that has to send a packet up uses every parent that can deliver it, except those that it
  shuns, and it shuns none if nothing is drained. One that has a path down to the rack uses only
  children that lead there.
- Every packet arrives, unless there's no working path up and then down to its rack.
- Every packet that follows a rack's entry arrives, if some top switch reaches that rack. For other
  racks, that's only tested.
- No packet that has a working path takes the default route for want of a choice.
- After full repair of any accepted wiring, no traffic is lost. If no switch still has a drain set,
  no exceptions or last resorts remain.
- In an accepted wiring, a pair crosses no drained part if the switches' choices, shunned or not,
  give it a path that avoids them all. A switch that reaches a rack has only downward choices for it,
  so it uses a drained way down even if there's a clear way round through its parents.
- A part is found to carry a pair just when the pair has a working path and some packet that follows
  the switches' rules may cross the part (src/drained.stet). Which parts are listed, and turning
  those pairs into the printed lines, are only tested.

**Checked at run time:** each time that the report says "settled", every switch holds the latest
news from just the switches that it has working cables to, and every top switch that reaches a rack
holds the latest from each other that does. That's what those proofs assume.

**Only tested:** that news does settle, when it arrives (including rule 9), the periods of lost
traffic, that idle parts are safe to pull and repairs lose nothing, reading the files and options,
and the report's counts and wording.

The tests run the command on random networks of two to five levels and up to 135 racks, with
overlapping faults and drains. All that it prints is compared with a plain simulation that has its
own clock and tables (src/reference.tests and src/expected.tests). On small random networks,
src/drained.tests compares each run's losses with and without its drains, and fails the idle parts
singly and together, and src/network.tests repairs the broken ones likewise. Example tests cover
mistakes in the files, the exit codes, the first run above and the reports in test/reports.

On the large fat tree, test/large.sh checks some reports, test/speed.sh times each kind of fault and
draining a plane, and test/idle_speed.sh times planned work on scattered cables. To check all of
that, run `stet prove --thorough` and then `stet test --thorough --scripts`. Two more scripts are
run by hand: slow/speed.sh times the largest outages, and slow/memory.sh measures the memory of a
restart.
