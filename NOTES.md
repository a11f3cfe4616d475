# Notes

## Open questions about the spec
None.

## Rules that must always hold
1. Once news settles, no switch sends traffic to a parent that can't deliver it while another can.
2. Once news settles, no switch avoids a parent that can deliver, except by shunning it. So traffic
   is lost only between racks that have no path up and then down.
3. A packet that has started downward never goes up again, even while news is on its way.
4. After full repair, which includes undraining, and settling, no exceptions remain.
5. A lower switch passes an exception on only when all its parents are affected.
6. News settles after the last fault, however the faults overlap.
7. Every period in which a pair of racks can lose traffic is reported, and no other.
8. Draining and undraining never make a pair lose traffic at a moment when it wouldn't have without
   them, even while news is on its way.
9. Once news settles, a pair crosses no drained part if its switches' choices, shunned or not, give
   it a path that avoids them all.
10. Failing a part that was just reported idle loses no traffic, so long as every running rack keeps
    a path to the top level. When there's no warning, failing any or all of those parts loses none.
11. No table has an entry that only drops traffic.
12. Sending a packet along the default route, for want of a choice, never makes a pair lose traffic
    at a moment when it wouldn't have if such packets were dropped.
13. A repair made once news has settled loses no traffic that was getting through, so long as every
    running rack had a path to the top level.

## Other rules that a user would notice
### The files
- A line of either file ends with LF, CR LF or CR, and so does its comment.
- A name has only ASCII letters, digits and `- _ . / :`.
- A second cable between two switches is refused, so a bundle is one cable, and can't fail in part.
- Faults at the same time happen in the file's order. Failing what has already failed, or repairing
  what isn't broken, is refused as a likely mistake.
- So that the clock can't overflow, a fault's time is at most 100 years, and a delay or the
  detection time is at most 24h.

### The network
- A run starts with everything working and settled, and ends when news settles after the last fault.
- Packets take no time to cross the network. Only news and noticing a change take time.
- Each pair of top switches has a management link, which carries news and no traffic, and always
  takes `--delay`. It works whenever both switches run, and a fault can't name it.
- Both ends of a link notice every change to it, however brief, after the detection time. Once they
  notice a repair, both send their news again.
- A link that breaks loses the news that's on it, even news that's due at that very time or is
  waiting for a repaired top switch. News holds up settling until it arrives or is lost, and counts
  as a message either way. None is sent on a broken link.
- A switch that fails forgets what it has heard. Repairing it doesn't repair its broken cables.
- A switch takes in all of an instant's drains and news together, so a drain that's lifted at the
  time that it's set sends no message.
- A top switch that reaches no rack advertises no routes.
- A rack that no top switch knows of gets no exception, and its traffic is reported as cut off.
  While a top switch reaches it, it does get one, even if no other rack has a path to that switch.

### The report
- The list of racks from a switch that has no path to the top is reported as an exception.
- A switch with no default route words its last resorts as `last resort for` the racks, even if all
  its routes are. One with no routes has no last resorts, even if it's drained.
- A table lists its default route whenever a parent offers one, even if it reaches no rack.
- A failed switch is left out of the exceptions, the table sizes and the trace. If it's a rack
  switch, traffic to and from its rack is cut off.
- A pair whose loss changes from misrouted to cut off, or back, starts a new period.
