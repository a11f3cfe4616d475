# Notes

## Open questions about the spec
- **How do upper switches compare their reach?** In a network of several planes, two top switches may
  have no child in common. So each pair of them has a management link, which carries news and no
  traffic. It works whenever both switches run, and a fault can't name it.
- **What if the wiring never let every top switch reach every rack?** Its exceptions would outlast
  any repair, so it's refused. To study such a network, wire it in full and fail the missing cables
  at 0s. The report then starts with a brief loss that the real network wouldn't have.
- **What does a switch advertise when it has no path to the top?** It withdraws its default route,
  and lists the few racks that it can still deliver to. That list is reported as an exception too.
- **Does a rack that nobody can reach get an exception?** No, since no path is better than another.
  Its traffic follows the default route, is dropped, and is reported as cut off. But while a top
  switch still reaches it, it does get one, even if no other rack has a path to that switch.
- **Should a repaired top switch wait before it offers a default route?** It offers one as soon as
  it hears of any rack. If that's before it hears from its peers and its other children, the repair
  itself loses some traffic, which is reported. Waiting would avoid that, but needs a timer.
- **Can two switches have several cables between them?** A second one is refused, since a fault
  names a cable by its ends. So a bundle is one cable, which can't fail in part.
- **Should a `#` inside a word be refused?** It starts a comment, so `level 0 r#1 r#2` declares one
  rack, named `r`, and only the report's first line may show that.

## Rules that must always hold
1. Once news settles, no switch sends traffic to a parent that can't deliver it while another can.
2. Once news settles, no switch avoids a parent that can deliver. So traffic is lost only between
   racks that have no path up and then down.
3. A packet that has started downward never goes up again, even while news is on its way.
4. After full repair and settling, no exceptions remain.
5. A lower switch passes an exception on only when all its parents are affected.
6. News settles after the last fault, however the faults overlap.
7. Every period in which a pair of racks can lose traffic is reported, and no other.

## Other rules that a user would notice
- A run starts with everything working and settled, and ends when news settles after the last fault.
- Packets take no time to cross the network. Only news and noticing a change take time.
- Both ends of a link notice every change to it, however brief, after the detection time. News on a
  link that breaks is lost, and both ends send theirs again once they notice the repair.
- News is lost even if it was due at the very time of the break. Lost news doesn't hold up settling.
- The count of messages includes those that were lost on the way. None is sent on a broken link.
- A cable's own delay doesn't apply to the management links, which always use `--delay`.
- A switch that fails forgets what it has heard. Repairing it doesn't repair its broken cables.
- A top switch that reaches no rack advertises no routes.
- A failed switch is left out of the exceptions, the table sizes and the trace. If it's a rack
  switch, traffic to and from its rack is cut off.
- A pair whose loss changes from misrouted to cut off, or back, starts a new period.
- Faults at the same time happen in the file's order. Failing what has already failed, or repairing
  what isn't broken, is refused as a likely mistake.
- A line of either file ends with LF, CR LF or CR, and so does its comment.
- A name has only ASCII letters, digits and `- _ . / :`.
- Times are rounded down to the microsecond. So that the clock can't overflow, a fault's time is at
  most 100 years, and a delay or the detection time is at most 24h.
