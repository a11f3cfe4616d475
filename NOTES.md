# Notes

## Open questions about the spec
- **How do upper switches compare their reach?** In a network of several planes, two top switches may
  have no child in common. So each pair of them has a management link, which carries news and no
  traffic. It works whenever both switches run, and a fault can't name it.
- **What if the wiring never let every top switch reach every rack?** Its exceptions would outlast
  any repair, so it's refused. To study such a network, wire it in full and fail the missing cables
  at 0s.
- **What does a switch advertise when it has no path to the top?** It withdraws its default route,
  and lists the few racks that it can still deliver to. That list is reported as an exception too.
- **Does a rack that nobody can reach get an exception?** No, since no path is better than another.
  Its traffic follows the default route, is dropped, and is reported as cut off.

## Rules that must always hold
1. Once news settles, no switch sends traffic to a parent that can't deliver it while another can.
2. Once news settles, no switch avoids a parent that can deliver. So traffic is lost only between
   racks that have no path up and then down.
3. A packet that has started downward never goes up again, even while news is on its way.
4. After full repair and settling, no exceptions remain.
5. A lower switch passes an exception on only when all its parents are affected.
6. News settles after the last fault, however the faults overlap.
7. Every period in which a pair of racks can lose traffic is reported, and no other.
