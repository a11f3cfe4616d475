// What switches tell each other. Each piece of news replaces the last one from that neighbor.
import bitset { BitSet }
import ./route_sets { RouteSet, same_racks }

// What a switch tells its parents, or at the top level, the other top switches.
pub data Report {
  // The racks that it reaches by going down.
  reach: BitSet,
  // Its reach, and any racks that it or a switch below it was offered by a parent that has no
  // default route. The top level may hear of those in no other way.
  known: BitSet,
  // The racks in its reach that are last resorts. A top switch tells its peers of none.
  last_resorts: BitSet = BitSet.new(),
}

// What a switch tells its children.
pub data Offer {
  // What it can deliver to: a default route and the exceptions to it, or if it has no way to the
  // top, just a list of racks.
  routes: RouteSet,
  // Those of its routes that a child should use only if it has no better choice.
  last_resorts: RouteSet = RouteSet.new(),
}

// News is frozen so that all the neighbors who hear it can share one copy.
pub type News = from_child(Frozen<Report>) | from_peer(Frozen<Report>) | from_parent(Frozen<Offer>)

pub fn Offer.has_default(self) -> Bool { @routes.has_default() }
pub fn Offer.covers(self, rack: Int) -> Bool { @routes.has(rack) }

// Returns the racks that the offer names.
pub fn Offer.racks(self) -> read BitSet { @routes.racks() }

// Returns true if the offer is anything but a plain default route.
pub fn Offer.is_exceptional(self) -> Bool {
  claim result
    == not (@has_default() and every route: Int { @covers(route) and not @last_resorts.has(route) })

  not @has_default() or not @racks().is_empty() or not @last_resorts.is_empty()
}

pub spec fn is_same_offer(a: Offer, b: Offer) -> Bool {
  a.has_default() == b.has_default() and every route: Int {
    a.covers(route) == b.covers(route) and a.last_resorts.has(route) == b.last_resorts.has(route)
  }
}

pub fn Offer.says_same(self, other: Offer) -> Bool {
  claim result == is_same_offer(self, other)

  @routes.is_same(other.routes) and @last_resorts.is_same(other.last_resorts)
}

pub spec fn is_same_report(a: Report, b: Report) -> Bool {
  every rack: Int {
    a.reach.has(rack) == b.reach.has(rack)
      and a.known.has(rack) == b.known.has(rack)
      and a.last_resorts.has(rack) == b.last_resorts.has(rack)
  }
}

pub fn Report.says_same(self, other: Report) -> Bool {
  claim result == is_same_report(self, other)

  same_racks(@reach, other.reach)
    and same_racks(@known, other.known)
    and same_racks(@last_resorts, other.last_resorts)
}
