// Which of its choices a switch shuns, so that traffic keeps off the parts that are drained.
import bitset { BitSet }
import ./news { Offer, Report }
import ./route_sets { RouteSet }
import ./switch { Heard, Input }
import ./wiring { Id }

// The drains that staff have set at one switch. A cable is named by the neighbor that it leads to.
pub data Drains { on_switch: Bool = false, on_cables: BitSet = BitSet.new() }

pub spec fn Drains.is_set(self, neighbor: Id?) -> Bool {
  if neighbor is some(id) { @on_cables.has(id) } else { @on_switch }
}

pub spec fn Drains.are_lifted(self) -> Bool {
  not @on_switch and every id: Int { not @on_cables.has(id) }
}

pub fn Drains.record(edit self, input: Input) {
  match input {
    :switch_drain(is_set) => @on_switch = is_set
    :cable_drain(neighbor, true) => @on_cables.add(neighbor)
    :cable_drain(neighbor, false) => @on_cables.remove(neighbor)
    :heard(_, _) | :lost(_) => {}
  }
}

pub spec fn Drains.shuns_child(self, child: Id, report: Report, rack: Int) -> Bool {
  @on_cables.has(child) or report.last_resorts.has(rack)
}

pub spec fn Drains.shuns_parent(self, parent: Id, offer: Offer, route: Int) -> Bool {
  @on_cables.has(parent) or offer.last_resorts.has(route)
}

// The switch has choices for the route, and shuns them all.
pub spec fn Drains.shuns_all(self, heard: Heard, reach: BitSet, route: Int) -> Bool {
  if reach.has(route) {
    @shuns_all_children(heard, route)
  } else {
    @shuns_all_parents(heard, route)
  }
}

spec fn Drains.shuns_all_children(self, heard: Heard, rack: Int) -> Bool {
  (any _, report in heard.children { report.reach.has(rack) })
    and every child, report in heard.children {
      not report.reach.has(rack) or @shuns_child(child, report, rack)
    }
}

spec fn Drains.shuns_all_parents(self, heard: Heard, route: Int) -> Bool {
  (any _, offer in heard.parents { offer.covers(route) }) and every parent, offer in heard.parents {
    not offer.covers(route) or @shuns_parent(parent, offer, route)
  }
}

// Returns the racks for which a child is a choice that isn't shunned.
pub fn Drains.preferred_down(self, child: Id, report: Report) -> BitSet {
  claim every rack: Int {
    result.has(rack) == (report.reach.has(rack) and not @shuns_child(child, report, rack))
  }

  if @on_cables.has(child) { return BitSet.new() }
  var racks = copy report.reach
  racks.remove_all(report.last_resorts)
  racks
}

// Returns the routes for which a parent is a choice that isn't shunned.
pub fn Drains.preferred_up(self, parent: Id, offer: Offer) -> RouteSet {
  claim every route: Int {
    result.has(route) == (offer.covers(route) and not @shuns_parent(parent, offer, route))
  }

  if @on_cables.has(parent) { RouteSet.new() } else { offer.routes.without(offer.last_resorts) }
}

// Returns the routes for which the switch has choices, and shuns them all.
pub fn Drains.fully_shunned(self, heard: Heard, reach: BitSet) -> RouteSet {
  claim every route: Int { result.has(route) == @shuns_all(heard, reach, route) }

  // Most switches shun nothing, which is much quicker to find out.
  if @on_cables.is_empty()
      and heard.children.all((_, report) => report.last_resorts.is_empty())
      and heard.parents.all((_, offer) => offer.last_resorts.is_empty()) {
    return RouteSet.new()
  }

  var below = @fully_shunned_down(heard)
  below.retain_all(reach)
  @fully_shunned_up(heard).without(:only(reach)).union(:only(below))
}

fn Drains.fully_shunned_down(self, heard: Heard) -> BitSet {
  claim every rack: Int { result.has(rack) == @shuns_all_children(heard, rack) }

  var chosen = BitSet.new(), preferred = BitSet.new()
  for child, report in heard.children {
    invariant every rack: Int {
      chosen.has(rack)
        == any id, done in heard.children { not _rest.has(id) and done.reach.has(rack) }
    }

    invariant every rack: Int {
      preferred.has(rack) == any id, done in heard.children {
        not _rest.has(id) and done.reach.has(rack) and not @shuns_child(id, done, rack)
      }
    }

    chosen.add_all(report.reach)
    preferred.add_all(@preferred_down(child, report))
  }

  chosen.remove_all(preferred)
  chosen
}

fn Drains.fully_shunned_up(self, heard: Heard) -> RouteSet {
  claim every route: Int { result.has(route) == @shuns_all_parents(heard, route) }

  var preferred = RouteSet.new()
  for parent, offer in heard.parents {
    invariant every route: Int {
      preferred.has(route) == any id, done in heard.parents {
        not _rest.has(id) and done.covers(route) and not @shuns_parent(id, done, route)
      }
    }

    preferred = preferred.union(@preferred_up(parent, offer))
  }

  heard.offered_from_above().without(preferred)
}
