// Where a switch sends a packet, and the routing table that this takes.
import bitset { BitSet }
import ./news { Offer, Report }
import ./route_sets { RouteSet, default_route }
import ./switch { Switch }
import ./wiring { Id }

// The way that a packet was going when it arrived. A packet starts out going up.
pub type Heading = up | down

// A packet may take any of the listed switches, as when flows are spread over them by a hash.
pub type Step = deliver | down(List<Id>) | up(List<Id>) | drop

// A switch's choices for a rack are the children that lead to it, or if there are none, the
// parents.
pub spec fn leads_down(switch: Switch, child: Id, rack: Id) -> Bool {
  switch.heard.children.get(child) is some(report) and report.reach.has(rack)
}

pub spec fn leads_up(switch: Switch, parent: Id, route: Int) -> Bool {
  switch.heard.parents.get(parent) is some(offer) and offer.covers(route)
}

// It uses the choices that it doesn't shun, or all of them if it shuns them all.
pub spec fn uses_child(switch: Switch, child: Id, rack: Int) -> Bool {
  switch.heard.children.get(child) is some(report)
    and report.reach.has(rack)
    and (not switch.drains.shuns_child(child, report, rack) or switch.fully_shunned.has(rack))
}

pub spec fn uses_parent(switch: Switch, parent: Id, route: Int) -> Bool {
  switch.heard.parents.get(parent) is some(offer)
    and offer.covers(route)
    and (not switch.drains.shuns_parent(parent, offer, route) or switch.fully_shunned.has(route))
}

pub spec fn has_choice_up(switch: Switch, route: Int) -> Bool {
  any _, offer in switch.heard.parents { offer.covers(route) }
}

pub proof fn some_choice_is_used(switch: Switch, route: Int) {
  require not switch.report.reach.has(route), has_choice_up(switch, route)
  claim any parent, _ in switch.heard.parents { uses_parent(switch, parent, route) }
}

// A packet goes up by its rack's route, or if no parent offers that, by the default route.
pub spec fn sends_up(switch: Switch, parent: Id, rack: Int) -> Bool {
  uses_parent(switch, parent, rack)
    or (not has_choice_up(switch, rack) and uses_parent(switch, parent, default_route))
}

// A packet from below takes the default route, since the switch has no choices for its rack.
pub spec fn takes_default(switch: Switch, rack: Int) -> Bool {
  not switch.report.reach.has(rack)
    and not has_choice_up(switch, rack)
    and has_choice_up(switch, default_route)
}

pub fn step(switch: Switch, rack: Id, heading: Heading) -> Step {
  claim never panics

  // A packet that has started downward never goes up again, whatever the switch has heard.
  claim if heading is :down { result is not :up(_) }
  claim (result is :deliver) == (switch.role == :rack(rack))
  claim (result is :deliver | :down(_)) == switch.report.reach.has(rack)
  claim if result is :down(ids) {
    ids.size > 0 and every id: Id { ids.has(id) == uses_child(switch, id, rack) }
  }

  claim if result is :up(ids) {
    ids.size > 0 and every id: Id { ids.has(id) == sends_up(switch, id, rack) }
  }

  claim if result is :drop and heading is :up {
    not has_choice_up(switch, rack) and not has_choice_up(switch, default_route)
  }

  if switch.role == :rack(rack) { return :deliver }
  children = children_for(switch, rack)
  if not children.is_empty() { return :down(children) }
  if heading is :down { return :drop }
  var parents = parents_for(switch, rack)
  if parents.is_empty() { parents = parents_for(switch, default_route) }
  if parents.is_empty() { :drop } else { :up(parents) }
}

fn children_for(switch: Switch, rack: Id) -> List<Id> {
  shuns_all = switch.fully_shunned.has(rack)
  switch.heard.children.filter_map((id, report) => {
    is_shunned = switch.drains.on_cables.has(id) or report.last_resorts.has(rack)
    if report.reach.has(rack) and (not is_shunned or shuns_all) { id } else { none }
  })
}

// Returns the parents that the switch uses for a route. That means nothing for a rack below it.
pub fn parents_for(switch: Switch, route: Int) -> List<Id> {
  claim every id: Id { result.has(id) == uses_parent(switch, id, route) }
  claim switch.report.reach.has(route) or result.is_empty() == not has_choice_up(switch, route)

  shuns_all = switch.fully_shunned.has(route)
  switch.heard.parents.filter_map((id, offer) => {
    is_shunned = switch.drains.on_cables.has(id) or offer.last_resorts.has(route)
    if offer.covers(route) and (not is_shunned or shuns_all) { id } else { none }
  })
}

// Returns all the racks for which the switch uses a child.
pub fn sent_down(switch: Switch, child: Id, report: Report) -> BitSet {
  claim every rack: Int {
    result.has(rack)
      == (report.reach.has(rack)
        and (not switch.drains.shuns_child(child, report, rack) or switch.fully_shunned.has(rack)))
  }

  var racks = switch.drains.preferred_down(child, report)
  if not switch.fully_shunned.is_empty() { racks.add_all(switch.fully_shunned.among(report.reach)) }
  racks
}

// Returns the routes for which the switch uses a parent. That means nothing for a rack below it.
pub fn sent_up(switch: Switch, parent: Id, offer: Offer) -> RouteSet {
  claim every route: Int {
    result.has(route)
      == (offer.covers(route)
        and (not switch.drains.shuns_parent(parent, offer, route)
          or switch.fully_shunned.has(route)))
  }

  preferred = switch.drains.preferred_up(parent, offer)
  if switch.fully_shunned.is_empty() { return preferred }
  preferred.union(offer.routes.intersection(switch.fully_shunned))
}

// Returns the racks for which the switch uses a parent, in a network that has so many.
pub fn racks_sent_up(switch: Switch, parent: Id, offer: Offer, rack_count: Size) -> BitSet {
  claim every rack in 0..rack_count {
    result.has(rack)
      == (offer.covers(rack)
        and (not switch.drains.shuns_parent(parent, offer, rack) or switch.fully_shunned.has(rack)))
  }

  // A parent that's shunned for nothing is used for all that it offers. That's the usual case, and
  // the survey asks about every cable, so this spares it building a set that equals the offer.
  may_shun = switch.drains.on_cables.has(parent) or not offer.last_resorts.is_empty()
  if not may_shun { return offer.routes.members(rack_count) }
  sent_up(switch, parent, offer).members(rack_count)
}

// A routing table has an entry for each rack in `below` and in `exceptions`. All other racks share
// the default route.
pub data Table { below: BitSet, exceptions: BitSet, default_parents: List<Id> }

pub spec fn Table.has_entry(self, rack: Id) -> Bool { @below.has(rack) or @exceptions.has(rack) }

pub fn table_of(switch: Switch) -> Table {
  claim every rack: Id { result.below.has(rack) == switch.report.reach.has(rack) }

  claim every id: Id {
    result.default_parents.has(id) == uses_parent(switch, id, default_route)
  }

  // A rack that isn't below has an entry just when the switch has choices for it, and those in use
  // aren't the default route's.
  claim every rack: Id {
    result.exceptions.has(rack)
      == (not result.below.has(rack)
        and has_choice_up(switch, rack)
        and any id, _ in switch.heard.parents {
          uses_parent(switch, id, rack) != result.default_parents.has(id)
        })
  }

  var exceptions = BitSet.new()
  for parent, offer in switch.heard.parents {
    invariant every rack: Id {
      exceptions.has(rack) == any id, _ in switch.heard.parents {
        not _rest.has(id)
          and uses_parent(switch, id, rack) != uses_parent(switch, id, default_route)
      }
    }

    exceptions.add_all(sent_up(switch, parent, offer).racks())
  }

  exceptions.remove_all(switch.report.reach)
  if not exceptions.is_empty() {
    exceptions = switch.heard.offered_from_above().among(exceptions)
  }

  Table {
    below: switch.report.reach,
    exceptions,
    default_parents: parents_for(switch, default_route),
  }
}

// No entry drops a packet, and a packet from below that matches none follows the default route.
pub proof fn packets_follow_the_table(switch: Switch, rack: Id) {
  claim if table_of(switch).has_entry(rack) {
    step(switch, rack, :up) is not :drop
  } else {
    match step(switch, rack, :up) {
      :up(ids) => every id: Id { ids.has(id) == table_of(switch).default_parents.has(id) }
      :drop => every id: Id { not table_of(switch).default_parents.has(id) }
      :deliver | :down(_) => false
    }
  }
}

pub fn Table.entry_count(self) -> Int {
  @below.count() + @exceptions.count() + (if @default_parents.is_empty() { 0 } else { 1 })
}
