// Where a switch sends a packet, and the routing table that this takes.
import bitset { BitSet }
import ./switch { Switch }
import ./wiring { Id }

// The way that a packet was going when it arrived. A packet starts out going up.
pub type Heading = up | down

// A packet may take any of the listed switches, as when flows are spread over them by a hash.
pub type Step = deliver | down(List<Id>) | up(List<Id>) | drop

pub spec fn leads_down(switch: Switch, child: Id, rack: Id) -> Bool {
  switch.heard.children.get(child) is some(report) and report.reach.has(rack)
}

pub spec fn leads_up(switch: Switch, parent: Id, rack: Id) -> Bool {
  switch.heard.parents.get(parent) is some(offer) and offer.covers(rack)
}

pub fn step(switch: Switch, rack: Id, heading: Heading) -> Step {
  claim never panics

  // A packet that has started downward never goes up again, whatever the switch has heard.
  claim if heading is :down { result is not :up(_) }
  claim (result is :deliver) == (switch.role == :rack(rack))
  claim (result is :deliver | :down(_)) == switch.report.reach.has(rack)
  claim if result is :down(ids) {
    ids.size > 0 and every id: Id { ids.has(id) == leads_down(switch, id, rack) }
  }

  claim if result is :up(ids) {
    ids.size > 0 and every id: Id { ids.has(id) == leads_up(switch, id, rack) }
  }

  claim if result is :drop and heading is :up {
    every id: Id { not leads_up(switch, id, rack) }
  }

  if switch.role == :rack(rack) { return :deliver }
  children =
    switch.heard.children.filter_map((id, report) => if report.reach.has(rack) { id } else { none })
  if not children.is_empty() { return :down(children) }
  if heading is :down { return :drop }
  parents = parents_for(switch, rack)
  if parents.is_empty() { :drop } else { :up(parents) }
}

fn parents_for(switch: Switch, rack: Id) -> List<Id> {
  switch.heard.parents.filter_map((id, offer) => if offer.covers(rack) { id } else { none })
}

// A routing table has an entry for each rack in `below` and in `exceptions`. All other racks share
// the default route.
pub data Table { below: BitSet, exceptions: BitSet, default_parents: List<Id> }

pub fn table_of(switch: Switch) -> Table {
  claim every rack: Id { result.below.has(rack) == switch.report.reach.has(rack) }

  claim every id: Id {
    result.default_parents.has(id)
      == (switch.heard.parents.get(id) is some(offer) and offer.has_default())
  }

  // A rack that isn't below has an entry just when the default route would be wrong for it.
  claim every rack: Id {
    result.exceptions.has(rack)
      == (not result.below.has(rack) and any id, _ in switch.heard.parents {
        leads_up(switch, id, rack) != result.default_parents.has(id)
      })
  }

  var exceptions = BitSet.new()
  for _, offer in switch.heard.parents {
    invariant every rack: Id {
      exceptions.has(rack) == any id, done in switch.heard.parents {
        not _rest.has(id) and done.covers(rack) != done.has_default()
      }
    }

    exceptions.add_all(offer.racks())
  }

  exceptions.remove_all(switch.report.reach)
  default_parents =
    switch.heard.parents.filter_map((id, offer) => if offer.has_default() { id } else { none })
  prove every id, offer in switch.heard.parents { default_parents.has(id) == offer.has_default() }
  Table { below: switch.report.reach, exceptions, default_parents }
}

pub fn Table.entry_count(self) -> Int {
  @below.count() + @exceptions.count() + (if @default_parents.is_empty() { 0 } else { 1 })
}
