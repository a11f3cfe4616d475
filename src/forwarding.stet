// Where a switch sends a packet, and the routing table that this takes.
import bitset { BitSet }
import ./switch { Switch }
import ./wiring { Id }

// The way that a packet was going when it arrived. A packet starts out going up.
pub type Heading = up | down

// A packet may take any of the listed switches, as when flows are spread over them by a hash.
pub type Step = deliver | down(List<Id>) | up(List<Id>) | drop

pub fn step(switch: Switch, rack: Id, heading: Heading) -> Step {
  if switch.role == :rack(rack) { return :deliver }
  children =
    switch.heard.children.filter_map((id, report) => if report.reach.has(rack) { id } else { none })
  if not children.is_empty() { return :down(children) }
  if heading is :down { return :drop }
  parents = parents_for(switch, rack)
  if parents.is_empty() { :drop } else { :up(parents) }
}

fn parents_for(switch: Switch, rack: Id) -> List<Id> {
  switch.heard.parents.filter_map((id, offer) => if offer.covers(rack) { id } else { none })
}

// A routing table has an entry for each rack in `below` and in `exceptions`. All other racks share
// the default route.
pub data Table { below: BitSet, exceptions: BitSet, default_parents: List<Id> }

pub fn table_of(switch: Switch) -> Table {
  var exceptions = BitSet.new()
  for _, offer in switch.heard.parents { exceptions.add_all(offer.racks()) }
  exceptions.remove_all(switch.report.reach)
  default_parents =
    switch.heard.parents.filter_map((id, offer) => if offer.has_default() { id } else { none })
  Table { below: switch.report.reach, exceptions, default_parents }
}

pub fn Table.entry_count(self) -> Int {
  @below.count() + @exceptions.count() + (if @default_parents.is_empty() { 0 } else { 1 })
}
