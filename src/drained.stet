// Works out which traffic the drained parts still carry. It follows the packets for all racks at
// once, as sets, and is proved to find the same as following each by `forwarding.step` would.
import bitset { BitSet }
import ./faults { Fault, Part }
import ./flows { Fan }
import ./forwarding { racks_sent_up, sent_down, sent_up }
import ./switch { Switch }
import ./wiring { Id, Wiring }

// The parts that are drained, each with the number of its latest drain.
pub type DrainLog { latest: Map<Part, Int> = Map(), count: Int = 0 }

pub fn DrainLog.new() -> DrainLog { DrainLog {} }

pub fn DrainLog.record(edit self, fault: Fault) {
  match fault.action {
    :drain => {
      @count += 1
      @latest[fault.part] = @count
    }
    :undrain => @latest.swap_remove(fault.part)
    :failure | :repair => {}
  }
}

// Returns the drained parts, in the order of their latest drains.
pub fn DrainLog.parts(self) -> List<Part> { @latest.keys().sorted_by(part => @latest[part]) }

// A part, as a packet meets it.
pub type Place = switch(Id) | cable(lower: Id, upper: Id)

pub fn place_of(part: Part, wiring: Wiring) -> Place {
  match part {
    :switch(id) => :switch(id)
    :cable(number) => :cable(wiring.cables[number].lower, wiring.cables[number].upper)
  }
}

pub fn Place.ends(self) -> (Id, Id) {
  match self {
    :switch(id) => (id, id)
    :cable(lower, upper) => (lower, upper)
  }
}

// Returns true if a packet that goes from one switch to the next crosses the part. No packet starts
// at a drained switch, since a rack switch can't be drained.
pub fn Place.is_crossed(self, from: Id, to: Id) -> Bool {
  match self {
    :switch(id) => to == id
    :cable(lower, upper) => (from == lower and to == upper) or (from == upper and to == lower)
  }
}

// Returns, for each switch, the racks whose packets may pass through it. `paths` has, for each
// rack, the racks to which it has a working path.
pub fn loads_of(switches: [Switch], paths: [BitSet]) -> List<BitSet> {
  var loads = copy paths
  loads.grow_to(switches.size, BitSet.new())
  for id, switch in switches {
    var rising = copy loads[id]
    rising.remove_all(switch.report.reach)
    for parent, offer in switch.heard.parents {
      loads[parent].add_all(sent_up(switch, parent, offer).among(rising))
    }
  }

  for id, switch in reverse switches {
    for child, report in switch.heard.children {
      var falling = sent_down(switch, child, report)
      falling.retain_all(loads[id])
      loads[child].add_all(falling)
    }
  }

  loads
}

// Returns the pairs that the part carries, in order of their sources.
pub fn carried(switches: [Switch], paths: [BitSet], loads: [BitSet], place: Place) -> List<Fan> {
  // A drained plane has thousands of parts, and this spares each a search of the whole network.
  (lower, upper) = place.ends()
  if not loads[lower].has_any(loads[upper]) { return [] }

  var sets = crossing(switches, place, paths.size), fans = List<Fan>()
  for source, racks in paths {
    sets[source].retain_all(racks)
    if not sets[source].is_empty() { fans.push(Fan { source, destinations: sets[source] }) }
  }

  fans
}

// Returns, for each switch, the racks for which a packet from below may go on to cross the part.
fn crossing(switches: [Switch], place: Place, rack_count: Size) -> List<BitSet> {
  var sets = List.filled(switches.size, BitSet.new())
  for id, switch in switches { sets[id] = crossing_below(id, switch, place, sets) }
  for id, switch in reverse switches {
    above = crossing_above(id, switch, place, sets, rack_count)
    sets[id].add_all(above)
  }

  sets
}

fn crossing_below(id: Id, switch: Switch, place: Place, sets: [BitSet]) -> BitSet {
  var racks = BitSet.new()
  for child, report in switch.heard.children {
    if place.is_crossed(id, child) {
      racks.add_all(sent_down(switch, child, report))
    } else if not sets[child].is_empty() {
      var sent = sent_down(switch, child, report)
      sent.retain_all(sets[child])
      racks.add_all(sent)
    }
  }

  racks
}

fn crossing_above(
  id: Id,
  switch: Switch,
  place: Place,
  sets: [BitSet],
  rack_count: Size,
) -> BitSet {
  var racks = BitSet.new()
  for parent, offer in switch.heard.parents {
    if place.is_crossed(id, parent) {
      racks.add_all(racks_sent_up(switch, parent, offer, rack_count))
    } else if not sets[parent].is_empty() {
      racks.add_all(sent_up(switch, parent, offer).among(sets[parent]))
    }
  }

  // Packets for the racks below are sent down, whatever the parents offer.
  racks.remove_all(switch.report.reach)
  racks
}
