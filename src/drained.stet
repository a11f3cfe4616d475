// Works out which traffic the drained parts still carry. It follows the packets for all racks at
// once, as sets, and is proved to find the same as following each by `forwarding.step` would.
//
// It follows only the switches' choices. Once news has settled, a packet that has a working path
// never takes a default route for want of one.
part proofs/drained

import bitset { BitSet }
import ./delivery { choices_lead_to_choices, keeps_to_choices }
import ./flows { Fan }
import ./forwarding {
  Heading, racks_sent_up, sent_down, sent_up, takes_default, uses_child, uses_parent,
}
import ./settled { have_ordered_neighbors }
import ./switch { Switch }
import ./wiring { Id, Part }

// Some packet for the rack may go on from the switch to cross the part.
pub spec fn may_cross(switches: [Switch], part: Part, id: Int, rack: Id, heading: Heading) -> Bool {
  decreases if heading is :up { 2 * switches.size - id } else { id }

  if not 0 <= id < switches.size { return false }
  match forwarding.step(switches[id], rack, heading) {
    :deliver | :drop => false
    :down(chosen) => any child in chosen {
      child < id and (part.is_crossed(id, child) or may_cross(switches, part, child, rack, :down))
    }
    :up(chosen) => any parent in chosen {
      id < parent < switches.size
        and (part.is_crossed(id, parent) or may_cross(switches, part, parent, rack, :up))
    }
  }
}

// Returns, for each switch, the racks whose packets may pass through it. `paths` has, for each
// rack, the racks to which it has a working path.
pub fn loads_of(switches: [Switch], paths: [BitSet]) -> List<BitSet> {
  proved require have_ordered_neighbors(switches) and paths.size <= switches.size
  proved require keeps_to_choices(switches, paths)
  claim has_all_loads(result, switches, paths)

  var loads = copy paths
  loads.grow_to(switches.size, BitSet.new())
  for id, switch in switches {
    invariant loads.size == switches.size and has_all(loads, paths)
    invariant every done in 0..id { passes_up(loads, switches, done) }

    pass_up(edit loads, id, switch)
  }

  spec rising = loads
  for id, switch in reverse switches {
    invariant loads.size == switches.size and has_all(loads, rising)
    invariant every done in id..switches.size { passes_down(loads, switches, done) }

    pass_down(edit loads, id, switch)
  }

  proof closed_loads_are_all(rising, loads, switches, paths)
  loads
}

fn pass_up(edit loads: [BitSet], id: Id, switch: Switch) {
  claim every other, racks in loads {
    every rack: Int {
      racks.has(rack)
        == ((old loads)[other].has(rack)
          or ((old loads)[id].has(rack)
            and not switch.report.reach.has(rack)
            and uses_parent(switch, other, rack)))
    }
  }

  var rising = copy loads[id]
  rising.remove_all(switch.report.reach)
  for parent, offer in switch.heard.parents {
    invariant every other, racks in loads {
      every rack: Int {
        racks.has(rack)
          == ((old loads)[other].has(rack)
            or (not _rest.has(other) and rising.has(rack) and uses_parent(switch, other, rack)))
      }
    }

    loads[parent].add_all(sent_up(switch, parent, offer).among(rising))
  }
}

fn pass_down(edit loads: [BitSet], id: Id, switch: Switch) {
  claim every other, racks in loads {
    every rack: Int {
      racks.has(rack)
        == ((old loads)[other].has(rack)
          or ((old loads)[id].has(rack) and uses_child(switch, other, rack)))
    }
  }

  passing = copy loads[id]
  for child, report in switch.heard.children {
    invariant every other, racks in loads {
      every rack: Int {
        racks.has(rack)
          == ((old loads)[other].has(rack)
            or (not _rest.has(other) and passing.has(rack) and uses_child(switch, other, rack)))
      }
    }

    var falling = sent_down(switch, child, report)
    falling.retain_all(passing)
    loads[child].add_all(falling)
  }
}

// Returns true if the part carries some pair.
fn is_in_use(switches: [Switch], loads: [BitSet], part: Part) -> Bool {
  claim result or every rack: Int { not is_loaded(loads, switches, part, rack) }

  match part {
    :switch(id) => not loads[id].is_empty()
    :cable(lower, upper) => sends_any(switches[lower], upper, loads[lower])
      or sends_any(switches[upper], lower, loads[upper])
  }
}

// Returns true if the switch sends packets for any of the racks to this neighbor.
fn sends_any(switch: Switch, neighbor: Id, racks: BitSet) -> Bool {
  claim result == any rack: Int { racks.has(rack) and sends_to(switch, neighbor, rack) }

  if switch.heard.children.get(neighbor) is some(report)
      and sent_down(switch, neighbor, report).has_any(racks) {
    return true
  }

  offer = switch.heard.parents.get(neighbor) else return false
  not switch.report.reach.has_all(sent_up(switch, neighbor, offer).among(racks))
}

// Returns the pairs that the part carries, in order of their sources.
pub fn carried(switches: [Switch], paths: [BitSet], loads: [BitSet], part: Part) -> List<Fan> {
  proved require have_ordered_neighbors(switches) and paths.size <= switches.size
  proved require keeps_to_choices(switches, paths) and has_all_loads(loads, switches, paths)
  claim every source, racks in paths {
    every rack in 0..paths.size {
      (any fan in result { fan.source == source and fan.destinations.has(rack) })
        == (racks.has(rack) and may_cross(switches, part, source, rack, :up))
    }
  }

  // A drained plane has thousands of parts, and this spares each a search of the whole network.
  if not is_in_use(switches, loads, part) { return [] }

  sets = crossing(switches, part, paths.size)
  var fans = List<Fan>()
  for source, racks in paths {
    invariant every other in 0..paths.size {
      every rack in 0..paths.size {
        (any fan in fans { fan.source == other and fan.destinations.has(rack) })
          == (other < source and paths[other].has(rack) and sets[other].has(rack))
      }
    }

    var destinations = copy sets[source]
    destinations.retain_all(racks)
    if not destinations.is_empty() { fans.push(Fan { source, destinations }) }
  }

  fans
}

// Returns, for each switch, the racks for which a packet from below may go on to cross the part.
fn crossing(switches: [Switch], part: Part, rack_count: Size) -> List<BitSet> {
  proved require have_ordered_neighbors(switches) and choices_lead_to_choices(switches)
  claim result.size == switches.size
  claim every id in 0..switches.size {
    is_crossing_set(result[id], switches, part, id, :up, rack_count)
  }

  // The first pass makes each set right for packets from above, and the second for those from
  // below.
  var sets = List.filled(switches.size, BitSet.new())
  for id, switch in switches {
    racks = crossing_below(id, switch, part, sets)
    proof one_hop_down(racks, sets, switches, part, id, rack_count)
    sets[id] = racks
  }

  for id, switch in reverse switches {
    var racks = crossing_above(id, switch, part, sets, rack_count)
    racks.add_all(sets[id])
    proof one_hop_up(racks, sets, switches, part, id, rack_count)
    sets[id] = racks
  }

  sets
}

fn crossing_below(id: Id, switch: Switch, part: Part, sets: [BitSet]) -> BitSet {
  claim every rack: Int {
    result.has(rack) == crosses_below(sets, part, id, switch, rack)
  }

  var racks = BitSet.new()
  for child, report in switch.heard.children {
    invariant every rack: Int {
      racks.has(rack) == any done, _ in switch.heard.children {
        not _rest.has(done)
          and uses_child(switch, done, rack)
          and leads_across(sets, part, id, done, rack)
      }
    }

    if part.is_crossed(id, child) {
      racks.add_all(sent_down(switch, child, report))
    } else if not sets[child].is_empty() {
      var sent = sent_down(switch, child, report)
      sent.retain_all(sets[child])
      racks.add_all(sent)
    }
  }

  racks
}

fn crossing_above(id: Id, switch: Switch, part: Part, sets: [BitSet], rack_count: Size) -> BitSet {
  claim every rack in 0..rack_count {
    result.has(rack) == crosses_above(sets, part, id, switch, rack)
  }

  var racks = BitSet.new()
  for parent, offer in switch.heard.parents {
    invariant every rack in 0..rack_count {
      racks.has(rack) == any done, _ in switch.heard.parents {
        not _rest.has(done)
          and uses_parent(switch, done, rack)
          and leads_across(sets, part, id, done, rack)
      }
    }

    if part.is_crossed(id, parent) {
      racks.add_all(racks_sent_up(switch, parent, offer, rack_count))
    } else if not sets[parent].is_empty() {
      racks.add_all(sent_up(switch, parent, offer).among(sets[parent]))
    }
  }

  // Packets for the racks below are sent down, whatever the parents offer.
  racks.remove_all(switch.report.reach)
  racks
}
