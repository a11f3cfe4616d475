// Why the sets are right. Each switch's set follows from its neighbors' by one hop.
part of drained

spec fn leads_across(sets: [BitSet], part: Part, id: Id, next: Id, rack: Int) -> Bool {
  part.is_crossed(id, next) or (next < sets.size and sets[next].has(rack))
}

spec fn crosses_below(sets: [BitSet], part: Part, id: Id, switch: Switch, rack: Int) -> Bool {
  any child, _ in switch.heard.children {
    uses_child(switch, child, rack) and leads_across(sets, part, id, child, rack)
  }
}

spec fn crosses_above(sets: [BitSet], part: Part, id: Id, switch: Switch, rack: Int) -> Bool {
  not switch.report.reach.has(rack) and any parent, _ in switch.heard.parents {
    uses_parent(switch, parent, rack) and leads_across(sets, part, id, parent, rack)
  }
}

spec fn is_crossing_set(
  racks: BitSet,
  switches: [Switch],
  part: Part,
  id: Int,
  heading: Heading,
  rack_count: Size,
) -> Bool {
  every rack in 0..rack_count {
    if heading is :down or (0 <= id < switches.size and not takes_default(switches[id], rack)) {
      racks.has(rack) == may_cross(switches, part, id, rack, heading)
    }
  }
}

proof fn one_hop_down(
  racks: BitSet,
  sets: [BitSet],
  switches: [Switch],
  part: Part,
  id: Id,
  rack_count: Size,
) {
  require have_ordered_neighbors(switches), id < switches.size, sets.size == switches.size
  require every child in 0..id {
    is_crossing_set(sets[child], switches, part, child, :down, rack_count)
  }

  require every rack: Int {
    racks.has(rack) == crosses_below(sets, part, id, switches[id], rack)
  }

  claim is_crossing_set(racks, switches, part, id, :down, rack_count)

  prove every rack in 0..rack_count {
    every child in 0..id {
      if uses_child(switches[id], child, rack)
          and (part.is_crossed(id, child) or may_cross(switches, part, child, rack, :down)) {
        racks.has(rack)
      }
    }
  }
}

proof fn one_hop_up(
  racks: BitSet,
  sets: [BitSet],
  switches: [Switch],
  part: Part,
  id: Id,
  rack_count: Size,
) {
  require have_ordered_neighbors(switches), id < switches.size, sets.size == switches.size
  require choices_lead_to_choices(switches)
  require is_crossing_set(sets[id], switches, part, id, :down, rack_count)
  require every parent in id + 1..switches.size {
    is_crossing_set(sets[parent], switches, part, parent, :up, rack_count)
  }

  require every rack in 0..rack_count {
    racks.has(rack) == (sets[id].has(rack) or crosses_above(sets, part, id, switches[id], rack))
  }

  claim is_crossing_set(racks, switches, part, id, :up, rack_count)
}

spec fn has_all(sets: [BitSet], subsets: [BitSet]) -> Bool {
  subsets.size <= sets.size and every id, racks in subsets {
    every rack: Int {
      if racks.has(rack) { sets[id].has(rack) }
    }
  }
}

// Wherever a packet may be, the loads have its rack. `rising` has those that came from below.
spec fn is_closed(rising: [BitSet], loads: [BitSet], switches: [Switch]) -> Bool {
  rising.size == switches.size
    and loads.size == switches.size
    and has_all(loads, rising)
    and every id in 0..switches.size {
      passes_up(rising, switches, id) and passes_down(loads, switches, id)
    }
}

spec fn passes_up(sets: [BitSet], switches: [Switch], id: Int) -> Bool {
  0 <= id < switches.size and sets.size == switches.size and every parent in id + 1..switches.size {
    every rack: Int {
      if sets[id].has(rack)
          and not switches[id].report.reach.has(rack)
          and uses_parent(switches[id], parent, rack) {
        sets[parent].has(rack)
      }
    }
  }
}

spec fn passes_down(sets: [BitSet], switches: [Switch], id: Int) -> Bool {
  0 <= id < switches.size and sets.size == switches.size and every child in 0..id {
    every rack: Int {
      if sets[id].has(rack) and uses_child(switches[id], child, rack) { sets[child].has(rack) }
    }
  }
}

proof fn crossing_needs_load(
  rising: [BitSet],
  loads: [BitSet],
  switches: [Switch],
  part: Part,
  id: Id,
  rack: Id,
  heading: Heading,
) {
  require is_closed(rising, loads, switches), id < switches.size
  require if heading is :up { rising[id].has(rack) } else { loads[id].has(rack) }
  require choices_lead_to_choices(switches),
    heading is :down or not takes_default(switches[id], rack)
  require may_cross(switches, part, id, rack, heading)
  claim is_loaded(loads, switches, part, rack)
  decreases if heading is :up { 2 * switches.size - id } else { id }

  prove passes_up(rising, switches, id) and passes_down(loads, switches, id)
  prove every child in 0..id {
    if uses_child(switches[id], child, rack) and may_cross(switches, part, child, rack, :down) {
      is_loaded(loads, switches, part, rack)
    }
  } by {
    crossing_needs_load(rising, loads, switches, part, child, rack, :down)
  }

  prove every parent in id + 1..switches.size {
    if heading is :up
        and not switches[id].report.reach.has(rack)
        and uses_parent(switches[id], parent, rack)
        and may_cross(switches, part, parent, rack, :up) {
      is_loaded(loads, switches, part, rack)
    }
  } by {
    crossing_needs_load(rising, loads, switches, part, parent, rack, :up)
  }
}

spec fn sends_to(switch: Switch, neighbor: Id, rack: Int) -> Bool {
  uses_child(switch, neighbor, rack)
    or (not switch.report.reach.has(rack) and uses_parent(switch, neighbor, rack))
}

spec fn hands_on(loads: [BitSet], switches: [Switch], from: Id, to: Id, rack: Int) -> Bool {
  from < loads.size
    and from < switches.size
    and loads[from].has(rack)
    and sends_to(switches[from], to, rack)
}

spec fn is_loaded(loads: [BitSet], switches: [Switch], part: Part, rack: Int) -> Bool {
  match part {
    :switch(id) => id < loads.size and loads[id].has(rack)
    :cable(lower, upper) =>
      hands_on(loads, switches, lower, upper, rack) or hands_on(loads, switches, upper, lower, rack)
  }
}

// If some pair's packets may cross a part, their rack is in the load of that switch, or of an end
// of that cable which sends them over it.
pub spec fn has_all_loads(loads: [BitSet], switches: [Switch], paths: [BitSet]) -> Bool {
  every source, racks in paths {
    every part: Part, rack: Id {
      if racks.has(rack) and may_cross(switches, part, source, rack, :up) {
        is_loaded(loads, switches, part, rack)
      }
    }
  }
}

proof fn closed_loads_are_all(
  rising: [BitSet],
  loads: [BitSet],
  switches: [Switch],
  paths: [BitSet],
) {
  require is_closed(rising, loads, switches),
    has_all(rising, paths),
    keeps_to_choices(switches, paths)
  claim has_all_loads(loads, switches, paths)

  prove every source, racks in paths {
    every part: Part, rack: Id {
      if racks.has(rack) and may_cross(switches, part, source, rack, :up) {
        is_loaded(loads, switches, part, rack)
      }
    }
  } by {
    crossing_needs_load(rising, loads, switches, part, source, rack, :up)
  }
}
