// Warns of the racks that pulling the idle parts would leave with no path to the top level. The top
// level would forget such a rack, at least briefly, and then default routes would draw its traffic.
//
// Everywhere here, `parents` lists each switch's parents along the cables that really work.
import ./network { Network }
import ./switch { Switch }
import ./wiring { Id, Part }

// There's a working path up from the switch to the top level that has none of the pulled parts.
pub spec fn leads_to_top(
  switches: [Switch],
  parents: [List<Id>],
  pulled: Set<Part>,
  id: Id,
) -> Bool {
  decreases switches.size - id

  if not (id < switches.size and parents.size == switches.size) { return false }
  if pulled.has(:switch(id)) { return false }
  switches[id].role is :top or any parent in parents[id] {
    id < parent < switches.size
      and not pulled.has(:cable(id, parent))
      and leads_to_top(switches, parents, pulled, parent)
  }
}

// The rack is running and would have no path to the top, even if it has none already.
pub spec fn is_stranded(
  network: Network,
  parents: [List<Id>],
  pulled: Set<Part>,
  rack: Id,
) -> Bool {
  rack < network.wiring.rack_count
    and not network.is_broken(:switch(rack))
    and not leads_to_top(network.switches, parents, pulled, rack)
}

// Returns the racks that the warning names, or none if there's to be no warning.
pub fn racks_to_warn_of(network: Network, parents: [List<Id>], idle: Set<Part>) -> List<Id>? {
  proved require network.has_working_parents(parents)
  claim (result is not none)
    == (not idle.is_empty() and any rack: Id { is_stranded(network, parents, idle, rack) })
  claim if result is some(racks) {
    every rack: Id { racks.has(rack) == is_stranded(network, parents, idle, rack) }
  }

  if idle.is_empty() { return none }
  racks = stranded_racks(network, parents, idle)
  if racks.is_empty() { none } else { racks }
}

fn stranded_racks(network: Network, parents: [List<Id>], pulled: Set<Part>) -> List<Id> {
  proved require network.has_working_parents(parents)
  claim every rack: Id {
    result.has(rack) == is_stranded(network, parents, pulled, rack)
  }

  var has_path = List.filled(parents.size, false), stranded = List<Id>()
  for id, switch in reverse network.switches {
    invariant has_path.size == parents.size and every done in id..parents.size {
      has_path[done] == leads_to_top(network.switches, parents, pulled, done)
    }

    invariant every rack: Id {
      stranded.has(rack)
        == (id <= rack < network.wiring.rack_count
          and network.is_running[rack]
          and not has_path[rack])
    }

    has_path[id] = not pulled.has(:switch(id))
      and (switch.role is :top
        or parents[id].any(parent => has_path[parent] and not pulled.has(:cable(id, parent))))
    if switch.role is :rack(_) and network.is_running[id] and not has_path[id] { stranded.push(id) }
  }

  stranded
}
