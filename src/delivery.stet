// What it means for a rack to be within reach, for its packets to arrive, and for them to need no
// default route on the way.
//
// Everywhere here, `parents` lists each switch's parents along the cables that really work.
import bitset { BitSet }
import ./forwarding { Heading, takes_default, uses_parent }
import ./switch { Switch }
import ./wiring { Id }

// There's a working path down from the switch to the rack.
pub spec fn reaches(switches: [Switch], parents: [List<Id>], id: Int, rack: Int) -> Bool {
  decreases id

  if not (0 <= id < switches.size and parents.size == switches.size) { return false }
  (switches[id].role is :rack(own) and own == rack) or any child in 0..id {
    parents[child].has(id) and reaches(switches, parents, child, rack)
  }
}

// There's a working path from the switch to the rack that goes up, if need be, and then down.
pub spec fn can_deliver(switches: [Switch], parents: [List<Id>], id: Int, rack: Int) -> Bool {
  decreases switches.size - id

  if not (0 <= id < switches.size and parents.size == switches.size) { return false }
  reaches(switches, parents, id, rack) or any parent in parents[id] {
    id < parent < switches.size and can_deliver(switches, parents, parent, rack)
  }
}

// The packet arrives whichever of its choices each switch takes, with no broken cable on the way.
pub spec fn always_arrives(
  switches: [Switch],
  parents: [List<Id>],
  id: Int,
  rack: Id,
  heading: Heading,
) -> Bool {
  decreases if heading is :up { 2 * switches.size - id } else { id }

  if not (0 <= id < switches.size and parents.size == switches.size) { return false }
  match forwarding.step(switches[id], rack, heading) {
    :deliver => true
    :drop => false
    :down(chosen) => every child in chosen {
      child < id
        and parents[child].has(id)
        and always_arrives(switches, parents, child, rack, :down)
    }
    :up(chosen) => every parent in chosen {
      id < parent < switches.size
        and parents[id].has(parent)
        and always_arrives(switches, parents, parent, rack, :up)
    }
  }
}

// A packet that's sent up by a choice doesn't take the default route at the next switch.
pub spec fn choices_lead_to_choices(switches: [Switch]) -> Bool {
  every id in 0..switches.size {
    every parent in 0..switches.size {
      every rack: Id {
        if uses_parent(switches[id], parent, rack) { not takes_default(switches[parent], rack) }
      }
    }
  }
}

// No packet for one of these paths takes a default route, at its first switch or any later one.
pub spec fn keeps_to_choices(switches: [Switch], paths: [BitSet]) -> Bool {
  choices_lead_to_choices(switches)
    and paths.size <= switches.size
    and every source, racks in paths {
      every rack: Id {
        if racks.has(rack) { not takes_default(switches[source], rack) }
      }
    }
}
