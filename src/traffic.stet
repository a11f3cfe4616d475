// Works out which traffic would be lost at one instant. It follows the packets for all racks at
// once, as sets, by the same rules as `forwarding.step`.
import bitset { BitSet }
import ./switch { Switch }
import ./wiring { Id }

pub table Cause | label: Str {
  misrouted     | "misrouted"  // There's a path, but some or all packets are sent where they're lost.
  cut_off       | "cut off"  // No working path goes up and then down to the rack.
}

// The racks to which one rack loses traffic.
pub data Losses { misrouted: BitSet, cut_off: BitSet }

pub fn Losses.by(self, cause: Cause) -> read BitSet {
  match cause {
    :misrouted => @misrouted
    :cut_off => @cut_off
  }
}

// Returns each rack's losses. `parents` lists each switch's parents along the cables that work.
pub fn survey(switches: [Switch], parents: [List<Id>], rack_count: Size) -> List<Losses> {
  possible = deliverable(parents, rack_count)
  certain = delivered_going_up(switches, parents, rack_count)
  List.filled_by(rack_count, rack => {
    var misrouted = copy possible[rack]
    misrouted.remove_all(certain[rack])
    Losses { misrouted, cut_off: possible[rack].complement(rack_count) }
  })
}

// Returns the racks to which each switch has a path, whatever the tables say.
fn deliverable(parents: [List<Id>], rack_count: Size) -> List<BitSet> {
  var racks = List.filled(parents.size, BitSet.new())
  for rack in 0..rack_count { racks[rack].add(rack) }
  for id, above in parents {
    for parent in above { racks.edit_two(id, parent, (low, high) => high.add_all(low)) }
  }

  for id, above in reverse parents {
    for parent in above { racks.edit_two(id, parent, (low, high) => low.add_all(high)) }
  }

  racks
}

// Returns the racks to which each switch delivers every packet that comes to it from above.
fn delivered_going_down(switches: [Switch], parents: [List<Id>]) -> List<BitSet> {
  var delivered = List<BitSet>()
  for id, switch in switches {
    var racks = copy switch.report.reach
    for child, report in switch.heard.children {
      var at_risk = copy report.reach
      if parents[child].has(id) { at_risk.remove_all(delivered[child]) }
      racks.remove_all(at_risk)
    }

    delivered.push(racks)
  }

  delivered
}

// Returns the racks to which each switch delivers every packet that may still go up.
fn delivered_going_up(switches: [Switch], parents: [List<Id>], rack_count: Size) -> List<BitSet> {
  var delivered = delivered_going_down(switches, parents)
  for id, switch in reverse switches {
    var sent_up = BitSet.new(), lost = BitSet.new()
    for parent, offer in switch.heard.parents {
      var racks = if offer.has_default() {
        offer.racks().complement(rack_count)
      } else {
        copy offer.racks()
      }

      sent_up.add_all(racks)
      if parents[id].has(parent) { racks.remove_all(delivered[parent]) }
      lost.add_all(racks)
    }

    sent_up.remove_all(switch.report.reach)
    sent_up.remove_all(lost)
    delivered[id].add_all(sent_up)
  }

  delivered
}
