// Works out which traffic would be lost at each instant. It follows the packets for all racks at
// once, as sets, by the same rules as `forwarding.step`.
import bitset { BitSet }
import ./network { Activity, Network }
import ./news { same_racks }
import ./switch { Switch }
import ./wiring { Id }

pub table Cause | label: Str {
  misrouted     | "misrouted"  // There's a path, but some or all packets are sent where they're lost.
  cut_off       | "cut off"  // No working path goes up and then down to the rack.
}

// The racks to which one rack loses traffic.
pub data Losses { misrouted: BitSet, cut_off: BitSet }

pub fn Losses.by(self, cause: Cause) -> read BitSet {
  match cause {
    :misrouted => @misrouted
    :cut_off => @cut_off
  }
}

// Each list has an item for each switch. An instant's news seldom matters to many switches, so the
// sets are kept, and worked out again only where they may have changed.
pub type Survey {
  rack_count: Size,
  parents: List<List<Id>>,   // Its parents along the cables that work.
  children: List<List<Id>>,  // Its children along the cables that work.
  possible: List<BitSet>,    // The racks to which it has a path.
  going_down: List<BitSet>,  // The racks to which it delivers every packet from above.
  going_up: List<BitSet>,    // The racks to which it delivers every packet from below.
}

pub fn Survey.new(network: Network, rack_count: Size) -> Survey {
  parents = network.working_parents()
  var children = List.filled(parents.size, List<Id>())
  for id, above in parents {
    for parent in above { children[parent].push(id) }
  }

  var survey = Survey {
    rack_count,
    children,
    possible: deliverable(parents, rack_count),
    going_down: List.filled(parents.size, BitSet.new()),
    going_up: List.filled(parents.size, BitSet.new()),
    parents,
  }

  survey.refresh(network.switches, List.filled(network.switches.size, true))
  survey
}

// This has to be called after every instant.
pub fn Survey.update(edit self, network: Network, activity: Activity) {
  if activity.has_faults {
    self = Survey.new(network, @rack_count)
    return
  }

  var is_stale = List.filled(network.switches.size, false)
  for id in activity.informed { is_stale[id] = true }
  @refresh(network.switches, is_stale)
}

// Returns each rack's losses.
pub fn Survey.losses(self) -> List<Losses> {
  List.filled_by(@rack_count, rack => {
    var misrouted = copy @possible[rack]
    misrouted.remove_all(@going_up[rack])
    Losses { misrouted, cut_off: @possible[rack].complement(@rack_count) }
  })
}

// Works out the stale switches' sets, and passes any difference on, first up and then down.
fn Survey.refresh(edit self, switches: [Switch], take is_stale: List<Bool>) {
  for id, switch in switches {
    if not is_stale[id] { continue }
    racks = @delivered_going_down(id, switch)
    if same_racks(racks, @going_down[id]) { continue }
    @going_down[id] = racks
    for parent in @parents[id] { is_stale[parent] = true }
  }

  for id, switch in reverse switches {
    if not is_stale[id] { continue }
    racks = @delivered_going_up(id, switch)
    if same_racks(racks, @going_up[id]) { continue }
    @going_up[id] = racks
    for child in @children[id] { is_stale[child] = true }
  }
}

fn Survey.delivered_going_down(self, id: Id, switch: Switch) -> BitSet {
  var delivered = copy switch.report.reach
  for child, report in switch.heard.children {
    var lost = copy report.reach
    if @parents[child].has(id) { lost.remove_all(@going_down[child]) }
    delivered.remove_all(lost)
  }

  delivered
}

fn Survey.delivered_going_up(self, id: Id, switch: Switch) -> BitSet {
  var delivered = BitSet.new(), lost = BitSet.new()
  for parent, offer in switch.heard.parents {
    var sent = if offer.has_default() {
      offer.racks().complement(@rack_count)
    } else {
      copy offer.racks()
    }

    delivered.add_all(sent)
    if @parents[id].has(parent) { sent.remove_all(@going_up[parent]) }
    lost.add_all(sent)
  }

  delivered.remove_all(lost)

  // Packets for the racks below are sent down, whatever the parents offer.
  delivered.remove_all(switch.report.reach)
  delivered.add_all(@going_down[id])
  delivered
}

// Returns the racks to which each switch has a path, whatever the tables say.
fn deliverable(parents: [List<Id>], rack_count: Size) -> List<BitSet> {
  var racks = List.filled(parents.size, BitSet.new())
  for rack in 0..rack_count { racks[rack].add(rack) }
  for id, above in parents {
    for parent in above { racks.edit_two(id, parent, (low, high) => high.add_all(low)) }
  }

  for id, above in reverse parents {
    for parent in above { racks.edit_two(id, parent, (low, high) => low.add_all(high)) }
  }

  racks
}
