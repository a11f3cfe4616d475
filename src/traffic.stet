// Works out which traffic would be lost at each instant. It follows the packets for all racks at
// once, as sets, and is proved to find the same as following each by `forwarding.step` would.
part proofs/traffic

import bitset { BitSet }
import ./delivery { always_arrives, can_deliver, reaches }
import ./forwarding {
  has_choice_up, parents_for, racks_sent_up, sends_up, sent_down, uses_child, uses_parent,
}
import ./network { Activity, Network }
import ./rack_sets { add_to_each, union_of }
import ./route_sets { default_route, same_racks }
import ./switch { Switch }
import ./wiring { Id }

pub table Cause | label: Str {
  misrouted     | "misrouted"  // There's a path, but some or all packets are sent where they're lost.
  cut_off       | "cut off"  // No working path goes up and then down to the rack.
}

// The racks to which one rack loses traffic.
pub data Losses { misrouted: BitSet, cut_off: BitSet }

pub fn Losses.by(self, cause: Cause) -> read BitSet {
  match cause {
    :misrouted => @misrouted
    :cut_off => @cut_off
  }
}

pub spec fn Losses.is_right(
  self,
  switches: [Switch],
  parents: [List<Id>],
  source: Int,
  rack_count: Int,
) -> Bool {
  every rack: Id {
    @cut_off.has(rack) == (rack < rack_count and not can_deliver(switches, parents, source, rack))
      and @misrouted.has(rack)
        == (can_deliver(switches, parents, source, rack)
          and not always_arrives(switches, parents, source, rack, :up))
  }
}

pub type Survey {
  pub readonly network: ProofOnly<Network>,  // The network as it was last surveyed.
  possible: List<BitSet>,                    // The racks to which each switch has a path.
  deliveries: Deliveries,
}
  claim @network.has_working_parents(@deliveries.parents)
  claim @deliveries.rack_count == @network.wiring.rack_count
  claim lists_paths(@possible, @network.switches, @deliveries.parents)
  claim @deliveries.is_linked() and @deliveries.is_fresh(@network.switches)

// Each list has an item for each switch. An instant's news seldom matters to many switches, so the
// sets are kept, and worked out again only where they may have changed.
data Deliveries {
  rack_count: Size,
  parents: List<List<Id>>,   // Its parents along the cables that work.
  children: List<List<Id>>,  // Its children along the cables that work.
  going_down: List<BitSet>,  // The racks to which it delivers every packet from above.
  going_up: List<BitSet>,    // The racks to which it delivers every packet from below.
}

// Returns each switch's parents along the cables that work.
pub fn Survey.parents(self) -> [List<Id>] { @deliveries.parents }

pub fn Survey.new(network: Network, rack_count: Size) -> Survey {
  proved require rack_count == network.wiring.rack_count
  claim identical(result.network, network)

  parents = network.working_parents()
  possible = deliverable(network.switches, parents)
  var deliveries = Deliveries {
    rack_count,
    children: children_by(parents),
    going_down: List.filled(parents.size, BitSet.new()),
    going_up: List.filled(parents.size, BitSet.new()),
    parents,
  }

  deliveries.refresh(network.switches, List.filled(network.switches.size, true))
  Survey { network: proof_only(network), possible, deliveries }
}

// This has to be called after every instant. It returns the racks whose losses may have changed.
pub fn Survey.update(edit self, network: Network, activity: Activity) -> List<Id> {
  proved require activity.accounts_for(@network, network)
  claim identical(@network, network)
  claim every source: Id {
    if source < network.wiring.rack_count and not result.has(source) {
      identical(@losses(source), (old self).losses(source))
    }
  }

  if activity.has_failures_or_repairs {
    self = Survey.new(network, @deliveries.rack_count)
    return List.filled_by(@deliveries.rack_count, rack => rack)
  }

  var is_stale = List.filled(network.switches.size, false)
  mark(edit is_stale, activity.rerouted)
  changed = @deliveries.refresh(network.switches, is_stale)
  proof paths_ignore_news(@network, network, @deliveries.parents)
  @network = proof_only(network)
  changed.filter(id => id < @deliveries.rack_count)
}

// Returns the racks to which one rack loses traffic.
pub fn Survey.losses(self, source: Id) -> Losses {
  require source < @deliveries.rack_count
  claim @network.has_working_parents(@parents())
    and result.is_right(@network.switches, @parents(), source, @network.wiring.rack_count)

  proof every_set_is_true(@deliveries, @network.switches)
  proof only_racks_have_paths(@network, @deliveries.parents)
  var misrouted = copy @possible[source]
  misrouted.remove_all(@deliveries.going_up[source])
  Losses { misrouted, cut_off: @possible[source].complement(@deliveries.rack_count) }
}

// Returns, for each rack, the racks to which it has a working path.
pub fn Survey.paths(self) -> [BitSet] {
  claim result.size == @network.wiring.rack_count
  claim @network.has_working_parents(@parents()) and every source, racks in result {
    every rack: Int {
      racks.has(rack) == can_deliver(@network.switches, @parents(), source, rack)
    }
  }

  @possible[..@deliveries.rack_count]
}

fn children_by(parents: [List<Id>]) -> List<List<Id>> {
  claim lists_children(result, parents)

  var children = List.filled(parents.size, List<Id>())
  for id, above in parents {
    for parent in above { children[parent].push(id) }
  }

  children
}

// Works out the stale switches' sets, and passes any difference on, first up and then down.
// Returns the switches whose sets in `going_up` changed.
fn Deliveries.refresh(
  edit self,
  switches: [Switch],
  take is_stale: List<Bool>,
) -> ignorable List<Id> {
  proved require @is_linked() and switches.size == @parents.size and is_stale.size == switches.size
  proved require every id, switch in switches {
    is_stale[id] or (@is_fresh_going_down(id, switch) and @is_fresh_going_up(id, switch))
  }

  claim @is_linked() and @is_fresh(switches)
  claim @rack_count == old @rack_count and identical(@parents, old @parents)
  claim every id, racks in @going_up { result.has(id) or identical(racks, (old @going_up)[id]) }

  for id, switch in switches {
    invariant @is_linked() and is_stale.size == switches.size
    invariant every other in 0..switches.size {
      if other < id or not is_stale[other] { @is_fresh_going_down(other, switches[other]) }
    }

    // The marks are kept for the second pass, since a change going down can be one going up too.
    invariant every other in 0..switches.size {
      is_stale[other] or @is_fresh_going_up(other, switches[other])
    }

    if not is_stale[id] { continue }
    racks = @delivered_going_down(id, switch)
    if same_racks(racks, @going_down[id]) { continue }
    @going_down[id] = racks
    mark(edit is_stale, @parents[id])
  }

  var changed = List<Id>()
  for id, switch in reverse switches {
    invariant @is_linked() and is_stale.size == switches.size
    invariant every other in 0..switches.size {
      if other >= id or not is_stale[other] { @is_fresh_going_up(other, switches[other]) }
    }

    if not is_stale[id] { continue }
    racks = @delivered_going_up(id, switch)
    if same_racks(racks, @going_up[id]) { continue }
    @going_up[id] = racks
    changed.push(id)
    mark(edit is_stale, @children[id])
  }

  changed
}

fn mark(edit is_stale: [Bool], ids: [Id]) {
  claim every id, is_marked in is_stale { is_marked == ((old is_stale)[id] or ids.has(id)) }

  for id in ids { is_stale[id] = true }
}

fn Deliveries.delivered_going_down(self, id: Id, switch: Switch) -> BitSet {
  proved require @is_linked() and id < @parents.size
  claim every rack in 0..@rack_count {
    result.has(rack) == goes_down(@parents, @going_down, id, switch, rack)
  }

  var delivered = copy switch.report.reach
  for child, report in switch.heard.children {
    invariant every rack: Int {
      delivered.has(rack)
        == (switch.report.reach.has(rack) and every other, _ in switch.heard.children {
          _rest.has(other)
            or not uses_child(switch, other, rack)
            or child_delivers(@parents, @going_down, id, other, rack)
        })
    }

    var lost = sent_down(switch, child, report)
    if @parents[child].has(id) { lost.remove_all(@going_down[child]) }
    delivered.remove_all(lost)
  }

  if switch.role is :rack(own) { delivered.add(own) }
  delivered
}

fn Deliveries.delivered_going_up(self, id: Id, switch: Switch) -> BitSet {
  proved require @is_linked() and id < @parents.size
  claim every rack in 0..@rack_count {
    result.has(rack) == goes_up(@parents[id], @going_up, @going_down[id], switch, rack)
  }

  var delivered = BitSet.new(), lost = BitSet.new()
  for parent, offer in switch.heard.parents {
    invariant every rack in 0..@rack_count {
      delivered.has(rack) == any other, _ in switch.heard.parents {
        not _rest.has(other) and uses_parent(switch, other, rack)
      }
    }

    invariant every rack in 0..@rack_count {
      lost.has(rack) == any other, _ in switch.heard.parents {
        not _rest.has(other)
          and uses_parent(switch, other, rack)
          and not parent_delivers(@parents[id], @going_up, other, rack)
      }
    }

    var sent = racks_sent_up(switch, parent, offer, @rack_count)
    delivered.add_all(sent)
    if @parents[id].has(parent) { sent.remove_all(@going_up[parent]) }
    lost.add_all(sent)
  }

  unoffered = delivered.complement(@rack_count)
  prove every rack in 0..@rack_count {
    if not switch.report.reach.has(rack) and has_choice_up(switch, rack) { delivered.has(rack) }
  } by {
    forwarding.some_choice_is_used(switch, rack)
  }

  delivered.remove_all(lost)
  if not unoffered.is_empty() {
    delivered.add_all(@delivered_by_default(id, switch, unoffered))
  }

  // Packets for the racks below are sent down, whatever the parents offer.
  delivered.remove_all(switch.report.reach)
  delivered.add_all(@going_down[id])
  delivered
}

// Returns those of the racks to which the switch's default route delivers every packet.
fn Deliveries.delivered_by_default(self, id: Id, switch: Switch, take racks: BitSet) -> BitSet {
  proved require @is_linked() and id < @parents.size
  claim every rack: Int {
    result.has(rack)
      == ((old racks).has(rack)
        and route_delivers(@parents[id], @going_up, switch, default_route, rack))
  }

  parents = parents_for(switch, default_route)
  if parents.is_empty() { return BitSet.new() }
  prove every parent in parents {
    switch.heard.parents.has(parent) and uses_parent(switch, parent, default_route)
  }

  prove uses_parent(switch, parents[0], default_route)
  for done, parent in parents {
    invariant every rack: Int {
      racks.has(rack)
        == ((old racks).has(rack)
          and every at in 0..done { parent_delivers(@parents[id], @going_up, parents[at], rack) })
    }

    if racks.is_empty() or not @parents[id].has(parent) { return BitSet.new() }
    racks.retain_all(@going_up[parent])
  }

  racks
}

// Returns the racks to which each switch has a path, whatever the tables say.
fn deliverable(switches: [Switch], parents: [List<Id>]) -> List<BitSet> {
  proved require is_upward(parents) and parents.size == switches.size
  claim lists_paths(result, switches, parents)

  var racks = List.filled(parents.size, BitSet.new())
  for id, above in parents {
    invariant every upper, set in racks {
      every rack: Int {
        set.has(rack)
          == if upper < id {
            reaches(switches, parents, upper, rack)
          } else {
            any lower in 0..id {
              parents[lower].has(upper) and reaches(switches, parents, lower, rack)
            }
          }
      }
    }

    if switches[id].role is :rack(own) { racks[id].add(own) }
    reach = copy racks[id]
    add_to_each(edit racks, above, reach)
  }

  for id, above in reverse parents {
    invariant every other, set in racks {
      every rack: Int {
        set.has(rack)
          == if other < id {
            reaches(switches, parents, other, rack)
          } else {
            can_deliver(switches, parents, other, rack)
          }
      }
    }

    onward = union_of(racks, above)
    racks[id].add_all(onward)
  }

  racks
}
