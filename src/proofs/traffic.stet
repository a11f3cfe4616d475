// Why the survey is right. Each switch's sets follow from its neighbors' by one hop, and if that's
// so for every switch, they're true of whole paths.
part of traffic

spec fn is_upward(parents: [List<Id>]) -> Bool {
  every id, above in parents {
    every parent in above { id < parent < parents.size }
  }
}

spec fn lists_children(children: [List<Id>], parents: [List<Id>]) -> Bool {
  children.size == parents.size and every id, above in parents {
    every parent in above { parent < children.size and children[parent].has(id) }
  }
}

spec fn lists_paths(sets: [BitSet], switches: [Switch], parents: [List<Id>]) -> Bool {
  sets.size == switches.size and every id, set in sets {
    every rack: Int { set.has(rack) == can_deliver(switches, parents, id, rack) }
  }
}

spec fn Deliveries.is_linked(self) -> Bool {
  is_upward(@parents)
    and lists_children(@children, @parents)
    and @going_down.size == @parents.size
    and @going_up.size == @parents.size
}

spec fn child_delivers(
  parents: [List<Id>],
  going_down: [BitSet],
  id: Int,
  child: Id,
  rack: Int,
) -> Bool {
  child < parents.size
    and child < going_down.size
    and parents[child].has(id)
    and going_down[child].has(rack)
}

spec fn parent_delivers(above: [Id], going_up: [BitSet], parent: Id, rack: Int) -> Bool {
  parent < going_up.size and above.has(parent) and going_up[parent].has(rack)
}

spec fn goes_down(
  parents: [List<Id>],
  going_down: [BitSet],
  id: Int,
  switch: Switch,
  rack: Int,
) -> Bool {
  (switch.role is :rack(own) and own == rack)
    or (switch.report.reach.has(rack) and every child, _ in switch.heard.children {
      not uses_child(switch, child, rack) or child_delivers(parents, going_down, id, child, rack)
    })
}

// The switch uses some parents for the route, and they all deliver to the rack.
spec fn route_delivers(
  above: [Id],
  going_up: [BitSet],
  switch: Switch,
  route: Int,
  rack: Int,
) -> Bool {
  (any parent, _ in switch.heard.parents { uses_parent(switch, parent, route) })
    and every parent, _ in switch.heard.parents {
      not uses_parent(switch, parent, route) or parent_delivers(above, going_up, parent, rack)
    }
}

spec fn goes_up(above: [Id], going_up: [BitSet], below: BitSet, switch: Switch, rack: Int) -> Bool {
  below.has(rack)
    or (not switch.report.reach.has(rack)
      and (route_delivers(above, going_up, switch, rack, rack)
        or (not has_choice_up(switch, rack)
          and route_delivers(above, going_up, switch, default_route, rack))))
}

// A set is fresh if working it out again from the neighbors' sets would change nothing.
spec fn Deliveries.is_fresh_going_down(self, id: Int, switch: Switch) -> Bool {
  0 <= id < @going_down.size and every rack in 0..@rack_count {
    @going_down[id].has(rack) == goes_down(@parents, @going_down, id, switch, rack)
  }
}

spec fn Deliveries.is_fresh_going_up(self, id: Int, switch: Switch) -> Bool {
  0 <= id < @going_up.size
    and id < @going_down.size
    and id < @parents.size
    and every rack in 0..@rack_count {
      @going_up[id].has(rack) == goes_up(@parents[id], @going_up, @going_down[id], switch, rack)
    }
}

spec fn Deliveries.is_fresh(self, switches: [Switch]) -> Bool {
  switches.size == @parents.size and every id, switch in switches {
    @is_fresh_going_down(id, switch) and @is_fresh_going_up(id, switch)
  }
}

proof fn going_down_is_true(deliveries: Deliveries, switches: [Switch], id: Id, rack: Id) {
  require deliveries.is_linked(),
    deliveries.is_fresh(switches),
    id < switches.size,
    rack < deliveries.rack_count
  claim deliveries.going_down[id].has(rack)
    == always_arrives(switches, deliveries.parents, id, rack, :down)
  decreases id

  prove deliveries.is_fresh_going_down(id, switches[id])
  prove every child: Id {
    if deliveries.going_down[id].has(rack)
        and switches[id].role != :rack(rack)
        and uses_child(switches[id], child, rack) {
      child < id and child_delivers(deliveries.parents, deliveries.going_down, id, child, rack)
    }
  }

  prove every child in 0..id {
    deliveries.going_down[child].has(rack)
      == always_arrives(switches, deliveries.parents, child, rack, :down)
  } by {
    going_down_is_true(deliveries, switches, child, rack)
  }
}

proof fn going_up_is_true(deliveries: Deliveries, switches: [Switch], id: Id, rack: Id) {
  require deliveries.is_linked(),
    deliveries.is_fresh(switches),
    id < switches.size,
    rack < deliveries.rack_count
  claim deliveries.going_up[id].has(rack)
    == always_arrives(switches, deliveries.parents, id, rack, :up)
  decreases switches.size - id

  goes_up_follows_step(
    deliveries.parents[id],
    deliveries.going_up,
    deliveries.going_down[id],
    switches[id],
    rack,
  )
  going_down_is_true(deliveries, switches, id, rack)
  prove every parent in id + 1..switches.size {
    deliveries.going_up[parent].has(rack)
      == always_arrives(switches, deliveries.parents, parent, rack, :up)
  } by {
    going_up_is_true(deliveries, switches, parent, rack)
  }
}

proof fn goes_up_follows_step(
  above: [Id],
  going_up: [BitSet],
  below: BitSet,
  switch: Switch,
  rack: Id,
) {
  claim goes_up(above, going_up, below, switch, rack)
    == (below.has(rack)
      or (forwarding.step(switch, rack, :up) is :up(chosen)
        and every parent in chosen { parent_delivers(above, going_up, parent, rack) }))

  route = if has_choice_up(switch, rack) { Int(rack) } else { default_route }
  if forwarding.step(switch, rack, :up) is :up(chosen) {
    prove every parent: Id { chosen.has(parent) == uses_parent(switch, parent, route) }
    prove uses_parent(switch, chosen[0], route)
  }
}

proof fn every_set_is_true(deliveries: Deliveries, switches: [Switch]) {
  require deliveries.is_linked(), deliveries.is_fresh(switches)
  claim every id in 0..switches.size {
    every rack in 0..deliveries.rack_count {
      deliveries.going_up[id].has(rack)
        == always_arrives(switches, deliveries.parents, id, rack, :up)
    }
  } by {
    going_up_is_true(deliveries, switches, id, rack)
  }
}

proof fn only_racks_have_paths(network: Network, parents: [List<Id>]) {
  claim every id in 0..network.switches.size {
    every rack: Id {
      if can_deliver(network.switches, parents, id, rack) { rack < network.wiring.rack_count }
    }
  } by {
    path_ends_at_rack(network, parents, id, rack)
  }
}

proof fn path_ends_at_rack(network: Network, parents: [List<Id>], id: Id, rack: Id) {
  require can_deliver(network.switches, parents, id, rack)
  claim rack < network.wiring.rack_count
  decreases network.switches.size - id

  if reaches(network.switches, parents, id, rack) {
    reach_ends_at_rack(network, parents, id, rack)
  } else {
    prove every parent in id + 1..network.switches.size {
      if can_deliver(network.switches, parents, parent, rack) { rack < network.wiring.rack_count }
    } by {
      path_ends_at_rack(network, parents, parent, rack)
    }
  }
}

proof fn reach_ends_at_rack(network: Network, parents: [List<Id>], id: Id, rack: Id) {
  require reaches(network.switches, parents, id, rack)
  claim rack < network.wiring.rack_count
  decreases id

  prove every child in 0..id {
    if reaches(network.switches, parents, child, rack) { rack < network.wiring.rack_count }
  } by {
    reach_ends_at_rack(network, parents, child, rack)
  }
}

proof fn paths_ignore_news(before: Network, after: Network, parents: [List<Id>]) {
  require identical(before.wiring, after.wiring)
  claim every id in 0..after.switches.size {
    every rack: Int {
      can_deliver(before.switches, parents, id, rack)
        == can_deliver(after.switches, parents, id, rack)
    }
  } by {
    same_paths(before.switches, after.switches, parents, id, rack)
  }
}

spec fn have_same_roles(a: [Switch], b: [Switch]) -> Bool {
  a.size == b.size and every id in 0..a.size { a[id].role == b[id].role }
}

proof fn same_paths(a: [Switch], b: [Switch], parents: [List<Id>], id: Id, rack: Int) {
  require have_same_roles(a, b), id < a.size
  claim can_deliver(a, parents, id, rack) == can_deliver(b, parents, id, rack)
  decreases a.size - id

  prove every parent in id + 1..a.size {
    can_deliver(a, parents, parent, rack) == can_deliver(b, parents, parent, rack)
  } by {
    same_paths(a, b, parents, parent, rack)
  }
}
