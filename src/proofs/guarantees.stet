// The steps behind the guarantees. Most go by induction, up or down the levels.
part of guarantees

proof fn reach_is_true(switches: [Switch], parents: [List<Id>], id: Id, rack: Int) {
  require is_settled(switches, parents), id < switches.size
  claim switches[id].report.reach.has(rack) == reaches(switches, parents, id, rack)
  decreases id

  prove every child in 0..id {
    if parents[child].has(id) {
      has_crossed(switches, child, id)
        and switches[child].report.reach.has(rack) == reaches(switches, parents, child, rack)
    }
  } by {
    reach_is_true(switches, parents, child, rack)
  }
}

// An offer never leaves out a rack that the switch can deliver to.
proof fn offer_is_complete(switches: [Switch], parents: [List<Id>], id: Id, rack: Int) {
  require is_settled(switches, parents),
    id < switches.size,
    can_deliver(switches, parents, id, rack)
  claim switches[id].offer.covers(rack)
  decreases switches.size - id

  reach_is_true(switches, parents, id, rack)
  prove every parent in parents[id] {
    if can_deliver(switches, parents, parent, rack) { switches[id].offer.covers(rack) }
  } by {
    offer_is_complete(switches, parents, parent, rack)
  }
}

// A switch has choices for each rack that it offers, unless it's at the top, and has no default
// route to take.
proof fn offers_need_no_default(switches: [Switch], parents: [List<Id>]) {
  require is_settled(switches, parents)
  claim every id in 0..switches.size {
    every rack: Id {
      if switches[id].offer.covers(rack) { not takes_default(switches[id], rack) }
    }
  }

  claim choices_lead_to_choices(switches)
}

spec fn is_known_at_top(switches: [Switch], rack: Int) -> Bool {
  any top in 0..switches.size {
    is_active_top(switches[top]) and switches[top].report.known.has(rack)
  }
}

// An offer promises too much only by default, and only for a rack that the top hasn't heard of.
proof fn offer_is_sound(switches: [Switch], parents: [List<Id>], id: Id, rack: Int) {
  require is_settled(switches, parents), id < switches.size, switches[id].offer.covers(rack)
  require is_known_at_top(switches, rack) or not switches[id].offer.has_default()
  claim can_deliver(switches, parents, id, rack)
  decreases switches.size - id

  prove is_up_to_date(switches, parents, id)

  reach_is_true(switches, parents, id, rack)
  prove every parent, offer in switches[id].heard.parents {
    if offer.covers(rack) { can_deliver(switches, parents, id, rack) }
  } by {
    offer_is_sound(switches, parents, parent, rack)
  }
}

// What a switch with a default route knows of rises to the top.
proof fn knowledge_rises(switches: [Switch], parents: [List<Id>], id: Id, rack: Int) {
  require is_settled(switches, parents), id < switches.size
  require switches[id].offer.has_default(), switches[id].report.known.has(rack)
  claim is_known_at_top(switches, rack)
  decreases switches.size - id

  prove every parent, offer in switches[id].heard.parents {
    if offer.has_default() { is_known_at_top(switches, rack) }
  } by {
    prove has_crossed(switches, id, parent)
    knowledge_rises(switches, parents, parent, rack)
  }
}

// The top has heard of each rack that a switch with a default route can deliver to.
proof fn deliverable_is_known(switches: [Switch], parents: [List<Id>], id: Id, rack: Int) {
  require is_settled(switches, parents), id < switches.size
  require switches[id].offer.has_default(), can_deliver(switches, parents, id, rack)
  claim is_known_at_top(switches, rack)
  decreases switches.size - id

  reach_is_true(switches, parents, id, rack)
  if switches[id].report.known.has(rack) {
    knowledge_rises(switches, parents, id, rack)
  } else {
    prove every parent in parents[id] {
      if can_deliver(switches, parents, parent, rack) { is_known_at_top(switches, rack) }
    } by {
      offer_is_complete(switches, parents, parent, rack)
      deliverable_is_known(switches, parents, parent, rack)
    }
  }
}

proof fn chosen_parent_delivers(
  switches: [Switch],
  parents: [List<Id>],
  id: Id,
  rack: Id,
  able: Id,
  chosen: Id,
) {
  require is_settled(switches, parents), id < switches.size, leads_up(switches[id], chosen, rack)
  require parents[id].has(able), can_deliver(switches, parents, able, rack)
  claim parents[id].has(chosen) and can_deliver(switches, parents, chosen, rack)

  prove has_crossed(switches, id, chosen) and has_crossed(switches, id, able)

  if switches[chosen].offer.has_default() { deliverable_is_known(switches, parents, id, rack) }
  offer_is_sound(switches, parents, chosen, rack)
}

proof fn no_last_resorts_below(switches: [Switch], parents: [List<Id>], id: Id, rack: Int) {
  require is_settled(switches, parents), is_undrained(switches), id < switches.size
  claim if switches[id].report.reach.has(rack) { not switches[id].offer.last_resorts.has(rack) }
  decreases id

  prove every child, report in switches[id].heard.children {
    not report.last_resorts.has(rack)
  } by {
    prove has_crossed(switches, child, id)
    no_last_resorts_below(switches, parents, child, rack)
  }
}

proof fn all_have_defaults(switches: [Switch], parents: [List<Id>], id: Id) {
  require is_settled(switches, parents), is_whole(switches, parents), id < switches.size
  claim switches[id].offer.has_default()
  decreases switches.size - id

  if switches[id].role is :top {
    prove every rack: Int {
      if is_rack(switches, rack) { switches[id].report.reach.has(rack) }
    } by {
      reach_is_true(switches, parents, id, rack)
    }
  } else {
    all_have_defaults(switches, parents, parents[id][0])
  }
}

proof fn only_racks_are_known(switches: [Switch], parents: [List<Id>], id: Id, rack: Int) {
  require is_settled(switches, parents), is_whole(switches, parents), id < switches.size
  require switches[id].report.known.has(rack)
  claim is_rack(switches, rack)
  decreases id

  prove is_up_to_date(switches, parents, id)
  prove every parent, offer in switches[id].heard.parents { offer.has_default() } by {
    all_have_defaults(switches, parents, parent)
  }

  prove every child, report in switches[id].heard.children {
    if report.reach.has(rack) or report.known.has(rack) { is_rack(switches, rack) }
  } by {
    only_racks_are_known(switches, parents, child, rack)
  }
}

proof fn all_is_offered(switches: [Switch], parents: [List<Id>], id: Id, rack: Int) {
  require is_settled(switches, parents), is_whole(switches, parents), id < switches.size
  claim switches[id].offer.covers(rack)
  decreases switches.size - id

  prove is_up_to_date(switches, parents, id)

  if switches[id].role is :top {
    reach_is_true(switches, parents, id, rack)
    prove every other in 0..switches.size {
      if switches[other].report.known.has(rack) { is_rack(switches, rack) }
    } by {
      only_racks_are_known(switches, parents, other, rack)
    }
  } else {
    all_is_offered(switches, parents, parents[id][0], rack)
  }
}

proof fn repair_makes_whole(network: Network, parents: [List<Id>]) {
  require network.has_working_parents(parents), every part: Part { not network.is_broken(part) }
  claim is_whole(network.switches, parents)

  every_cable_works(network, parents)
  prove is_rack(network.switches, 0)
  prove every id, switch in network.switches {
    every rack: Int {
      if switch.role is :top and is_rack(network.switches, rack) {
        reaches(network.switches, parents, id, rack)
      }
    }
  } by {
    wired_racks_are_reached(network, parents, id, rack)
  }
}

proof fn every_cable_works(network: Network, parents: [List<Id>]) {
  require network.has_working_parents(parents), every part: Part { not network.is_broken(part) }
  claim every cable in network.wiring.cables { parents[cable.lower].has(cable.upper) }
}

proof fn wired_racks_are_reached(network: Network, parents: [List<Id>], id: Id, rack: Int) {
  require network.has_working_parents(parents), every part: Part { not network.is_broken(part) }
  require id < network.switches.size, 0 <= rack < network.wiring.rack_count
  require is_wired_down(network.wiring.cables, id, rack)
  claim reaches(network.switches, parents, id, rack)
  decreases id

  every_cable_works(network, parents)
  prove every cable in network.wiring.cables {
    if cable.upper == id and is_wired_down(network.wiring.cables, cable.lower, rack) {
      reaches(network.switches, parents, id, rack)
    }
  } by {
    wired_racks_are_reached(network, parents, cable.lower, rack)
  }
}

proof fn descending_packets_arrive(
  switches: [Switch],
  parents: [List<Id>],
  id: Id,
  rack: Id,
  heading: Heading,
) {
  require is_settled(switches, parents), reaches(switches, parents, id, rack)
  claim always_arrives(switches, parents, id, rack, heading)
  decreases id

  packets_descend_to_their_rack(switches, parents, id, rack, heading)
  prove every child in 0..id {
    if reaches(switches, parents, child, rack) {
      always_arrives(switches, parents, child, rack, :down)
    }
  } by {
    descending_packets_arrive(switches, parents, child, rack, :down)
  }
}

proof fn climbing_packets_arrive(switches: [Switch], parents: [List<Id>], id: Id, rack: Id) {
  require is_settled(switches, parents), can_deliver(switches, parents, id, rack)
  claim always_arrives(switches, parents, id, rack, :up)
  decreases switches.size - id

  if reaches(switches, parents, id, rack) {
    descending_packets_arrive(switches, parents, id, rack, :up)
  } else if parents[id].first_where(parent => can_deliver(switches, parents, parent, rack))
      is some(able) {
    no_parent_is_wrongly_avoided(switches, parents, id, rack, able)
    no_parent_is_wrongly_trusted(switches, parents, id, rack, able)
    prove every parent in parents[id] {
      if can_deliver(switches, parents, parent, rack) {
        id < parent < switches.size and always_arrives(switches, parents, parent, rack, :up)
      }
    } by {
      climbing_packets_arrive(switches, parents, parent, rack)
    }
  }
}

proof fn descent_shows_path(switches: [Switch], parents: [List<Id>], id: Id, rack: Id) {
  claim if always_arrives(switches, parents, id, rack, :down) {
    reaches(switches, parents, id, rack)
  }

  decreases id

  if id < switches.size
      and forwarding.step(switches[id], rack, :down) is :down(chosen)
      and chosen[0] < id {
    descent_shows_path(switches, parents, chosen[0], rack)
  }
}

proof fn arrival_shows_path(switches: [Switch], parents: [List<Id>], id: Id, rack: Id) {
  claim if always_arrives(switches, parents, id, rack, :up) {
    can_deliver(switches, parents, id, rack)
  }

  decreases switches.size - id

  if id < switches.size {
    match forwarding.step(switches[id], rack, :up) {
      :down(chosen) => descent_shows_path(switches, parents, chosen[0], rack)
      :up(chosen) => if id < chosen[0] < switches.size {
        arrival_shows_path(switches, parents, chosen[0], rack)
      }
      :deliver | :drop => {}
    }
  }
}

proof fn all_can_deliver(switches: [Switch], parents: [List<Id>], id: Id, rack: Id) {
  require is_settled(switches, parents), is_whole(switches, parents)
  require id < switches.size, is_rack(switches, rack)
  claim can_deliver(switches, parents, id, rack)
  decreases switches.size - id

  if switches[id].role is not :top { all_can_deliver(switches, parents, parents[id][0], rack) }
}

proof fn same_choice_up(plain: Switch, other: Switch, rack: Id) {
  require differ_only_in_shunning(plain, other), not plain.report.reach.has(rack)
  claim has_choice_up(plain, rack) == has_choice_up(other, rack)

  if has_choice_up(plain, rack) { forwarding.some_choice_is_used(plain, rack) }
  prove every id, offer in other.heard.parents {
    if offer.covers(rack) { leads_up(other, id, rack) and uses_parent(plain, id, rack) }
  }
}

proof fn shunning_narrows_step(plain: Switch, other: Switch, rack: Id, heading: Heading) {
  require differ_only_in_shunning(plain, other)
  claim match forwarding.step(plain, rack, heading) {
    :deliver => forwarding.step(other, rack, heading) is :deliver
    :down(all) => forwarding.step(other, rack, heading) is :down(used)
      and every id in used { all.has(id) }
    :up(all) => forwarding.step(other, rack, heading) is :up(used)
      and every id in used { all.has(id) }
    :drop => true
  }

  if forwarding.step(plain, rack, heading) is :down(all) { prove leads_down(other, all[0], rack) }
  if forwarding.step(plain, rack, heading) is :up(all) {
    same_choice_up(plain, other, rack)
    prove leads_up(other, all[0], rack) or leads_up(other, all[0], default_route)
  }

  if forwarding.step(other, rack, heading) is :down(used) { prove uses_child(plain, used[0], rack) }
}

// A switch that has a clear path to a rack doesn't call it a last resort.
proof fn clear_route_is_preferred(
  switches: [Switch],
  parents: [List<Id>],
  id: Id,
  rack: Id,
  heading: Heading,
) {
  require is_settled(switches, parents),
    have_ordered_neighbors(switches),
    has_clear_path(switches, id, rack, heading)
  claim prefers(switches[id], rack)
  decreases if heading is :up { 2 * switches.size - id } else { id }

  prove is_up_to_date(switches, parents, id)

  switch = switches[id]
  prove every child in 0..id {
    if leads_down(switch, child, rack)
        and not switch.drains.on_cables.has(child)
        and has_clear_path(switches, child, rack, :down) {
      not switch.fully_shunned.has(rack)
    }
  } by {
    prove has_crossed(switches, child, id)
    clear_route_is_preferred(switches, parents, child, rack, :down)
  }

  prove every parent in id + 1..switches.size {
    if heading is :up
        and not switch.report.reach.has(rack)
        and leads_up(switch, parent, rack)
        and not switch.drains.on_cables.has(parent)
        and has_clear_path(switches, parent, rack, :up) {
      not switch.fully_shunned.has(rack)
    }
  } by {
    prove has_crossed(switches, id, parent)
    clear_route_is_preferred(switches, parents, parent, rack, :up)
  }

  prove not switch.fully_shunned.has(rack)
}

spec fn prefers(switch: Switch, rack: Id) -> Bool {
  switch.offer.covers(rack) and not switch.offer.last_resorts.has(rack)
}

// Packets that follow a route which isn't a last resort meet no drained part.
proof fn preferred_route_is_clear(
  switches: [Switch],
  parents: [List<Id>],
  part: Part,
  id: Id,
  rack: Id,
  heading: Heading,
) {
  require is_settled(switches, parents), is_drained(switches, part), id < switches.size
  require prefers(switches[id], rack)
  claim not may_cross(switches, part, id, rack, heading)
  decreases if heading is :up { 2 * switches.size - id } else { id }

  prove is_up_to_date(switches, parents, id) and not switches[id].fully_shunned.has(rack)
  prove not takes_default(switches[id], rack)
  prove every child in 0..id {
    if uses_child(switches[id], child, rack) {
      not part.is_crossed(id, child) and not may_cross(switches, part, child, rack, :down)
    }
  } by {
    prove has_crossed(switches, child, id)
    preferred_route_is_clear(switches, parents, part, child, rack, :down)
  }

  prove every parent in id + 1..switches.size {
    if heading is :up and uses_parent(switches[id], parent, rack) {
      not part.is_crossed(id, parent) and not may_cross(switches, part, parent, rack, :up)
    }
  } by {
    prove has_crossed(switches, id, parent)
    preferred_route_is_clear(switches, parents, part, parent, rack, :up)
  }
}
