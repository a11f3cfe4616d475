// What's proved of a whole network, mostly once its news has settled, for any wiring and any
// faults.
//
// Everywhere here, `parents` lists each switch's parents along the cables that really work.
part proofs/guarantees

import ./delivery {
  always_arrives, can_deliver, choices_lead_to_choices, keeps_to_choices, reaches,
}
import ./drained { may_cross }
import ./forwarding {
  Heading, has_choice_up, leads_down, leads_up, sends_up, takes_default, uses_child, uses_parent,
}
import ./network { Network }
import ./route_sets { default_route }
import ./settled {
  has_crossed, have_ordered_neighbors, is_active_top, is_settled, is_up_to_date,
  settling_orders_neighbors,
}
import ./switch { Switch, is_listed_by_parent }
import ./traffic { Survey }
import ./wiring { Id, Part, is_wired_down }

// No switch sends traffic to a parent that can't deliver it while another can.
pub proof fn no_parent_is_wrongly_trusted(
  switches: [Switch],
  parents: [List<Id>],
  id: Id,
  rack: Id,
  able: Id,
) {
  require is_settled(switches, parents), id < switches.size
  require parents[id].has(able), can_deliver(switches, parents, able, rack)
  claim if forwarding.step(switches[id], rack, :up) is :up(chosen) {
    every parent in chosen {
      parents[id].has(parent) and can_deliver(switches, parents, parent, rack)
    }
  }

  offer_is_complete(switches, parents, able, rack)
  prove has_crossed(switches, id, able) and has_choice_up(switches[id], rack)
  prove every parent: Id {
    if leads_up(switches[id], parent, rack) {
      parents[id].has(parent) and can_deliver(switches, parents, parent, rack)
    }
  } by {
    chosen_parent_delivers(switches, parents, id, rack, able, parent)
  }
}

// A switch that has to send a packet up uses every parent that can deliver it, unless it shuns it.
pub proof fn no_parent_is_wrongly_avoided(
  switches: [Switch],
  parents: [List<Id>],
  id: Id,
  rack: Id,
  able: Id,
) {
  require is_settled(switches, parents), id < switches.size
  require parents[id].has(able), can_deliver(switches, parents, able, rack)
  require not reaches(switches, parents, id, rack)
  claim forwarding.step(switches[id], rack, :up) is :up(chosen)
    and (chosen.has(able) or switches[id].drains.shuns_parent(able, switches[able].offer, rack))

  prove has_crossed(switches, id, able)

  reach_is_true(switches, parents, id, rack)
  offer_is_complete(switches, parents, able, rack)
}

pub spec fn is_undrained(switches: [Switch]) -> Bool {
  every switch in switches { switch.drains.are_lifted() }
}

// With nothing drained, no route is a last resort, so no switch shuns a choice.
pub proof fn only_drains_make_last_resorts(
  switches: [Switch],
  parents: [List<Id>],
  id: Id,
  route: Int,
) {
  require is_settled(switches, parents), is_undrained(switches), id < switches.size
  claim not switches[id].offer.last_resorts.has(route)
  decreases switches.size - id

  prove is_up_to_date(switches, parents, id)

  no_last_resorts_below(switches, parents, id, route)
  prove every parent, offer in switches[id].heard.parents { not offer.last_resorts.has(route) } by {
    only_drains_make_last_resorts(switches, parents, parent, route)
  }
}

// A switch that's above a rack sends its packets down, and only to children that lead to it.
pub proof fn packets_descend_to_their_rack(
  switches: [Switch],
  parents: [List<Id>],
  id: Id,
  rack: Id,
  heading: Heading,
) {
  require is_settled(switches, parents), id < switches.size, reaches(switches, parents, id, rack)
  claim match forwarding.step(switches[id], rack, heading) {
    :deliver => switches[id].role == :rack(rack)
    :down(chosen) => chosen.size > 0 and every child in chosen {
      child < id and parents[child].has(id) and reaches(switches, parents, child, rack)
    }
    :up(_) | :drop => false
  }

  reach_is_true(switches, parents, id, rack)
  prove every child: Id {
    if leads_down(switches[id], child, rack) {
      child < id and parents[child].has(id) and reaches(switches, parents, child, rack)
    }
  }
}

// Traffic is lost only where there's no path, whichever of its choices each switch takes.
pub proof fn packets_arrive_if_they_can(switches: [Switch], parents: [List<Id>], id: Id, rack: Id) {
  require is_settled(switches, parents), can_deliver(switches, parents, id, rack)
  claim always_arrives(switches, parents, id, rack, :up)

  climbing_packets_arrive(switches, parents, id, rack)
}

// An entry for a rack that some top switch reaches loses no packet, even at a later switch.
pub proof fn entries_deliver(switches: [Switch], parents: [List<Id>], id: Id, rack: Id, top: Id) {
  require is_settled(switches, parents), id < switches.size, top < switches.size
  require switches[top].role is :top, reaches(switches, parents, top, rack)
  require forwarding.table_of(switches[id]).has_entry(rack)
  claim always_arrives(switches, parents, id, rack, :up)

  reach_is_true(switches, parents, top, rack)
  prove is_active_top(switches[top]) and is_up_to_date(switches, parents, id)
  offer_is_sound(switches, parents, id, rack)
  packets_arrive_if_they_can(switches, parents, id, rack)
}

// No packet that has a working path takes a default route for want of a choice, so that way of
// sending it has no say in what a drained part carries.
pub proof fn working_paths_keep_to_choices(survey: Survey, parents: [List<Id>]) {
  require survey.network.has_working_parents(parents), is_settled(survey.network.switches, parents)
  claim keeps_to_choices(survey.network.switches, survey.paths())

  switches = survey.network.switches
  paths = survey.paths()
  prove is_settled(switches, survey.parents())
  offers_need_no_default(switches, parents)
  prove every source, racks in paths {
    every rack: Id {
      if racks.has(rack) { switches[source].offer.covers(rack) }
    }
  } by {
    offer_is_complete(switches, survey.parents(), source, rack)
  }
}

// Settled or not, traffic that's counted as cut off really is lost.
pub proof fn no_packet_arrives_without_a_path(
  switches: [Switch],
  parents: [List<Id>],
  id: Id,
  rack: Id,
) {
  require not can_deliver(switches, parents, id, rack)
  claim not always_arrives(switches, parents, id, rack, :up)

  arrival_shows_path(switches, parents, id, rack)
}

pub spec fn is_rack(switches: [Switch], rack: Int) -> Bool {
  any id in 0..switches.size { switches[id].role is :rack(own) and own == rack }
}

// Every way up leads to the top, and every top switch reaches every rack.
pub spec fn is_whole(switches: [Switch], parents: [List<Id>]) -> Bool {
  parents.size == switches.size
    and (any rack: Int { is_rack(switches, rack) })
    and every id in 0..switches.size {
      if switches[id].role is :top {
        every rack: Int {
          if is_rack(switches, rack) { reaches(switches, parents, id, rack) }
        }
      } else {
        parents[id].size > 0
      }
    }
}

// After full repair, undraining and settling, no exceptions remain, in what a switch advertises or
// in its table.
pub proof fn no_exceptions_remain_after_repair(
  network: Network,
  parents: [List<Id>],
  id: Id,
  rack: Id,
) {
  require every part: Part { not network.is_broken(part) }
  require network.has_working_parents(parents), is_settled(network.switches, parents)
  require is_undrained(network.switches), id < network.switches.size
  claim not network.switches[id].offer.is_exceptional()
  claim not forwarding.table_of(network.switches[id]).exceptions.has(rack)

  repair_makes_whole(network, parents)
  no_exceptions_remain(network.switches, parents, id, rack)
}

// Nor is any traffic lost then, even if some parts are still drained.
pub proof fn nothing_is_lost_after_repair(
  network: Network,
  parents: [List<Id>],
  source: Id,
  rack: Id,
) {
  require every part: Part { not network.is_broken(part) }
  require network.has_working_parents(parents), is_settled(network.switches, parents)
  require source < network.wiring.rack_count, rack < network.wiring.rack_count
  claim always_arrives(network.switches, parents, source, rack, :up)

  repair_makes_whole(network, parents)
  prove network.switches[rack].role == :rack(rack)
  all_can_deliver(network.switches, parents, source, rack)
  packets_arrive_if_they_can(network.switches, parents, source, rack)
}

// A whole network has no exceptions, even if some of its spare cables are still broken.
pub proof fn no_exceptions_remain(switches: [Switch], parents: [List<Id>], id: Id, rack: Id) {
  require is_settled(switches, parents), is_whole(switches, parents), id < switches.size
  require is_undrained(switches)
  claim not switches[id].offer.is_exceptional()
  claim not forwarding.table_of(switches[id]).exceptions.has(rack)

  all_have_defaults(switches, parents, id)
  prove every other in 0..switches.size {
    every route: Int { not switches[other].offer.last_resorts.has(route) }
  } by {
    only_drains_make_last_resorts(switches, parents, other, route)
  }

  prove is_up_to_date(switches, parents, id)
  prove every parent, offer in switches[id].heard.parents {
    offer.has_default() and offer.covers(rack)
  } by {
    all_is_offered(switches, parents, parent, rack)
  }
}

// The packet would always arrive, even if each switch dropped those that it has no choices for.
pub spec fn arrives_unaided(
  switches: [Switch],
  parents: [List<Id>],
  id: Int,
  rack: Id,
  heading: Heading,
) -> Bool {
  decreases if heading is :up { 2 * switches.size - id } else { id }

  if not (0 <= id < switches.size and parents.size == switches.size) { return false }
  switch = switches[id]
  if switch.role == :rack(rack) { return true }
  if switch.report.reach.has(rack) {
    every child, _ in switch.heard.children {
      if uses_child(switch, child, rack) {
        child < id
          and parents[child].has(id)
          and arrives_unaided(switches, parents, child, rack, :down)
      }
    }
  } else {
    heading is :up and has_choice_up(switch, rack) and every parent, _ in switch.heard.parents {
      if uses_parent(switch, parent, rack) {
        id < parent < switches.size
          and parents[id].has(parent)
          and arrives_unaided(switches, parents, parent, rack, :up)
      }
    }
  }
}

// Settled or not, taking the default route loses no packet that would have arrived without it.
pub proof fn default_route_loses_nothing(
  switches: [Switch],
  parents: [List<Id>],
  id: Id,
  rack: Id,
  heading: Heading,
) {
  require arrives_unaided(switches, parents, id, rack, heading)
  claim always_arrives(switches, parents, id, rack, heading)
  decreases if heading is :up { 2 * switches.size - id } else { id }

  prove every child in 0..id {
    if arrives_unaided(switches, parents, child, rack, :down) {
      always_arrives(switches, parents, child, rack, :down)
    }
  } by {
    default_route_loses_nothing(switches, parents, child, rack, :down)
  }

  prove every parent in id + 1..switches.size {
    if heading is :up and arrives_unaided(switches, parents, parent, rack, :up) {
      always_arrives(switches, parents, parent, rack, :up)
    }
  } by {
    default_route_loses_nothing(switches, parents, parent, rack, :up)
  }
}

// The two have the same choices, and the first uses them all, as it would if nothing were drained.
pub spec fn differ_only_in_shunning(plain: Switch, other: Switch) -> Bool {
  plain.role == other.role and every id: Id, rack: Id {
    uses_child(plain, id, rack) == leads_down(other, id, rack)
      and uses_parent(plain, id, rack) == leads_up(other, id, rack)
      and uses_parent(plain, id, default_route) == leads_up(other, id, default_route)
  }
}

// Settled or not, shunning loses no packet that would have arrived without it.
pub proof fn shunning_loses_nothing(
  plain: [Switch],
  shunning: [Switch],
  parents: [List<Id>],
  id: Id,
  rack: Id,
  heading: Heading,
) {
  require plain.size == shunning.size
  require every other, switch in plain { differ_only_in_shunning(switch, shunning[other]) }
  require always_arrives(plain, parents, id, rack, heading)
  claim always_arrives(shunning, parents, id, rack, heading)
  decreases if heading is :up { 2 * plain.size - id } else { id }

  shunning_narrows_step(plain[id], shunning[id], rack, heading)
  prove every child in 0..id {
    if always_arrives(plain, parents, child, rack, :down) {
      always_arrives(shunning, parents, child, rack, :down)
    }
  } by {
    shunning_loses_nothing(plain, shunning, parents, child, rack, :down)
  }

  prove every parent in id + 1..plain.size {
    if heading is :up and always_arrives(plain, parents, parent, rack, :up) {
      always_arrives(shunning, parents, parent, rack, :up)
    }
  } by {
    shunning_loses_nothing(plain, shunning, parents, parent, rack, :up)
  }
}

// The switches' choices, shunned or not, give a path to the rack that avoids every drained part.
pub spec fn has_clear_path(switches: [Switch], id: Int, rack: Id, heading: Heading) -> Bool {
  decreases if heading is :up { 2 * switches.size - id } else { id }

  if not 0 <= id < switches.size or switches[id].drains.on_switch { return false }
  switch = switches[id]
  if switch.role == :rack(rack) { return true }
  if switch.report.reach.has(rack) {
    any child in 0..id {
      leads_down(switch, child, rack)
        and not switch.drains.on_cables.has(child)
        and has_clear_path(switches, child, rack, :down)
    }
  } else {
    heading is :up and any parent in id + 1..switches.size {
      leads_up(switch, parent, rack)
        and not switch.drains.on_cables.has(parent)
        and has_clear_path(switches, parent, rack, :up)
    }
  }
}

pub spec fn is_drained(switches: [Switch], part: Part) -> Bool {
  match part {
    :switch(id) => id < switches.size and switches[id].drains.on_switch
    :cable(lower, upper) => lower < upper < switches.size
      and switches[lower].drains.on_cables.has(upper)
      and switches[upper].drains.on_cables.has(lower)
  }
}

// A pair crosses no drained part if it has a path that avoids them all.
pub proof fn clear_paths_are_taken(
  network: Network,
  parents: [List<Id>],
  source: Id,
  rack: Id,
  part: Part,
) {
  require network.has_working_parents(parents), is_settled(network.switches, parents)
  require has_clear_path(network.switches, source, rack, :up), is_drained(network.switches, part)
  claim not may_cross(network.switches, part, source, rack, :up)

  settling_orders_neighbors(network, parents)
  clear_route_is_preferred(network.switches, parents, source, rack, :up)
  preferred_route_is_clear(network.switches, parents, part, source, rack, :up)
}
