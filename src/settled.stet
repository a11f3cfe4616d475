// What it means for news to have settled, and a check of that for the simulation to run.
//
// Everywhere here, `parents` lists each switch's parents along the cables that really work.
import ./network { Network }
import ./news { is_same_offer, is_same_report }
import ./switch { Switch }
import ./wiring { Id }

// Each switch holds the latest news from just the neighbors that it's linked to.
pub spec fn is_settled(switches: [Switch], parents: [List<Id>]) -> Bool {
  parents.size == switches.size
    and every id in 0..switches.size { is_up_to_date(switches, parents, id) }
}

pub spec fn is_up_to_date(switches: [Switch], parents: [List<Id>], id: Int) -> Bool {
  0 <= id < switches.size
    and parents.size == switches.size
    and (every parent in parents[id] { has_crossed(switches, id, parent) })
    and (every parent, _ in switches[id].heard.parents { parents[id].has(parent) })
    and (every child, _ in switches[id].heard.children { child < id and parents[child].has(id) })
    and (every peer, report in switches[id].heard.peers {
      peer < switches.size and is_same_report(report, switches[peer].report)
    })
    and if is_active_top(switches[id]) {
      every peer in 0..switches.size {
        if peer != id and is_active_top(switches[peer]) { switches[id].heard.peers.has(peer) }
      }
    }
}

// Each end of a cable has heard what the other says.
pub spec fn has_crossed(switches: [Switch], child: Int, parent: Int) -> Bool {
  0 <= child < parent < switches.size
    and switches[child].role is not :top
    and switches[child].heard.parents.get(parent) is some(offer)
    and is_same_offer(offer, switches[parent].offer)
    and switches[parent].heard.children.get(child) is some(report)
    and is_same_report(report, switches[child].report)
}

// A top switch that has failed, or reaches no rack, takes no part in the comparison.
pub fn is_active_top(switch: Switch) -> Bool { switch.role is :top and switch.offer.has_default() }

// Carrying the news isn't proved, so a run calls this whenever the network is quiet, to check what
// the proofs about settled news assume.
pub fn assert_settled(switches: [Switch], parents: [List<Id>]) {
  claim is_settled(switches, parents)

  if not check_settled(switches, parents) {
    panic("the network is quiet, but a switch's news is out of date")
  }
}

fn check_settled(switches: [Switch], parents: [List<Id>]) -> Bool {
  claim if result { is_settled(switches, parents) }

  if parents.size != switches.size { return false }
  var tops = List<Id>()
  for id, switch in switches {
    if is_active_top(switch) { tops.push(id) }
  }

  for id in 0..switches.size {
    if not check_up_to_date(switches, parents, tops, id) { return false }
  }

  true
}

fn check_up_to_date(switches: [Switch], parents: [List<Id>], tops: [Id], id: Id) -> Bool {
  require id < switches.size and parents.size == switches.size
  proved require every top, switch in switches {
    if is_active_top(switch) { tops.has(top) }
  }

  claim if result { is_up_to_date(switches, parents, id) }

  heard = switches[id].heard
  if is_active_top(switches[id]) and not tops.all(top => top == id or heard.peers.has(top)) {
    return false
  }

  parents[id].all(parent => check_crossed(switches, id, parent))
    and heard.parents.all((parent, _) => parents[id].has(parent))
    and heard.children.all((child, _) => child < id and parents[child].has(id))
    and heard.peers.all(
      (peer, report) => peer < switches.size and report.says_same(switches[peer].report)
    )
}

fn check_crossed(switches: [Switch], child: Id, parent: Id) -> Bool {
  claim if result { has_crossed(switches, child, parent) }

  if not child < parent < switches.size or switches[child].role is :top { return false }
  offer = switches[child].heard.parents.get(parent) else return false
  report = switches[parent].heard.children.get(child) else return false
  offer.says_same(switches[parent].offer) and report.says_same(switches[child].report)
}

// Each switch's children come before it, and its parents after. A rack switch has no children.
pub spec fn have_ordered_neighbors(switches: [Switch]) -> Bool {
  every id, switch in switches {
    (every child, _ in switch.heard.children { child < id and switch.role is not :rack(_) })
      and every parent, _ in switch.heard.parents { id < parent < switches.size }
  }
}

pub proof fn settling_orders_neighbors(network: Network, parents: [List<Id>]) {
  require network.has_working_parents(parents), is_settled(network.switches, parents)
  claim have_ordered_neighbors(network.switches)
}
