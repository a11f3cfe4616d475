// The rules that each switch follows. A switch knows its own role and what its neighbors have told
// it, and nothing else about the network.
import bitset { BitSet }
import ./news { News, Offer, Report }
import ./wiring { Id }

pub type Role = rack(Id) | middle | top

pub type Input = heard(from: Id, News) | lost(neighbor: Id)

// Which of the things that a switch says have changed, and so have to be sent again.
pub data Changes { report: Bool, offer: Bool }

// The latest news from each neighbor whose link is thought to work.
pub data Heard {
  children: Map<Id, Frozen<Report>> = Map(),
  parents: Map<Id, Frozen<Offer>> = Map(),
  peers: Map<Id, Frozen<Report>> = Map(),
}

pub type Switch {
  pub readonly role: Role,
  pub readonly heard: Heard,
  pub readonly report: Frozen<Report>,
  pub readonly offer: Frozen<Offer>,
}

// Returns a switch that has just started, and has heard nothing.
pub fn Switch.new(role: Role) -> Switch { Switch.knowing(role, Heard {}) }

// What a switch says depends only on what it holds now, so no fault can leave a trace behind.
fn Switch.knowing(role: Role, take heard: Heard) -> Switch {
  report = make_report(role, heard)
  offer = if role is :top { compare_reach(report, heard) } else { pass_on(report.reach, heard) }
  Switch { role, heard, report: Frozen.of(report), offer: Frozen.of(offer) }
}

// Takes in everything that arrived at one instant, in order.
pub fn Switch.receive(edit self, inputs: [Input]) -> ignorable Changes {
  var heard = copy @heard
  for input in inputs { heard.record(input) }
  before = replace(edit self, Switch.knowing(@role, heard))
  Changes {
    report: not @report.says_same(before.report),
    offer: not @offer.says_same(before.offer),
  }
}

fn Heard.record(edit self, input: Input) {
  match input {
    :heard(child, :from_child(report)) => @children[child] = report
    :heard(peer, :from_peer(report)) => @peers[peer] = report
    :heard(parent, :from_parent(offer)) => @parents[parent] = offer
    :lost(neighbor) => {
      @children.swap_remove(neighbor)
      @peers.swap_remove(neighbor)
      @parents.swap_remove(neighbor)
    }
  }
}

fn make_report(role: Role, heard: Heard) -> Report {
  var reach = BitSet.new()
  if role is :rack(own) { reach.add(own) }
  for _, child in heard.children { reach.add_all(child.reach) }

  var known = copy reach
  for _, child in heard.children { known.add_all(child.known) }
  known.add_all(offered_without_default(heard))
  Report { reach, known }
}

fn offered_without_default(heard: Heard) -> BitSet {
  var racks = BitSet.new()
  for _, offer in heard.parents {
    if not offer.has_default() { racks.add_all(offer.racks()) }
  }

  racks
}

// The rule for a top switch: its exceptions are the racks that the top level knows of, and that it
// doesn't reach.
fn compare_reach(own: Report, heard: Heard) -> Offer {
  // Without this, a switch that has just started would attract traffic before it has any routes.
  if own.reach.is_empty() { return :only(BitSet.new()) }

  var missing = copy own.known
  for _, peer in heard.peers { missing.add_all(peer.known) }
  missing.remove_all(own.reach)
  :all_but(missing)
}

// The rule for a lower switch: its exceptions are the racks that it doesn't reach, and that none of
// its parents offers.
fn pass_on(reach: BitSet, heard: Heard) -> Offer {
  var listed = offered_without_default(heard)
  listed.add_all(reach)
  var missing = shared_exceptions(heard) else return :only(listed)
  missing.remove_all(listed)
  :all_but(missing)
}

// Returns the exceptions that all the parents' default routes share, or none if there are no such
// routes.
fn shared_exceptions(heard: Heard) -> BitSet? {
  var common = BitSet.new(), has_default = false
  for _, offer in heard.parents {
    if not offer.has_default() { continue }
    if has_default { common.retain_all(offer.racks()) } else { common.add_all(offer.racks()) }
    has_default = true
  }

  if has_default { common } else { none }
}
