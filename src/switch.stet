// The rules that each switch follows. A switch knows its own role, its own drains and what its
// neighbors have told it, and nothing else about the network.
import bitset { BitSet }
import ./news { News, Offer, Report, is_same_offer, is_same_report }
import ./route_sets { RouteSet }
import ./shunning { Drains }
import ./wiring { Id }

pub type Role = rack(Id) | middle | top

pub type Input =
  | heard(from: Id, News)
  | lost(neighbor: Id)
  | switch_drain(is_set: Bool)
  | cable_drain(neighbor: Id, is_set: Bool)

// Which of the things that a switch says have changed, and so have to be sent again, and whether
// its routes may have.
pub data Changes { report: Bool, offer: Bool, routes: Bool }

// The latest news from each neighbor whose link is thought to work.
pub data Heard {
  children: Map<Id, Frozen<Report>> = Map(),
  parents: Map<Id, Frozen<Offer>> = Map(),
  peers: Map<Id, Frozen<Report>> = Map(),
}

// What a switch says depends only on what it holds now, so no fault can leave a trace behind.
pub type Switch {
  pub readonly role: Role,
  pub readonly drains: Drains,
  pub readonly heard: Heard,
  pub readonly fully_shunned: RouteSet,  // The routes for which it has choices, and shuns them all.
  pub readonly report: Frozen<Report>,
  pub readonly offer: Frozen<Offer>,
}
  claim is_right_report(@report, @role, @heard)
  claim if @role is :top {
    is_right_at_top(@offer.routes, @report, @heard)
  } else {
    is_right_below_top(@offer.routes, @report.reach, @heard)
  }
  claim every route: Int {
    @fully_shunned.has(route) == @drains.shuns_all(@heard, @report.reach, route)
  }
  claim has_right_last_resorts(@report, @offer, @role, @drains, @fully_shunned)

pub spec fn is_listed_by_parent(heard: Heard, rack: Int) -> Bool {
  any _, offer in heard.parents { not offer.has_default() and offer.covers(rack) }
}

pub spec fn is_right_report(report: Report, role: Role, heard: Heard) -> Bool {
  every rack: Int {
    report.reach.has(rack)
        == ((role is :rack(own) and own == rack)
          or any _, child in heard.children { child.reach.has(rack) })
      and report.known.has(rack)
        == (report.reach.has(rack)
          or is_listed_by_parent(heard, rack)
          or any _, child in heard.children { child.known.has(rack) })
  }
}

// A top switch offers the racks that it reaches, and by default, those that nobody knows of.
pub spec fn is_right_at_top(offer: RouteSet, report: Report, heard: Heard) -> Bool {
  offer.has_default() == (any rack: Int { report.reach.has(rack) }) and every rack: Int {
    offer.has(rack)
      == (report.reach.has(rack)
        or (offer.has_default()
          and not report.known.has(rack)
          and every _, peer in heard.peers { not peer.known.has(rack) }))
  }
}

// A lower switch passes an exception on just when all its parents are affected, unless it reaches
// the rack itself.
pub spec fn is_right_below_top(offer: RouteSet, reach: BitSet, heard: Heard) -> Bool {
  offer.has_default() == (any _, above in heard.parents { above.has_default() })
    and every rack: Int {
      offer.has(rack) == (reach.has(rack) or any _, above in heard.parents { above.covers(rack) })
    }
}

// A route is a last resort if the switch is drained, or if it shuns all its choices for it.
pub spec fn has_right_last_resorts(
  report: Report,
  offer: Offer,
  role: Role,
  drains: Drains,
  fully_shunned: RouteSet,
) -> Bool {
  every route: Int {
    offer.last_resorts.has(route)
        == (if drains.on_switch { offer.covers(route) } else { fully_shunned.has(route) })
      and report.last_resorts.has(route)
        == (role is not :top and report.reach.has(route) and offer.last_resorts.has(route))
  }
}

// Where a neighbor stands, as seen from a switch.
pub type Side = child | peer | parent

pub spec fn Heard.news(self, side: Side, neighbor: Id) -> News? {
  match side {
    :child => if @children.get(neighbor) is some(report) { :from_child(report) } else { none }
    :peer => if @peers.get(neighbor) is some(report) { :from_peer(report) } else { none }
    :parent => if @parents.get(neighbor) is some(offer) { :from_parent(offer) } else { none }
  }
}

pub spec fn side_of(news: News) -> Side {
  match news {
    :from_child(_) => :child
    :from_peer(_) => :peer
    :from_parent(_) => :parent
  }
}

// The last thing that a neighbor said, unless it has been lost since.
pub spec fn latest_news(before: Heard, inputs: [Input], side: Side, neighbor: Id) -> News? {
  last = inputs.last() else return before.news(side, neighbor)
  match last {
    :heard(from, news) if from == neighbor and side_of(news) == side => news
    :lost(lost) if lost == neighbor => none
    else => latest_news(before, inputs[..inputs.size - 1], side, neighbor)
  }
}

// The last setting of the drain on the cable to a neighbor, or if that's none, on the switch.
pub spec fn latest_drain(before: Drains, inputs: [Input], neighbor: Id?) -> Bool {
  last = inputs.last() else return before.is_set(neighbor)
  match last {
    :switch_drain(is_set) if neighbor is none => is_set
    :cable_drain(other, is_set) if neighbor == other => is_set
    else => latest_drain(before, inputs[..inputs.size - 1], neighbor)
  }
}

// The two send each packet the same way.
pub spec fn has_same_routes(a: Switch, b: Switch) -> Bool {
  a.role == b.role
    and identical(a.drains, b.drains)
    and identical(a.fully_shunned, b.fully_shunned)
    and identical(a.report, b.report)
    and identical(a.heard.children, b.heard.children)
    and identical(a.heard.parents, b.heard.parents)
}

// Returns a switch that has just started, and has heard nothing.
pub fn Switch.new(role: Role, drains: Drains = Drains {}) -> Switch {
  claim result.role == role and identical(result.drains, drains)
  claim every side: Side, neighbor: Id { result.heard.news(side, neighbor) is none }

  heard = Heard {}
  (report, offer, fully_shunned) = decide(role, drains, heard)
  Switch { role, drains, heard, fully_shunned, report: Frozen.of(report), offer: Frozen.of(offer) }
}

// Takes in everything that arrived at one instant, in order.
pub fn Switch.receive(edit self, inputs: [Input]) -> ignorable Changes {
  claim @role == old @role
  claim every side: Side, neighbor: Id {
    identical(@heard.news(side, neighbor), latest_news(old @heard, inputs, side, neighbor))
  }

  claim every neighbor: Id? {
    @drains.is_set(neighbor) == latest_drain(old @drains, inputs, neighbor)
  }

  // A change that went unreported would leave neighbors out of date, and reporting one that didn't
  // happen could keep news going round forever.
  claim result.report == not is_same_report(@report, old @report)
  claim result.offer == not is_same_offer(@offer, old @offer)
  claim result.routes or has_same_routes(self, old self)

  // A top switch hears of each change from hundreds of peers, and nearly all of that news makes no
  // difference to it, since the racks in question are known to some peer both before and after.
  in_question = racks_in_question(inputs, @report, @heard)
  were_known = in_question is some(racks) and is_known_to_peers(racks, @heard)
  for done, input in inputs {
    invariant every side: Side, neighbor: Id {
      identical(
        @heard.news(side, neighbor),
        latest_news(old @heard, inputs[..done], side, neighbor),
      )
    }

    invariant if in_question is some(racks) { differ_only_in(racks, @report, @heard, old @heard) }

    @heard.record(input)
    @drains.record(input)
  }

  if were_known and in_question is some(racks) and is_known_to_peers(racks, @heard) {
    return Changes { report: false, offer: false, routes: false }
  }

  (report, offer, fully_shunned) = decide(@role, @drains, @heard)
  changes = Changes {
    report: not report.says_same(@report),
    offer: not offer.says_same(@offer),
    routes: true,
  }

  @fully_shunned = fully_shunned
  @report = Frozen.of(report)
  @offer = Frozen.of(offer)
  changes
}

spec fn Heard.peer_knows(self, peer: Id, rack: Int) -> Bool {
  @peers.get(peer) is some(report) and report.known.has(rack)
}

// The two differ only in what peers know of these racks, or of those that the switch itself knows.
spec fn differ_only_in(racks: BitSet, own: Report, a: Heard, b: Heard) -> Bool {
  identical(a.children, b.children)
    and identical(a.parents, b.parents)
    and every peer: Id, rack: Int {
      racks.has(rack) or own.known.has(rack) or a.peer_knows(peer, rack) == b.peer_knows(peer, rack)
    }
}

// If all the inputs are news from peers, returns the racks that they add or withdraw, apart from
// those that the switch itself knows.
fn racks_in_question(inputs: [Input], own: Report, heard: Heard) -> BitSet? {
  claim if result is some(racks) {
    every input in inputs {
      input is :heard(peer, :from_peer(report)) and every rack: Int {
        racks.has(rack)
          or own.known.has(rack)
          or report.known.has(rack) == heard.peer_knows(peer, rack)
      }
    }
  }

  var racks = BitSet.new()
  for input in inputs {
    :heard(peer, :from_peer(report)) = input else return none
    var changed = copy report.known
    if heard.peers.get(peer) is some(before) { changed.toggle_all(before.known) }
    racks.add_all(changed)
  }

  racks.remove_all(own.known)
  racks
}

// Returns true if each of the racks is known to some peer. The first few peers usually settle it.
fn is_known_to_peers(racks: BitSet, heard: Heard) -> Bool {
  claim result == every rack: Int {
    if racks.has(rack) {
      any _, peer in heard.peers { peer.known.has(rack) }
    }
  }

  var unknown = copy racks
  for _, peer in heard.peers {
    invariant every rack: Int {
      unknown.has(rack)
        == (racks.has(rack)
          and every id, done in heard.peers { _rest.has(id) or not done.known.has(rack) })
    }

    if unknown.is_empty() { return true }
    unknown.remove_all(peer.known)
  }

  unknown.is_empty()
}

// Returns the routes that the parents offer between them.
pub fn Heard.offered_from_above(self) -> RouteSet {
  claim every route: Int {
    result.has(route) == any _, offer in @parents { offer.covers(route) }
  }

  var routes = RouteSet.new()
  for _, offer in @parents {
    invariant every route: Int {
      routes.has(route) == any id, done in @parents { not _rest.has(id) and done.covers(route) }
    }

    routes = routes.union(offer.routes)

    // The first parent or two usually offer every route, and then the rest can add nothing.
    if routes is :all_but(missing) and missing.is_empty() { break }
  }

  routes
}

fn Heard.record(edit self, input: Input) {
  match input {
    :heard(child, :from_child(report)) => @children[child] = report
    :heard(peer, :from_peer(report)) => @peers[peer] = report
    :heard(parent, :from_parent(offer)) => @parents[parent] = offer
    :lost(neighbor) => {
      @children.swap_remove(neighbor)
      @peers.swap_remove(neighbor)
      @parents.swap_remove(neighbor)
    }
    :switch_drain(_) | :cable_drain(_, _) => {}
  }
}

// Works out what a switch says, and which routes are fully shunned. Drains decide only
// which routes are last resorts, and never which routes there are.
fn decide(role: Role, drains: Drains, heard: Heard) -> (Report, Offer, RouteSet) {
  var report = make_report(role, heard)
  routes = if role is :top { compare_reach(report, heard) } else { pass_on(report.reach, heard) }
  fully_shunned = drains.fully_shunned(heard, report.reach)
  offer = Offer { routes, last_resorts: if drains.on_switch { routes } else { fully_shunned } }
  if role is not :top { report.last_resorts = offer.last_resorts.among(report.reach) }
  (report, offer, fully_shunned)
}

fn make_report(role: Role, heard: Heard) -> Report {
  claim is_right_report(result, role, heard) and result.last_resorts.is_empty()

  var reach = BitSet.new()
  if role is :rack(own) { reach.add(own) }
  for _, child in heard.children {
    invariant every rack: Int {
      reach.has(rack)
        == ((role is :rack(own) and own == rack)
          or any id, done in heard.children { not _rest.has(id) and done.reach.has(rack) })
    }

    reach.add_all(child.reach)
  }

  var known = copy reach
  for _, child in heard.children {
    invariant every rack: Int {
      known.has(rack)
        == (reach.has(rack)
          or any id, done in heard.children { not _rest.has(id) and done.known.has(rack) })
    }

    known.add_all(child.known)
  }

  known.add_all(offered_without_default(heard))
  Report { reach, known }
}

fn offered_without_default(heard: Heard) -> BitSet {
  claim every rack: Int { result.has(rack) == is_listed_by_parent(heard, rack) }

  var racks = BitSet.new()
  for _, offer in heard.parents {
    if not offer.has_default() { racks.add_all(offer.racks()) }
  }

  racks
}

// The rule for a top switch: its exceptions are the racks that the top level knows of, and that it
// doesn't reach.
fn compare_reach(own: Report, heard: Heard) -> RouteSet {
  claim is_right_at_top(result, own, heard)

  // Without this, a switch that has just started would attract traffic before it has any routes.
  if own.reach.is_empty() { return :only(BitSet.new()) }

  var missing = copy own.known
  for _, peer in heard.peers {
    invariant every rack: Int {
      missing.has(rack)
        == (own.known.has(rack)
          or any id, done in heard.peers { not _rest.has(id) and done.known.has(rack) })
    }

    missing.add_all(peer.known)
  }

  missing.remove_all(own.reach)
  :all_but(missing)
}

// The rule for a lower switch: its exceptions are the racks that it doesn't reach, and that none of
// its parents offers.
fn pass_on(reach: BitSet, heard: Heard) -> RouteSet {
  claim is_right_below_top(result, reach, heard)

  heard.offered_from_above().union(:only(reach))
}
