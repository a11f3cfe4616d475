// The simulated network, which carries news between the switches and lets faults happen.
//
// A working link delivers news in order. A link that breaks loses the news that's on it. Both ends
// notice each change to a link after the detection time, and when it's back they start afresh.
// transit.stet decides when news arrives, and when it's lost.
part transit

import sorted { SortedMap }
import ./faults { Fault }
import ./lines { Delay }
import ./news { News }
import ./switch { Changes, Input, Role, Switch, has_same_routes }
import ./wiring { CableNumbers, Id, Part, Wiring }

pub data Timing {
  delay: Delay,      // How long news takes on a link that has no delay of its own.
  detect: Duration,  // How long a switch takes to notice a change to a link.
}

// A cable, or else the management link between two top switches.
data Link {
  lower: Id,
  upper: Id,
  is_cable: Bool,
  delay: Duration,
  is_cut: Bool = false,
  status: Status = :broken,
}

type Status =
  | broken                         // It's cut, or one of its switches isn't running.
  | opening(noticed_at: Duration)  // It works, but its switches haven't noticed yet.
  | open(first_serial: Int)        // It carries the messages from this one on.

fn Link.is_working(self) -> Bool { @status is not :broken }

spec fn Link.is_cable_between(self, lower: Id, upper: Id) -> Bool {
  @is_cable and @lower == lower and @upper == upper
}

fn Link.other_end(self, id: Id) -> Id {
  if id == @lower { @upper } else { @lower }
}

// Offers go down cables. Reports go up them, and both ways between top switches.
fn Link.is_offer_from(self, sender: Id) -> Bool { @is_cable and sender == @upper }

// A change to a link, which its switches have yet to notice.
data Notice { link: Size, is_working: Bool }

// What happened in one instant.
pub data Activity {
  has_failures_or_repairs: Bool,
  rerouted: List<Id>,    // The switches whose routes news, a lost link or a drain may have changed.
  new_offers: List<Id>,  // The switches whose offers changed.
}

// Unless a part failed or was repaired, the same cables work, and only the rerouted switches have
// new routes.
pub spec fn Activity.accounts_for(self, before: Network, after: Network) -> Bool {
  identical(after.wiring, before.wiring)
    and if not @has_failures_or_repairs {
      (every part: Part { after.is_broken(part) == before.is_broken(part) })
        and every id, switch in after.switches {
          @rerouted.has(id) or has_same_routes(switch, before.switches[id])
        }
    }
}

pub type Network {
  pub readonly switches: List<Switch>,
  pub readonly is_running: List<Bool>,
  pub readonly now: Duration = 0s,
  pub readonly message_count: Int = 0,
  pub readonly wiring: ProofOnly<Wiring>,
  timing: Timing,
  waits_until: List<Duration>,  // No news reaches a switch before its time here.
  links: List<Link>,            // The cables come first, in the wiring's order.
  links_of: List<List<Size>>,   // The positions of each switch's links, in that order.
  cable_numbers: Frozen<CableNumbers>,
  notices: Notices,
  in_transit: SortedMap<Duration, List<Message>> = SortedMap.new(),
  next_serial: Int = 0,
}
  claim has_roles(@switches, @wiring) and @is_running.size == @switches.size
  claim has_links(@links, @wiring) and lists_links(@links_of, @links, @switches.size)
  claim identical(@cable_numbers, @wiring.cable_numbers)
  claim every link in @links { link.is_refreshed(@is_running) }

type Notices = SortedMap<Duration, List<Notice>>

// What each switch has to take in at one instant.
type Inboxes = Map<Id, List<Input>>

inline fn post(edit inboxes: Inboxes, to: Id, take input: Input) {
  inboxes.get_or_insert(to, []).push(input)
}

pub spec fn has_roles(switches: [Switch], wiring: Wiring) -> Bool {
  switches.size == wiring.nodes.size and every id, switch in switches {
    match switch.role {
      :rack(own) => own == id and wiring.nodes[id].level == 0
      :middle => wiring.nodes[id].level != 0 and wiring.nodes[id].level != wiring.top_level
      :top => wiring.nodes[id].level == wiring.top_level
    }
  }
}

spec fn has_links(links: [Link], wiring: Wiring) -> Bool {
  links.size >= wiring.cables.size and every number, link in links {
    link.is_cable == (number < wiring.cables.size)
      and if number < wiring.cables.size {
        link.lower == wiring.cables[number].lower and link.upper == wiring.cables[number].upper
      }
  }
}

spec fn lists_links(links_of: [List<Size>], links: [Link], switch_count: Int) -> Bool {
  links_of.size == switch_count and every number, link in links {
    link.lower < switch_count
      and link.upper < switch_count
      and links_of[link.lower].has(number)
      and links_of[link.upper].has(number)
  }
}

spec fn Link.is_refreshed(self, is_running: [Bool]) -> Bool {
  @is_working()
    == (not @is_cut and is_running.get(@lower) == true and is_running.get(@upper) == true)
}

pub spec fn Network.is_broken(self, part: Part) -> Bool {
  match part {
    :cable(lower, upper) => any link in @links {
      link.is_cable_between(lower, upper) and link.is_cut
    }
    :switch(id) => id < @is_running.size and not @is_running[id]
  }
}

// A part is broken if it has failed since it was last repaired. Drains have no say in that.
pub spec fn is_broken_after(was_broken: Bool, faults: [Fault], part: Part) -> Bool {
  last = faults.last() else return was_broken
  if last.part == part and last.action is :failure | :repair { return last.action is :failure }
  is_broken_after(was_broken, faults[..faults.size - 1], part)
}

// The wiring has a cable between the two switches, and none of the three is broken.
pub spec fn Network.has_working_cable(self, lower: Id, upper: Id) -> Bool {
  not @is_broken(:switch(lower))
    and not @is_broken(:switch(upper))
    and not @is_broken(:cable(lower, upper))
    and any cable in @wiring.cables { cable.lower == lower and cable.upper == upper }
}

pub spec fn Network.has_working_parents(self, parents: [List<Id>]) -> Bool {
  parents.size == @switches.size and every id, above in parents {
    every parent: Id { above.has(parent) == @has_working_cable(id, parent) }
  }
}

// Starts all the switches, lets their news settle, and then sets the clock to zero.
pub fn Network.new(wiring: Wiring, timing: Timing) -> Network {
  claim identical(result.wiring, wiring)
  claim every part: Part { not result.is_broken(part) }

  var links = make_links(wiring, timing.delay), notices: Notices = SortedMap.new()
  is_running = List.filled(wiring.nodes.size, true)
  for number, edit link in links {
    link.refresh(number, is_running, timing.detect, edit notices)
  }

  var network = Network {
    switches: List.filled_by(wiring.nodes.size, id => Switch.new(role_of(id, wiring))),
    is_running,
    wiring: proof_only(wiring),
    timing,
    waits_until: List.filled(wiring.nodes.size, 0s),
    links_of: list_links(links, wiring.nodes.size),
    links,
    cable_numbers: wiring.cable_numbers,
    notices,
  }

  while network.next_time([]) is some(at) { network.advance(at, []) }

  // Settled switches hold the same news whatever the delays were. Starting with equal delays saves
  // each top switch from telling all its peers of every rack as it trickles in.
  for number, cable in wiring.cables {
    if cable.delay is some(delay) { network.links[number].delay = delay }
  }

  network.now = 0s
  network.message_count = 0
  network
}

fn role_of(id: Id, wiring: Wiring) -> Role {
  if id < wiring.rack_count { :rack(id) } else if wiring.is_top(id) { :top } else { :middle }
}

fn make_links(wiring: Wiring, delay: Delay) -> List<Link> {
  claim has_links(result, wiring) and every link in result { not link.is_cut }

  var links = wiring.cables.map(cable => {
    Link { lower: cable.lower, upper: cable.upper, is_cable: true, delay }
  })

  tops = wiring.tops()
  for index, upper in tops {
    for lower in tops[..index] { links.push(Link { lower, upper, is_cable: false, delay }) }
  }

  links
}

// Returns the positions of each switch's links.
fn list_links(links: [Link], switch_count: Size) -> List<List<Size>> {
  claim lists_links(result, links, switch_count)

  var links_of = List.filled(switch_count, List<Size>())
  for number, link in links {
    links_of[link.lower].push(number)
    links_of[link.upper].push(number)
  }

  links_of
}

// Returns true if no news is on its way, and every change has been noticed.
pub fn Network.is_quiet(self) -> Bool { @in_transit.is_empty() and @notices.is_empty() }

// Returns when something next happens, given the faults that are still to come.
pub fn Network.next_time(self, coming: [Fault]) -> Duration? {
  earlier(coming.first()?.at, earlier(@in_transit.first()?.key, @notices.first()?.key))
}

fn earlier(a: Duration?, b: Duration?) -> Duration? {
  if a is some(first) and b is some(second) { min(first, second) } else { a else b }
}

// Returns each switch's parents along the cables that really work, whatever the switches believe.
pub fn Network.working_parents(self) -> List<List<Id>> {
  claim @has_working_parents(result)

  var parents = List.filled(@switches.size, List<Id>())
  cable_count = @links.partition_point(link => link.is_cable)
  for done, link in @links[..cable_count] {
    invariant parents.size == @switches.size and every id, above in parents {
      every parent: Id {
        above.has(parent) == any number in 0..done {
          @links[number].is_working()
            and @links[number].lower == id
            and @links[number].upper == parent
        }
      }
    }

    if link.is_working() { parents[link.lower].push(link.upper) }
  }

  parents
}

// Runs one instant: first its faults, and then all that arrives.
pub fn Network.advance(edit self, at: Duration, faults: [Fault]) -> ignorable Activity {
  require @next_time(faults) == at
  claim result.accounts_for(old self, self)
  claim every part: Part {
    @is_broken(part) == is_broken_after((old self).is_broken(part), faults, part)
  }

  @now = at
  var inboxes: Inboxes = Map()
  has_failures_or_repairs = @apply_faults(faults, edit inboxes)
  repaired = @notice_changes(edit inboxes)
  @deliver_news(edit inboxes)
  (rerouted, new_offers) = @run_switches(inboxes)

  // Links open after the switches have run, so that each end sends its latest news just once.
  for number in repaired { @open(number) }
  @discard_lost_news()
  Activity { has_failures_or_repairs, rerouted, new_offers }
}

// Returns true if any of the faults is a failure or a repair.
fn Network.apply_faults(edit self, faults: [Fault], edit inboxes: Inboxes) -> Bool {
  claim identical(@wiring, old @wiring)
  claim result or identical(self, old self)
  claim every part: Part {
    @is_broken(part) == is_broken_after((old self).is_broken(part), faults, part)
  }

  var has_failures_or_repairs = false
  for fault in faults {
    if fault.action is :drain | :undrain {
      post_drain(fault.part, fault.action is :drain, edit inboxes)
    } else {
      @apply(fault)
      has_failures_or_repairs = true
    }
  }

  has_failures_or_repairs
}

// A drain is a setting, so a switch knows of it at once, even if the part is broken.
fn post_drain(part: Part, is_set: Bool, edit inboxes: Inboxes) {
  match part {
    :switch(id) => post(edit inboxes, id, :switch_drain(is_set))
    :cable(lower, upper) => {
      post(edit inboxes, lower, :cable_drain(upper, is_set))
      post(edit inboxes, upper, :cable_drain(lower, is_set))
    }
  }
}

fn Network.apply(edit self, fault: Fault) {
  proved require fault.action is :failure | :repair
  claim identical(@wiring, old @wiring)
  claim every part: Part {
    @is_broken(part)
      == if part == fault.part { fault.action is :failure } else { (old self).is_broken(part) }
  }

  noticed_at = @now + @timing.detect
  match fault.part {
    :cable(lower, upper) => {
      number = @cable_numbers[(lower, upper)]
      @links[number].is_cut = fault.action is :failure
      @links[number].refresh(number, @is_running, noticed_at, edit @notices)
    }
    :switch(id) => {
      // A switch that fails forgets all that it has heard, but keeps its drains.
      if fault.action is :failure {
        @switches[id] = Switch.new(@switches[id].role, @switches[id].drains)
      } else if @switches[id].role is :top {
        @wait_for_peers(id)
      }

      @is_running[id] = fault.action is :repair
      for number in @links_of[id] {
        @links[number].refresh(number, @is_running, noticed_at, edit @notices)
      }
    }
  }
}

// If the link has just broken or begun to work, has its switches notice that later.
fn Link.refresh(
  edit self,
  number: Size,
  is_running: [Bool],
  noticed_at: Duration,
  edit notices: Notices,
) {
  claim @is_refreshed(is_running)

  is_working = not @is_cut and is_running[@lower] and is_running[@upper]
  if is_working == @is_working() { return }
  @status = if is_working { :opening(noticed_at) } else { :broken }
  notices.get_or_insert(noticed_at, []).push(Notice { link: number, is_working })
}

// Takes the notices that are due. Tells the switches of each break, and returns the repaired links.
fn Network.notice_changes(edit self, edit inboxes: Inboxes) -> List<Size> {
  var repaired = List<Size>()
  for notice in @notices.remove(@now) else [] {
    if notice.is_working {
      repaired.push(notice.link)
    } else {
      link = @links[notice.link]
      post(edit inboxes, link.lower, :lost(link.upper))
      post(edit inboxes, link.upper, :lost(link.lower))
    }
  }

  repaired
}

// Has each switch take in its inbox, and send any news. Returns the switches whose routes may have
// changed, and those whose offers did.
fn Network.run_switches(edit self, inboxes: Inboxes) -> (List<Id>, List<Id>) {
  claim every id, switch in @switches {
    result.0.has(id) or has_same_routes(switch, (old @switches)[id])
  }

  var rerouted = List<Id>(), new_offers = List<Id>()
  for id, inputs in inboxes {
    changes = @switches[id].receive(inputs)
    if changes.routes { rerouted.push(id) }
    if changes.offer { new_offers.push(id) }
    if changes.report or changes.offer { @announce(id, changes) }
  }

  (rerouted, new_offers.sorted())
}

// Sends what has changed at a switch.
fn Network.announce(edit self, sender: Id, changes: Changes) {
  for index in 0..@links_of[sender].size {
    number = @links_of[sender][index]
    if not @links[number].is_cable { break }
    has_news = if @links[number].is_offer_from(sender) { changes.offer } else { changes.report }
    if has_news { @tell_neighbor(sender, number) }
  }

  if changes.report and @switches[sender].role is :top {
    @send(:management_links(sender), :from_peer(@switches[sender].report))
  }
}

// Has both ends of a link start afresh, unless it has broken again since the repair that they're
// noticing.
fn Network.open(edit self, number: Size) {
  if @links[number].status != :opening(@now) { return }
  @links[number].status = :open(@next_serial)
  @tell_neighbor(@links[number].lower, number)
  @tell_neighbor(@links[number].upper, number)
}

// Sends a switch's latest news on one link.
fn Network.tell_neighbor(edit self, sender: Id, number: Size) {
  link = @links[number]
  switch = @switches[sender]
  news: News = if link.is_offer_from(sender) {
    :from_parent(switch.offer)
  } else if link.is_cable {
    :from_child(switch.report)
  } else {
    :from_peer(switch.report)
  }

  via: Via = if sender == link.lower { :from_lower_end(number) } else { :from_upper_end(number) }
  @send(via, news)
}
