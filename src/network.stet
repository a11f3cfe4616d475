// The simulated network, which carries news between the switches and lets faults happen.
//
// A working link delivers news in order. A link that breaks loses the news that's on it. Both ends
// notice each change to a link after the detection time, and when it's back they start afresh.
import sorted { SortedMap }
import ./faults { Fault }
import ./lines { Delay }
import ./news { News }
import ./switch { Input, Role, Switch }
import ./wiring { Id, Wiring }

pub data Timing {
  delay: Delay,      // How long news takes on a link that has no delay of its own.
  detect: Duration,  // How long a switch takes to notice a change to a link.
}

// A cable, or else the management link between two top switches.
data Link {
  lower: Id,
  upper: Id,
  is_cable: Bool,
  delay: Duration,
  is_cut: Bool = false,
  is_working: Bool = false,  // It isn't cut, and both its switches are running.
  is_open: Bool = false,     // It's working, and its switches have noticed.
  session: Int = 0,          // Counts the changes to `is_working`, to tell what's out of date.
}

type Event =
  | arrival(link: Size, session: Int, to: Id, News)
  | noticed_working(link: Size, session: Int)
  | noticed_broken(link: Size)

fn Event.is_lost(self, links: [Link]) -> Bool {
  self is :arrival(number, session, _, _) and links[number].session != session
}

// What happened in one instant.
pub data Activity {
  has_faults: Bool,
  informed: List<Id>,    // The switches that heard news, or noticed a broken link.
  new_offers: List<Id>,  // Those of them whose offers changed.
}

pub type Network {
  pub readonly switches: List<Switch>,
  pub readonly is_running: List<Bool>,
  pub readonly now: Duration = 0s,
  pub readonly message_count: Int = 0,
  detect: Duration,
  links: List<Link>,  // The cables come first, in the wiring's order.
  links_of: List<List<Size>>,
  events: SortedMap<Duration, List<Event>> = SortedMap.new(),
}

// Starts all the switches, lets their news settle, and then sets the clock to zero.
pub fn Network.new(wiring: Wiring, timing: Timing) -> Network {
  links = make_links(wiring, timing.delay)
  var links_of = List.filled(wiring.nodes.size, List<Size>())
  for number, link in links {
    links_of[link.lower].push(number)
    links_of[link.upper].push(number)
  }

  var network = Network {
    switches: List.filled_by(wiring.nodes.size, id => Switch.new(role_of(id, wiring))),
    is_running: List.filled(wiring.nodes.size, true),
    detect: timing.detect,
    links,
    links_of,
  }

  for number in 0..network.links.size { network.refresh_link(number) }
  while network.next_time([]) is some(at) { network.advance(at, []) }

  // Settled switches hold the same news whatever the delays were. Starting with equal delays saves
  // each top switch from telling all its peers of every rack as it trickles in.
  for number, cable in wiring.cables {
    if cable.delay is some(delay) { network.links[number].delay = delay }
  }

  network.now = 0s
  network.message_count = 0
  network
}

fn role_of(id: Id, wiring: Wiring) -> Role {
  if id < wiring.rack_count { :rack(id) } else if wiring.is_top(id) { :top } else { :middle }
}

fn make_links(wiring: Wiring, delay: Delay) -> List<Link> {
  var links = wiring.cables.map(cable => {
    Link { lower: cable.lower, upper: cable.upper, is_cable: true, delay }
  })

  tops = wiring.tops()
  for index, upper in tops {
    for lower in tops[..index] { links.push(Link { lower, upper, is_cable: false, delay }) }
  }

  links
}

// Returns true if no news is on its way, and every change has been noticed.
pub fn Network.is_quiet(self) -> Bool { @events.is_empty() }

// Returns when something next happens, given the faults that are still to come.
pub fn Network.next_time(self, coming: [Fault]) -> Duration? {
  event_time = @events.first()?.key
  fault = coming.first() else return event_time
  if event_time is some(at) and at < fault.at { at } else { fault.at }
}

// Returns each switch's parents along the cables that really work, whatever the switches believe.
pub fn Network.working_parents(self) -> List<List<Id>> {
  var parents = List.filled(@switches.size, List<Id>())
  for link in @links[..@links.partition_point(link => link.is_cable)] {
    if link.is_working { parents[link.lower].push(link.upper) }
  }

  parents
}

// Runs one instant: first its faults, and then all that arrives.
pub fn Network.advance(edit self, at: Duration, faults: [Fault]) -> ignorable Activity {
  require @next_time(faults) == at

  @now = at
  for fault in faults { @apply(fault) }

  var inboxes = Map<Id, List<Input>>(), opened = List<Size>()
  for event in @events.remove(at) else [] {
    if event.is_lost(@links) { continue }
    match event {
      :arrival(number, _, to, news) => {
        link = @links[number]
        from = if to == link.lower { link.upper } else { link.lower }
        inboxes.get_or_insert(to, []).push(:heard(from, news))
      }
      :noticed_working(number, session) => if @links[number].session == session {
        opened.push(number)
      }
      :noticed_broken(number) => {
        link = @links[number]
        inboxes.get_or_insert(link.lower, []).push(:lost(link.upper))
        inboxes.get_or_insert(link.upper, []).push(:lost(link.lower))
      }
    }
  }

  var new_offers = List<Id>()
  for id, inputs in inboxes {
    changes = @switches[id].receive(inputs)
    if changes.offer { new_offers.push(id) }
    for number in copy @links_of[id] {
      link = @links[number]
      has_news = if link.is_offer_from(id) { changes.offer } else { changes.report }
      if link.is_open and has_news { @send(number, id) }
    }
  }

  for number in opened {
    @links[number].is_open = true
    @send(number, @links[number].lower)
    @send(number, @links[number].upper)
  }

  // News that was lost isn't on its way, so the network mustn't wait for it to arrive.
  while @events.first() is some(next) and next.value.all(event => event.is_lost(@links)) {
    _ = @events.pop_first()
  }

  Activity {
    has_faults: not faults.is_empty(),
    informed: inboxes.keys(),
    new_offers: new_offers.sorted(),
  }
}

// Offers go down cables. Reports go up them, and both ways between top switches.
fn Link.is_offer_from(self, sender: Id) -> Bool { @is_cable and sender == @upper }

fn Network.send(edit self, number: Size, sender: Id) {
  link = @links[number]
  switch = @switches[sender]
  news: News = if link.is_offer_from(sender) {
    :from_parent(switch.offer)
  } else if link.is_cable {
    :from_child(switch.report)
  } else {
    :from_peer(switch.report)
  }

  to = if sender == link.lower { link.upper } else { link.lower }
  @schedule(link.delay, :arrival(number, link.session, to, news))
  @message_count += 1
}

fn Network.schedule(edit self, wait: Duration, take event: Event) {
  @events.get_or_insert(@now + wait, []).push(event)
}

fn Network.apply(edit self, fault: Fault) {
  match fault.part {
    :cable(number) => {
      @links[number].is_cut = fault.action is :failure
      @refresh_link(number)
    }
    :switch(id) => {
      @is_running[id] = fault.action is :repair

      // A switch that fails forgets all that it has heard.
      if fault.action is :failure { @switches[id] = Switch.new(@switches[id].role) }
      for number in copy @links_of[id] { @refresh_link(number) }
    }
  }
}

// Starts a new session if the link has just broken or begun to work.
fn Network.refresh_link(edit self, number: Size) {
  edit link = @links[number]
  is_working = not link.is_cut and @is_running[link.lower] and @is_running[link.upper]
  if is_working == link.is_working { return }
  link.is_working = is_working
  link.is_open = false
  link.session += 1
  @schedule(
    @detect,
    if is_working { :noticed_working(number, link.session) } else { :noticed_broken(number) },
  )
}
