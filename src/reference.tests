// A slow, plain simulation of the switches and their news, written from README.md and NOTES.md. It
// keeps its own clock and its own tables, and has to stay free of the program's logic.
import ./faults { Fault }
import ./model { Model }
import ./network { Timing }
import ./wiring { Part }

// A set of racks, with an item for each rack.
pub type Racks = List<Bool>

// A report has `reach` and `known`, and an offer has `has_default` and `offered`. Each also says
// which of its routes are last resorts.
pub data Says {
  reach: Racks = [],
  known: Racks = [],
  has_default: Bool = false,
  offered: Racks = [],
  last_resorts: Racks = [],
  default_is_last_resort: Bool = false,
}

// One direction of a cable or a management link.
data Channel {
  from: Size,
  to: Size,
  delay: Duration,
  working_since: Duration? = none,
  breaks: List<Duration> = [],              // The times of the breaks that `to` has yet to notice.
  last_sent: Says? = none,                  // What `from` last sent since it began to work.
  on_its_way: List<(Duration, Says)> = [],  // Each with the time that it would arrive.
}

pub type Reference {
  pub readonly model: Model,
  pub readonly now: Duration = 0s,
  pub readonly message_count: Int = 0,
  pub readonly says: List<Says> = [],
  heard: List<Map<Size, Says>>,
  channels: List<Channel> = [],
  repaired_at: Map<Size, Duration> = Map(),  // Each switch's latest repair.
  timing: Timing,
}

pub fn Reference.new(model: Model, timing: Timing) -> Reference {
  size = model.levels.size
  var reference = Reference { model, heard: List.filled(size, Map()), timing }
  for from in 0..size {
    reference.says.push(reference.think(from))
    for to in 0..size {
      cable = (min(from, to), max(from, to))
      if from != to and model.is_top(from) and model.is_top(to) {
        reference.channels.push(Channel { from, to, delay: timing.delay })
      } else if model.levels[from] != model.levels[to] and model.cables.has(cable) {
        reference.channels.push(Channel {
          from,
          to,
          delay: model.delays.get(cable) else timing.delay,
        })
      }
    }
  }

  // Everything is switched on long enough before the run for its news to settle.
  reference.now = -1h
  reference.follow_links()
  reference.advance(-1h, [])
  while reference.next_time([]) is some(at) { reference.advance(at, []) }
  reference.message_count = 0
  reference
}

// Returns when a fault next comes, news next arrives, or a change to a link is next noticed.
pub fn Reference.next_time(self, faults: [Fault]) -> Duration? {
  var times: List<Duration> = faults.map(fault => fault.at)
  for channel in @channels {
    for (due, _) in channel.on_its_way { times.push(@arrival(channel.to, due)) }
    for at in channel.breaks { times.push(at + @timing.detect) }
    if channel.working_since is some(at) { times.push(at + @timing.detect) }
  }

  times.filter(at => at > @now).min()
}

// Returns when news reaches a switch. A repaired top switch waits until its peers' news is due.
fn Reference.arrival(self, to: Size, due: Duration) -> Duration {
  if @model.is_top(to) and @repaired_at.get(to) is some(at) {
    max(due, at + @timing.detect + @timing.delay)
  } else {
    due
  }
}

pub fn Reference.is_settled(self) -> Bool { @next_time([]) is none }

// Runs the instant `now`, with any of the faults that are due then.
pub fn Reference.advance(edit self, now: Duration, faults: [Fault]) {
  @now = now
  var informed = Set<Size>()
  for fault in faults.filter(fault => fault.at == now) {
    @model.apply(fault)
    if fault.part is :switch(id) and fault.action is :failure {
      @heard[id].clear()
      @says[id] = @think(id)
    }

    if fault.part is :switch(id) and fault.action is :repair { @repaired_at[id] = now }
    if fault.action is :drain | :undrain { informed.extend(@model.ends(fault.part)) }
    @follow_links()
  }

  is_waiting = List.filled_by(@says.size, id => @arrival(id, now) > now)
  for edit channel in @channels {
    while not is_waiting[channel.to]
        and channel.on_its_way.first() is some((due, _))
        and due <= now {
      @heard[channel.to][channel.from] = channel.on_its_way.remove(0).1
      informed.add(channel.to)
    }

    while channel.breaks.first() == now - @timing.detect {
      channel.breaks.remove(0)
      @heard[channel.to].swap_remove(channel.from)
      informed.add(channel.to)
    }
  }

  for id in informed { @says[id] = @think(id) }
  for edit channel in @channels {
    since = channel.working_since else continue
    if now < since + @timing.detect { continue }
    news = @says[channel.from].told(@model.levels[channel.to] - @model.levels[channel.from])
    if channel.last_sent == news { continue }
    channel.last_sent = news
    channel.on_its_way.push((now + channel.delay, news))
    @message_count += 1
  }
}

// Returns the part of what a switch says that it tells a neighbor so many levels above it.
fn Says.told(self, levels_up: Int) -> Says {
  if levels_up < 0 { return Says { ..self, reach: [], known: [] } }
  if levels_up == 0 { return Says { reach: @reach, known: @known } }
  last_resorts = List.filled_by(@reach.size, rack => @reach[rack] and @last_resorts[rack])
  Says { reach: @reach, known: @known, last_resorts }
}

fn Reference.follow_links(edit self) {
  for edit channel in @channels {
    works = if @model.is_top(channel.from) and @model.is_top(channel.to) {
      @model.is_running(channel.from) and @model.is_running(channel.to)
    } else {
      @model.works(min(channel.from, channel.to), max(channel.from, channel.to))
    }

    if works {
      channel.working_since = channel.working_since else @now
    } else if channel.working_since is not none {
      channel.working_since = none
      channel.breaks.push(@now)
      channel.last_sent = none
      channel.on_its_way.clear()
    }
  }
}

// Returns the neighbors that a switch has heard from, so many levels above it, with what they said.
fn Reference.news(self, id: Size, levels_up: Int) -> List<(Size, Says)> {
  level = @model.levels[id] + levels_up
  @heard[id]
    .filter_map((from, says) => if @model.levels[from] == level { (from, says) } else { none })
    .sorted_by(((from, _)) => from)
}

// Works out what a switch says, by the rules in README.md.
fn Reference.think(self, id: Size) -> Says {
  children = @news(id, -1).map(news => copy news.1)
  peers = @news(id, 0).map(news => copy news.1)
  parents = @news(id, 1).map(news => copy news.1)
  rack_count = @model.rack_count()
  reach = List.filled_by(rack_count, rack => id == rack or children.any(child => child.reach[rack]))
  known = List.filled_by(rack_count, rack => {
    reach[rack]
      or children.any(child => child.known[rack])
      or parents.any(parent => not parent.has_default and parent.offered[rack])
  })

  is_top = @model.is_top(id)
  has_default = if is_top { reach.has(true) } else { parents.any(parent => parent.has_default) }
  offered = List.filled_by(rack_count, rack => {
    reach[rack]
      or if is_top {
        has_default and not known[rack] and not peers.any(peer => peer.known[rack])
      } else {
        parents.any(parent => parent.offered[rack])
      }
  })

  is_drained = @model.drained.has(:switch(id))
  last_resorts = List.filled_by(rack_count, rack => {
    choices = if reach[rack] { @choices_down(id, rack) } else { @choices_up(id, rack) }
    offered[rack] and (is_drained or are_all_shunned(choices))
  })

  default_is_last_resort = has_default and (is_drained or are_all_shunned(@choices_up(id, none)))
  Says { reach, known, has_default, offered, last_resorts, default_is_last_resort }
}

data Choice { to: Size, is_shunned: Bool }

fn are_all_shunned(choices: [Choice]) -> Bool {
  not choices.is_empty() and choices.all(choice => choice.is_shunned)
}

fn in_use(choices: [Choice]) -> List<Size> {
  uses_all = are_all_shunned(choices)
  choices
    .filter_map(choice => if uses_all or not choice.is_shunned { choice.to } else { none })
    .sorted()
}

fn Reference.choices_down(self, id: Size, rack: Size) -> List<Choice> {
  @heard[id].filter_map((from, says) => {
    if not @is_below(from, id) or not says.reach[rack] { return none }
    Choice { to: from, is_shunned: says.last_resorts[rack] or @model.is_drained(id, from) }
  })
}

// With no rack, these are the choices for the default route.
fn Reference.choices_up(self, id: Size, rack: Size?) -> List<Choice> {
  @heard[id].filter_map((from, says) => {
    if not @is_below(id, from) { return none }
    (is_offered, is_last_resort) = if rack is some(number) {
      (says.offered[number], says.last_resorts[number])
    } else {
      (says.has_default, says.default_is_last_resort)
    }

    if not is_offered { return none }
    Choice { to: from, is_shunned: is_last_resort or @model.is_drained(id, from) }
  })
}

// Returns the neighbors to which a switch may send a packet, among its children or its parents.
pub fn Reference.children_for(self, id: Size, rack: Size) -> List<Size> {
  in_use(@choices_down(id, rack))
}

pub fn Reference.parents_for(self, id: Size, rack: Size?) -> List<Size> {
  in_use(@choices_up(id, rack))
}

// Returns where a packet on its way up goes next. With no choices, it takes the default route.
fn Reference.next_up(self, id: Size, rack: Size) -> List<Size> {
  parents = @parents_for(id, rack)
  if parents.is_empty() { @parents_for(id, none) } else { parents }
}

fn Reference.is_below(self, lower: Size, upper: Size) -> Bool {
  @model.levels[lower] < @model.levels[upper]
}

// Returns each source and destination that are losing traffic now, and why.
pub fn Reference.losses(self) -> List<(Size, Size, Text)> {
  size = @model.levels.size
  cables = Set.of(@model.cables.filter(((lower, upper)) => @model.works(lower, upper)))
  var losses = List<(Size, Size, Text)>()
  for rack in 0..@model.rack_count() {
    // Whether there's a path, and whether every packet arrives. Going down is worked out from the
    // racks up, and then going up is worked out from the top down.
    var has_path = List.filled_by(size, id => id == rack), arrives = copy has_path
    for (lower, upper) in cables.keys().sorted() {
      has_path[upper] = has_path[upper] or has_path[lower]
    }

    for (lower, upper) in reverse cables.keys().sorted() {
      has_path[lower] = has_path[lower] or has_path[upper]
    }

    for id in @model.rack_count()..size {
      children = @children_for(id, rack)
      arrives[id] = not children.is_empty()
        and children.all(child => cables.has((child, id)) and arrives[child])
    }

    for id in reverse 0..size {
      if @says[id].reach[rack] { continue }
      parents = @next_up(id, rack)
      arrives[id] = not parents.is_empty()
        and parents.all(parent => cables.has((id, parent)) and arrives[parent])
    }

    for source in 0..@model.rack_count() {
      if not arrives[source] {
        losses.push((source, rack, if has_path[source] { "misrouted" } else { "cut off" }))
      }
    }
  }

  losses
}

// Returns each source and destination that have a working path, and whose packets may cross the
// part.
pub fn Reference.carried_by(self, part: Part) -> List<(Size, Size)> {
  cut_off = Set.of(@losses()
    .filter_map(((source, rack, cause)) => if cause == "cut off" { (source, rack) } else { none }))
  ends = @model.ends(part)
  var pairs = List<(Size, Size)>()
  for rack in 0..@model.rack_count() {
    next = List.filled_by(@model.levels.size, id => {
      if @says[id].reach[rack] { @children_for(id, rack) } else { @next_up(id, rack) }
    })

    for source in 0..@model.rack_count() {
      if cut_off.has((source, rack)) { continue }
      var seen = Set.of([Size(source)]), todo: List<Size> = [source], crosses = false
      while todo.pop() is some(id) {
        for to in next[id] {
          if ends.all(end => end == id or end == to) { crosses = true }
          if seen.add(to) { todo.push(to) }
        }
      }

      if crosses { pairs.push((source, rack)) }
    }
  }

  pairs.sorted()
}
