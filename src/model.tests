// A slow, plain picture of a network and what's broken or drained in it, written from the spec's
// words. It shares no logic with the program. It also makes up networks and faults for the tests.
import random { Rng }
import ./faults { Action, Fault }
import ./wiring { Part }

pub data Model {
  levels: List<Int> = [],
  cables: List<(Size, Size)> = [],
  delays: Map<(Size, Size), Duration> = Map(),  // Of the cables that have their own.
  broken: Set<Part> = Set(),
  drained: List<Part> = [],  // In the order of their latest drains.
}

pub fn Model.rack_count(self) -> Size { @levels.count(level => level == 0) }

pub fn Model.racks(self) -> List<Size> { List.filled_by(@rack_count(), rack => Size(rack)) }

pub fn Model.tops(self) -> List<Size> {
  List.filled_by(@levels.size, id => Size(id)).filter(id => @is_top(id))
}

pub fn Model.all_pairs(self) -> List<(Size, Size)> {
  @racks().flat_map(source => @racks().map(rack => (source, rack)))
}

pub fn Model.is_top(self, id: Size) -> Bool { @levels[id] == @levels.last() }
pub fn Model.is_running(self, id: Size) -> Bool { not @broken.has(:switch(id)) }

pub fn Model.works(self, lower: Size, upper: Size) -> Bool {
  if not @cables.has((lower, upper)) { return false }
  not @broken.has(:cable(lower, upper)) and @is_running(lower) and @is_running(upper)
}

pub fn Model.parents(self, id: Size) -> List<Size> {
  @cables.filter_map(((lower, upper)) => if lower == id and @works(id, upper) {
    upper
  } else {
    none
  })
}

pub fn Model.children(self, id: Size) -> List<Size> {
  @cables.filter_map(((lower, upper)) => if upper == id and @works(lower, id) {
    lower
  } else {
    none
  })
}

pub fn Model.reaches(self, id: Size, rack: Size) -> Bool {
  id == rack or @children(id).any(child => @reaches(child, rack))
}

pub fn Model.can_deliver(self, id: Size, rack: Size) -> Bool {
  @reaches(id, rack) or @parents(id).any(parent => @can_deliver(parent, rack))
}

// Returns the running racks that have no working path up to the top level.
pub fn Model.stranded_racks(self) -> List<Size> {
  @racks().filter(rack => @is_running(rack) and not @leads_to_top(rack))
}

fn Model.leads_to_top(self, id: Size) -> Bool {
  @is_top(id) or @parents(id).any(parent => @leads_to_top(parent))
}

// Returns the children that can deliver to the rack, or if there are none, the parents that can.
pub fn Model.able_neighbors(self, id: Size, rack: Size) -> List<Size> {
  if @reaches(id, rack) {
    @children(id).filter(child => @reaches(child, rack))
  } else {
    @parents(id).filter(parent => @can_deliver(parent, rack))
  }
}

// Returns true if a packet can get from the switch to the rack, and meet no drained part on the
// way.
pub fn Model.has_clear_path(self, id: Size, rack: Size) -> Bool {
  id == rack or @able_neighbors(id, rack).any(next => @is_clear(id, next, rack))
}

pub fn Model.is_clear(self, id: Size, next: Size, rack: Size) -> Bool {
  not @is_drained(id, next) and not @drained.has(:switch(next)) and @has_clear_path(next, rack)
}

pub fn Model.apply(edit self, fault: Fault) {
  match fault.action {
    :failure => @broken.add(fault.part)
    :repair => @broken.swap_remove(fault.part)
    :drain => @drained.push(fault.part)
    :undrain => @drained.retain(part => part != fault.part)
  }
}

// Returns true if the cable between two switches, which may come in either order, is drained.
pub fn Model.is_drained(self, a: Size, b: Size) -> Bool {
  @drained.has(:cable(min(a, b), max(a, b)))
}

// Returns the switches at which a part is drained or undrained.
pub fn Model.ends(self, part: Part) -> List<Size> {
  match part {
    :switch(id) => [id]
    :cable(lower, upper) => [lower, upper]
  }
}

// Makes an irregular network of two to five levels, in which each top switch reaches every rack.
pub fn random_model(edit rng: Rng, rack_count: Size) -> Model {
  var model = Model {}, layers = List<List<Size>>()
  for level in 0..2 + rng.below(4) {
    var layer = List<Size>()
    for _ in 0..(if level == 0 { rack_count } else { 1 + rng.below(4) }) {
      layer.push(model.levels.size)
      model.levels.push(level)
    }

    layers.push(layer)
  }

  top_level = layers.size - 1
  for level in 0..top_level {
    for id in layers[level] {
      for _ in 0..1 + rng.below(2) {
        model.cables.push_unique((id, pick(edit rng, layers[level + 1])))
      }
    }
  }

  for top in layers[top_level] {
    for rack in layers[0] {
      if model.reaches(top, rack) { continue }
      var lower = rack
      for level in 1..=top_level {
        upper = if level == top_level { top } else { pick(edit rng, layers[level]) }
        model.cables.push_unique((lower, upper))
        lower = upper
      }
    }
  }

  // Some cables get a delay of their own, so that news can overtake news.
  for cable in model.cables {
    if rng.chance(0.3) { model.delays[cable] = (1 + rng.below(9)) * 1ms }
  }

  model
}

fn pick(edit rng: Rng, ids: [Size]) -> Size { ids[rng.below(ids.size)] }

pub fn Model.wiring_text(self) -> Text {
  var text = ""
  for id, level in @levels { text.add("level {level} n{id}\n") }
  for (lower, upper) in @cables {
    delay = @delays.get((lower, upper)).map(own => " delay={own}") else ""
    text.add("cable n{lower} n{upper}{delay}\n")
  }

  text
}

pub fn Model.part_names(self, part: Part) -> List<Text> { @ends(part).map(id => "n{id}") }

// Writes the faults file in no order, except among the faults that have the same time.
pub fn Model.faults_text(self, faults: [Fault], edit rng: Rng) -> Text {
  var instants = List<Text>()
  for together in faults.chunks_by(fault => fault.at) {
    var text = ""
    for fault in together {
      var names = @part_names(fault.part)
      rng.shuffle(edit names)
      word = match fault.action {
        :failure => "fail"
        :repair => "repair"
        :drain => "drain"
        :undrain => "undrain"
      }

      text.add("{fault.at.micros()}us {word} {names.join(" ")}\n")
    }

    instants.push(text)
  }

  rng.shuffle(edit instants)
  instants.join("")
}

// Makes faults that come at once, close together or far apart, and at last repairs them all.
pub fn Model.random_faults(self, edit rng: Rng) -> List<Fault> {
  var faults = List<Fault>(), broken = List<Part>(), at = 0s
  for _ in 0..rng.below(16) {
    at += (if rng.chance(0.4) { 1s } else { rng.below(6) * 1ms })
    part: Part = if rng.chance(0.25) and broken.last() is some(latest) {
      latest
    } else {
      @random_part(edit rng)
    }

    action: Action = if broken.has(part) { :repair } else { :failure }
    if action is :repair { broken.retain(other => other != part) } else { broken.push(part) }
    faults.push(Fault { at, action, part })
  }

  at += 1s
  rng.shuffle(edit broken)
  for part in broken {
    at += rng.below(4) * 1ms
    faults.push(Fault { at, action: :repair, part })
  }

  faults
}

// Adds drains and undrains to the faults, some at their times, some just after and some between
// them, and at last lifts them all.
pub fn Model.with_random_drains(self, faults: [Fault], edit rng: Rng) -> List<Fault> {
  var times = List<Duration>()
  for _ in 0..1 + rng.below(12) {
    near: Duration = rng.choice(faults).map(fault => fault.at) else 0s
    times.push(near + if rng.chance(0.4) { (1 + rng.below(3)) * 200ms } else { rng.below(8) * 1ms })
  }

  var all = copy faults
  var drained = List<Part>()
  var last = faults.last().map(fault => fault.at) else 0s
  for at in times.sorted() {
    part: Part = if rng.chance(0.15) and rng.choice(drained) is some(again) {
      again
    } else if rng.chance(0.2) and rng.choice(faults) is some(fault) {
      fault.part
    } else {
      @random_part(edit rng)
    }

    if part is :switch(id) and @levels[id] == 0 { continue }
    action: Action = if drained.has(part) { :undrain } else { :drain }
    if action is :undrain { drained.retain(other => other != part) } else { drained.push(part) }
    if rng.chance(0.5) and all.all(fault => fault.at != at or fault.action is :failure | :repair) {
      all.insert(0, Fault { at, action, part })
    } else {
      all.push(Fault { at, action, part })
    }
  }

  for part in drained {
    all.push(Fault { at: last + (1000 + rng.below(4)) * 1ms, action: :undrain, part })
  }

  all.sorted_by(fault => fault.at)
}

// Picks the level first, or a network with many racks would seldom have a fault higher up.
fn Model.random_part(self, edit rng: Rng) -> Part {
  level = rng.below(Set.of(@levels).size)
  ids = List.filled_by(@levels.size, id => Size(id)).filter(id => @levels[id] == level)
  id = pick(edit rng, ids)
  cable = rng.choice(@cables.filter(((lower, upper)) => lower == id or upper == id))
  if rng.chance(0.8) and cable is some((lower, upper)) { return :cable(lower, upper) }
  :switch(id)
}
