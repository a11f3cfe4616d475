// A slow, plain picture of a network and what's broken in it, written from the spec's words. It
// shares no logic with the program. It also makes up networks and faults for the tests.
import random { Rng }
import ./faults { Action, Fault, Part }

pub data Model {
  levels: List<Int> = [],
  cables: List<(Size, Size)> = [],
  delays: Map<(Size, Size), Duration> = Map(),  // Of the cables that have their own.
  broken: Set<Part> = Set(),
}

pub fn Model.rack_count(self) -> Size { @levels.count(level => level == 0) }

pub fn Model.is_top(self, id: Size) -> Bool { @levels[id] == @levels.last() }
pub fn Model.is_running(self, id: Size) -> Bool { not @broken.has(:switch(id)) }

pub fn Model.works(self, lower: Size, upper: Size) -> Bool {
  number = @cables.find((lower, upper)) else return false
  not @broken.has(:cable(number)) and @is_running(lower) and @is_running(upper)
}

pub fn Model.parents(self, id: Size) -> List<Size> {
  @cables.filter_map(((lower, upper)) => if lower == id and @works(id, upper) {
    upper
  } else {
    none
  })
}

pub fn Model.children(self, id: Size) -> List<Size> {
  @cables.filter_map(((lower, upper)) => if upper == id and @works(lower, id) {
    lower
  } else {
    none
  })
}

pub fn Model.reaches(self, id: Size, rack: Size) -> Bool {
  id == rack or @children(id).any(child => @reaches(child, rack))
}

pub fn Model.can_deliver(self, id: Size, rack: Size) -> Bool {
  @reaches(id, rack) or @parents(id).any(parent => @can_deliver(parent, rack))
}

pub fn Model.apply(edit self, fault: Fault) {
  if fault.action is :failure { @broken.add(fault.part) } else { @broken.swap_remove(fault.part) }
}

// Makes an irregular network of two to five levels, in which each top switch reaches every rack.
pub fn random_model(edit rng: Rng) -> Model {
  var model = Model {}, layers = List<List<Size>>()
  for level in 0..2 + rng.below(4) {
    var layer = List<Size>()
    for _ in 0..1 + rng.below(4) {
      layer.push(model.levels.size)
      model.levels.push(level)
    }

    layers.push(layer)
  }

  top_level = layers.size - 1
  for level in 0..top_level {
    for id in layers[level] {
      for _ in 0..1 + rng.below(2) {
        model.cables.push_unique((id, pick(edit rng, layers[level + 1])))
      }
    }
  }

  for top in layers[top_level] {
    for rack in layers[0] {
      if model.reaches(top, rack) { continue }
      var lower = rack
      for level in 1..=top_level {
        upper = if level == top_level { top } else { pick(edit rng, layers[level]) }
        model.cables.push_unique((lower, upper))
        lower = upper
      }
    }
  }

  // Some cables get a delay of their own, so that news can overtake news.
  for cable in model.cables {
    if rng.chance(0.3) { model.delays[cable] = (1 + rng.below(9)) * 1ms }
  }

  model
}

fn pick(edit rng: Rng, ids: [Size]) -> Size { ids[rng.below(ids.size)] }

pub fn Model.wiring_text(self) -> Text {
  var text = ""
  for id, level in @levels { text.add("level {level} n{id}\n") }
  for (lower, upper) in @cables {
    delay = @delays.get((lower, upper)).map(own => " delay={own}") else ""
    text.add("cable n{lower} n{upper}{delay}\n")
  }

  text
}

// Makes faults that come at once, close together or far apart, and at last repairs them all.
pub fn Model.random_faults(self, edit rng: Rng) -> List<Fault> {
  var faults = List<Fault>(), broken = List<Part>(), at = 0s
  for _ in 0..rng.below(16) {
    at += (if rng.chance(0.4) { 1s } else { rng.below(6) * 1ms })
    part: Part = if rng.chance(0.25) and broken.last() is some(latest) {
      latest
    } else if rng.chance(0.2) {
      :switch(rng.below(@levels.size))
    } else {
      :cable(rng.below(@cables.size))
    }

    action: Action = if broken.has(part) { :repair } else { :failure }
    if action is :repair { broken.retain(other => other != part) } else { broken.push(part) }
    faults.push(Fault { at, action, part })
  }

  at += 1s
  rng.shuffle(edit broken)
  for part in broken {
    at += rng.below(4) * 1ms
    faults.push(Fault { at, action: :repair, part })
  }

  faults
}
