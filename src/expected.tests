// The report that a run should print, worked out from the plain simulation alone.
import time { format_duration }
import ./model { Model }
import ./reference { Racks, Reference, Says }
import ./trials { Trial }
import ./wiring { Part }

// A period of lost traffic, with its heading as printed, and each source and destination in order.
pub data Lost { heading: Text, pairs: List<(Size, Size)> }

// The text runs up to the list of lost traffic. Lines of pairs may group them in any way, so the
// text spells out those of the drained parts.
pub data Expected { text: Text, lost: List<Lost> }

data Spell { start: Duration, end: Duration?, cause: Text, pair: (Size, Size) }

pub fn expected_report(trial: Trial, tables: Bool, trace: Bool) -> Expected {
  model = trial.model
  var reference = Reference.new(model, trial.timing), messages_before = 0
  var spells = List<Spell>(), starts = Map<(Size, Size, Text), Duration>()
  var text = "{model.rack_count().with_noun("rack", "racks")}, {model.levels.size} switches in "
  text.add("{Set.of(model.levels).size} levels, {model.cables.size.with_noun("cable", "cables")}\n")
  text.add("\nAt the start\n{settled_state(reference, tables)}")
  while reference.next_time(trial.faults) is some(now) {
    if reference.is_settled() { text.add("\n") }
    for fault in trial.faults.filter(fault => fault.at == now) {
      verb = match fault.action {
        :failure => "fails"
        :repair => "is repaired"
        :drain => "is drained"
        :undrain => "is undrained"
      }

      text.add("{format_duration(now)}: {part_name(fault.part, model)} {verb}\n")
    }

    before = reference.says
    reference.advance(now, trial.faults)
    for id in model.rack_count()..model.levels.size {
      offer = describe(reference.says[id])
      has_failed = trial.faults.any(
        fault => fault.at == now and fault.action is :failure and fault.part == :switch(id)
      )
      if trace and offer != describe(before[id]) and not has_failed {
        text.add("{format_duration(now)}: n{id} advertises {offer}\n")
      }
    }

    var still_lost = Map<(Size, Size, Text), Duration>()
    for loss in reference.losses() { still_lost[loss] = starts.swap_remove(loss) else now }
    for (source, rack, cause), start in replace(edit starts, still_lost) {
      spells.push(Spell { start, end: now, cause, pair: (source, rack) })
    }

    if reference.is_settled() {
      messages = (reference.message_count - messages_before).with_noun("message", "messages")
      text.add(
        "{format_duration(now)}: settled, after {messages}\n{settled_state(reference, tables)}"
      )
      messages_before = reference.message_count
    }
  }

  for (source, rack, cause), start in starts {
    spells.push(Spell { start, end: none, cause, pair: (source, rack) })
  }

  text.add(if spells.is_empty() { "\nLost traffic: none\n" } else { "\nLost traffic\n" })
  Expected { text, lost: periods(spells) }
}

fn periods(spells: [Spell]) -> List<Lost> {
  groups = spells.group_by(
    spell => (spell.start, spell.end is none, spell.end else 0s, spell.cause == "cut off")
  )
  groups.keys().sorted().map(key => {
    Spell { start, end, cause, .. } = groups[key][0]
    span = end.map(at => "to {format_duration(at)} ({format_duration(at - start)})") else "onward"
    pairs = groups[key].map(spell => spell.pair).sorted()
    Lost {
      heading: "{format_duration(start)} {span}: {cause}, {pairs.size.with_noun("pair", "pairs")}",
      pairs,
    }
  })
}

fn part_name(part: Part, model: Model) -> Text {
  "{if part is :cable(_, _) { "cable" } else { "switch" }} {model.part_names(part).join(" ")}"
}

fn drained_parts(reference: Reference) -> Text {
  var text = if reference.model.drained.is_empty() { "" } else { "  drained:\n" }
  var pulled = copy reference.model, has_idle = false
  for part in reference.model.drained {
    pairs = reference.carried_by(part)
    text.add("    {part_name(part, reference.model)}: ")
    if pairs.is_empty() {
      text.add("idle\n")
      pulled.broken.add(part)
      has_idle = true
    } else {
      text.add("still carries {pairs.size.with_noun("pair", "pairs")}\n      {pairs}\n")
    }
  }

  stranded = pulled.stranded_racks()
  if not has_idle or stranded.is_empty() { return text }
  "{text}    warning: without the idle parts, no path to the top from {shortened(stranded, pulled)}\n"
}

fn shortened(racks: [Size], model: Model) -> Text {
  others = model.racks().filter(rack => not racks.has(rack))
  if racks.size <= 8 or racks.size <= others.size { return names(racks) }
  if others.is_empty() { "every rack" } else { "every rack but {names(others)}" }
}

fn describe(says: Says) -> Text {
  listed = names(members(says.offered.map(is_offered => is_offered != says.has_default)))
  routes = match (says.has_default, listed.is_empty()) {
    (true, true) => "default"
    (true, false) => "default, except {listed}"
    (false, true) => "no routes"
    (false, false) => "no default, only {listed}"
  }

  offered = members(says.offered)
  last_resorts = names(offered.filter(rack => says.last_resorts[rack]))
  others = names(offered.filter(rack => not says.last_resorts[rack]))
  if says.default_is_last_resort {
    routes + if others.is_empty() { "; last resort" } else { "; last resort except for {others}" }
  } else {
    if last_resorts.is_empty() { routes } else { "{routes}; last resort for {last_resorts}" }
  }
}

fn settled_state(reference: Reference, tables: Bool) -> Text {
  model = reference.model
  running = members(List.filled_by(model.levels.size, id => model.is_running(id)))
  var exceptions = ""
  for offer, ids in running
      .filter(id => model.levels[id] > 0)
      .group_by(id => describe(reference.says[id])) {
    if offer != "default" { exceptions.add("    {names(ids)}: {offer}\n") }
  }

  var text = drained_parts(reference)
  text.add("  exceptions:{if exceptions.is_empty() { " none" } else { "" }}\n{exceptions}")
  text.add("  table sizes:\n    level  running  smallest  largest  exception entries\n")
  var listings = ""
  for level in Set.of(model.levels) {
    var sizes = List<Int>(), exception_count = 0
    for id in running.filter(id => model.levels[id] == level) {
      entries = table_entries(reference, id)
      sizes.push(entries.size)
      exception_count += entries.count(entry => entry.is_exception)
      listings.add("  table of n{id}:\n{entries.map(entry => "    {entry.text}\n").join("")}")
    }

    for (value, width) in [
      (some(level), 9),
      (sizes.size, 9),
      (sizes.min(), 10),
      (sizes.max(), 9),
      (exception_count, 19),
    ] {
      text.add((value.map(number => "{number}") else "-").pad_start(width))
    }

    text.add("\n")
  }

  if tables { text + listings } else { text }
}

data Entry { text: Text, is_exception: Bool = false }

fn table_entries(reference: Reference, id: Size) -> List<Entry> {
  reach = reference.says[id].reach
  var entries = members(reach).map(rack => {
    route = if rack == id { "deliver" } else { "down to {names(reference.children_for(id, rack))}" }
    Entry { text: "n{rack}: {route}" }
  })

  defaults = reference.parents_for(id, none)
  for rack, is_below in reach {
    parents = reference.parents_for(id, rack)
    if is_below or parents.is_empty() or parents == defaults { continue }
    entries.push(Entry { text: "n{rack}: up to {names(parents)}", is_exception: true })
  }

  if not defaults.is_empty() {
    entries.push(Entry { text: "(default): up to {names(defaults)}" })
  }

  entries
}

fn members(set: Racks) -> List<Size> {
  List.filled_by(set.size, id => Size(id)).filter(id => set[id])
}

fn names(ids: [Size]) -> Text { ids.map(id => "n{id}").join(" ") }

// Replaces the lines under each drained part with the list of the pairs that they stand for.
pub fn spell_out_carried(report: Str, rack_count: Size) -> Text {
  var text = "", pairs = List<(Size, Size)>()
  for line in report.lines() {
    if line.strip_prefix("      ")?.cut_text(" -> ") is some((sources, some(destinations))) {
      expect not sources.starts_with(" ")
      pairs.append(read_pairs(sources, destinations, rack_count))
      continue
    }

    if not pairs.is_empty() { text.add("      {pairs.sorted()}\n") }
    pairs.clear()
    text.add("{line}\n")
  }

  text
}

// Reads the printed list of lost traffic, as README.md explains it.
pub fn read_lost(text: Str, rack_count: Size) -> List<Lost> {
  var lost = List<Lost>()
  for line in text.lines() {
    (sources, some(destinations)) = line.trim().cut_text(" -> ") else {
      lost.push(Lost { heading: line.trim_prefix("  "), pairs: [] })
      continue
    }

    lost[lost.size - 1].pairs.append(read_pairs(sources, destinations, rack_count))
  }

  for edit period in lost { period.pairs.sort() }
  lost
}

fn read_pairs(sources: Str, destinations: Str, rack_count: Size) -> List<(Size, Size)> {
  racks = read_racks(destinations, rack_count)
  read_racks(sources, rack_count).flat_map(source => {
    racks.filter_map(rack => if rack == source { none } else { (source, rack) })
  })
}

fn read_racks(text: Str, rack_count: Size) -> List<Size> {
  is_inverted = text.starts_with("every rack")
  named = Set.of(text.trim_prefix("every rack").trim_prefix(" but").words().map(word => "{word}"))
  racks = members(List.filled_by(rack_count, rack => named.has("n{rack}") != is_inverted))
  expect named.size == if is_inverted { rack_count - racks.size } else { racks.size }
  racks
}
