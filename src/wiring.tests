import random
import ./model { Model, random_model }

test "switches are numbered from the racks up, whatever the order of the lines" {
  wiring = parse("cable t a b delay=2ms\nlevel 1 t u\nlevel 0 a\nlevel 0 b\ncable a u\ncable u b")
  expect wiring.nodes.map(node => node.name).join(" ") == "a b t u"
  expect wiring.rack_count == 2 and wiring.tops() == [2, 3]
  expect wiring.cables[1] == Cable { lower: 1, upper: 2, delay: 2ms }
  expect wiring.cables[3] == Cable { lower: 1, upper: 3, delay: none }
  expect wiring.cable_between(3, 0) == :cable(0, 3) and wiring.cable_between(0, 1) is none
}

// Returns what's wrong with a small, correct wiring of three lines once this is added to it.
fn mistake_in(more: Str) -> Text {
  _ = parse("level 0 a b\nlevel 1 t\ncable t a b\n{more}") catch e {
    return if e.line is some(line) { "{line}: {e.message}" } else { e.message }
  }

  "none"
}

test mistake_in {
  ""                        => "none"
  "wire a t"                => "4: expected level or cable, but found wire"
  "level 1"                 => "4: expected: level NUMBER SWITCH..."
  "level -1 u"              => "4: -1 isn't a level, such as 0"
  "level 1 a"               => "4: there's already a switch named a"
  "level 1 u,v"             => "4: u,v isn't a name, which has only letters, digits and - _ . / :"
  "cable a"                 => "4: expected: cable SWITCH SWITCH... [delay=TIME]"
  "cable a delay=1s"        => "4: expected: cable SWITCH SWITCH... [delay=TIME]"
  "cable a u"               => "4: there's no switch named u"
  "cable a a"               => "4: a and a aren't one level apart"
  "level 2 u\ncable a u"    => "5: a and u aren't one level apart"
  "cable a t"               => "4: there's already a cable between a and t"
  "cable a t delay=soon"    => "4: soon isn't a time, such as 5ms"
  "cable a t delay=0s"      => "4: a delay must be at least 1us, and at most 24h"
  "cable a t delay=25h"     => "4: a delay must be at least 1us, and at most 24h"
  "level 0 c"               => "c has no cable to the level above"
  "level 999999999999999 u" => "t has no cable to the level above"
  "level 1 u\ncable u a"    => "u has no path down to rack b"
}

test "a network has at least two levels" {
  expect parse(each("", "level 0 a", "level 1 t")) fails Mistake {
    line: none,
    message: "the network needs racks at level 0, and a level above",
  }
}

// A wiring has to be accepted just if every way up leads to the top, which reaches every rack.
fn expect_accepted_if_whole(model: Model) {
  racks = List.filled_by(model.rack_count(), rack => Size(rack))
  is_whole = List.filled_by(model.levels.size, id => Size(id)).all(id => {
    if model.is_top(id) {
      racks.all(rack => model.reaches(id, rack))
    } else {
      not model.parents(id).is_empty()
    }
  })

  if is_whole {
    expect parse(model.wiring_text()).cables.map(cable => (cable.lower, cable.upper))
      == model.cables
  } else {
    expect parse(model.wiring_text()) fails Mistake { line: none, .. }
  }
}

test "each wiring of two, three and two switches is accepted just if it's whole" {
  for chosen in 0..1 << 12 {
    var model = Model { levels: [0, 0, 1, 1, 1, 2, 2] }, bit = 0
    for lower in 0..5 {
      for upper in 2..7 {
        if model.levels[upper] != model.levels[lower] + 1 { continue }
        if (chosen >> bit) % 2 == 1 { model.cables.push((lower, upper)) }
        bit += 1
      }
    }

    expect_accepted_if_whole(model)
  }
}

test "a wiring with cables left out is accepted just if it's still whole" (seed: u64) {
  var rng = random.new(seed)
  rack_count = if rng.chance(0.1) { rng.between(65, 70) } else { rng.between(1, 6) }
  var model = random_model(edit rng, rack_count)
  for _ in 0..min(3, model.cables.size) {
    model.cables.remove(rng.below(model.cables.size))
    expect_accepted_if_whole(model)
  }
}
