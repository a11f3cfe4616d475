// Reads the faults file, in which each line breaks, mends, drains or undrains one cable or switch.
//
//     100ms fail a s1    the cable between a and s1 breaks
//     2s repair s2       the switch s2 starts again
//     3s drain s1        traffic keeps off the switch s1 where it can
import ./lines { Line, Time }
import ./wiring { Id, Part, Wiring }

// An action that would change nothing is refused, with its `refusal` as the reason.
pub table Action | word: Str | verb: Str      | refusal: Str {
  failure        | "fail"    | "fails"        | "has already failed"
  repair         | "repair"  | "is repaired"  | "isn't broken"
  drain          | "drain"   | "is drained"   | "is already drained"
  undrain        | "undrain" | "is undrained" | "isn't drained"
}

pub data Fault { at: Time, action: Action, part: Part }

// Returns the faults in order of time. Those at the same time keep the file's order.
pub fn parse(text: Str, wiring: Wiring) -> List<Fault> {
  var entries = List<(Fault, Line)>()
  for line in lines.split(text) { entries.push((parse_fault(line, wiring), line)) }

  var faults = List<Fault>(), broken = Set<Part>(), drained = Set<Part>()
  for (fault, line) in entries.sorted_by(((fault, _)) => fault.at) {
    is_change = match fault.action {
      :failure => broken.add(fault.part)
      :repair => broken.swap_remove(fault.part)
      :drain => drained.add(fault.part)
      :undrain => drained.swap_remove(fault.part)
    }

    if not is_change {
      fail line.mistake("{part_name(fault.part, wiring)} {fault.action.refusal}")
    }

    faults.push(fault)
  }

  faults
}

pub fn part_name(part: Part, wiring: Wiring) -> Text {
  match part {
    :switch(id) => "switch {wiring.name(id)}"
    :cable(lower, upper) => "cable {wiring.name(lower)} {wiring.name(upper)}"
  }
}

const usage = "expected: TIME fail|repair|drain|undrain SWITCH [SWITCH]"

fn parse_fault(line: Line, wiring: Wiring) -> Fault {
  [when, word, ..] = line.words else fail line.mistake(usage)
  action = Action.all.first_where(action => action.word == word) else fail line.mistake(usage)
  part: Part = match line.words[2..] {
    [name] => :switch(wiring.id(name, line))
    [a, b] => wiring.cable_between(wiring.id(a, line), wiring.id(b, line))
      else fail line.mistake("there's no cable between {a} and {b}")
    else => fail line.mistake(usage)
  }

  if action is :drain and part is :switch(id) and id < wiring.rack_count {
    fail line.mistake("{wiring.name(id)} is a rack switch, which can't be drained")
  }

  Fault { at: line.time(when), action, part }
}
