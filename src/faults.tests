import ./wiring as wirings

fn small() -> Wiring { wirings.parse("level 0 a b\nlevel 1 t\ncable t a b") }

test "faults are put in order of time, and ties keep the file's order" {
  expect parse("2s repair b t\n2s fail t b\n1.5ms fail t b\n0s fail a", small()) == [
    Fault { at: 0s, action: :failure, part: :switch(0) },
    Fault { at: 1500us, action: :failure, part: :cable(1, 2) },
    Fault { at: 2s, action: :repair, part: :cable(1, 2) },
    Fault { at: 2s, action: :failure, part: :cable(1, 2) },
  ]
}

fn mistake_in(text: Str) -> Text {
  wiring = small()
  _ = parse(text, wiring) catch e {
    return if e.line is some(line) { "{line}: {e.message}" } else { e.message }
  }

  "none"
}

test mistake_in {
  ""                         => "none"
  "100y fail a"              => "none"
  "1s"                       => "1: expected: TIME fail|repair|drain|undrain SWITCH [SWITCH]"
  "1s fail"                  => "1: expected: TIME fail|repair|drain|undrain SWITCH [SWITCH]"
  "1s cut a t"               => "1: expected: TIME fail|repair|drain|undrain SWITCH [SWITCH]"
  "1s fail a t b"            => "1: expected: TIME fail|repair|drain|undrain SWITCH [SWITCH]"
  "5 fail a"                 => "1: 5 isn't a time, such as 5ms"
  "-1s fail a"               => "1: a time must be from 0s to 100 years"
  "101y fail a"              => "1: a time must be from 0s to 100 years"
  "1s fail c"                => "1: there's no switch named c"
  "1s fail a b"              => "1: there's no cable between a and b"
  "2s fail a t\n1s fail t a" => "1: cable a t has already failed"
  "2s fail t\n1s repair t"   => "2: switch t isn't broken"
}

// Drains and undrains.
test mistake_in {
  "1s drain a t\n1s drain t"             => "none"
  "1s fail t\n2s drain t\n3s undrain t"  => "none"
  "2s undrain t\n1s drain t\n2s drain t" => "none"
  "1s drain t\n2s drain a"               => "2: a is a rack switch, which can't be drained"
  "1s undrain a"                         => "1: switch a isn't drained"
  "1s drain t\n2s undrain t a"           => "2: cable a t isn't drained"
  "1s drain t\n2s repair t"              => "2: switch t isn't broken"
  "1s drain t a\n2s fail t a\n3s repair t a\n4s drain a t" => "4: cable a t is already drained"
}
