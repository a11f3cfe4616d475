// Runs the real main on a simulated machine, and tests how it takes its files and options.
// report.tests tries each part of what it prints, and simulation.tests tries whole runs.
import random
import server/scenarios { CommandResult, run_command, write_file }
import ./samples { pods, two_racks, two_racks_with }

// Runs the command on a machine that has just these files, each a name and its text.
pub fn run_on(files: [(Text, Str)], arguments: Str) -> CommandResult {
  var outcome = CommandResult {}
  scenarios.run(main, autostart: false, () => {
    for (name, text) in files { write_file(name, text) }
    outcome = run_command(arguments)
  })

  outcome
}

fn run_with(wiring: Str, faults: Str? = none, options: Str = "") -> CommandResult {
  text = faults else return run_on([("wiring", wiring)], "wiring {options}")
  run_on([("wiring", wiring), ("faults", text)], "wiring faults {options}")
}

// Returns the report of a run that has to succeed.
pub fn report_of(wiring: Str, faults: Str? = none, options: Str = "") -> Text {
  outcome = run_with(wiring, faults, options)
  expect outcome.exit_code == 0 and outcome.stderr == ""
  outcome.stdout
}

// The result of a run that prints this message, and no report.
fn refusal(exit_code: u8, message: Str) -> CommandResult {
  CommandResult { exit_code, stderr: "defroute: {message}\n" }
}

const flat = "level 0 a b c\nlevel 1 t u\ncable t a b c\ncable u a b c\n"

// The files.

test "a wiring needs no faults, and may mix its comments, line endings and order" with scenarios {
  wiring = "# Row 1\r\ncable spine:2 dc1/r_2 dc1/r-1.a delay=2ms\r\n"
    + "level 1 spine:2 spine:1# the top\rlevel 0 dc1/r_2\tdc1/r-1.a\n\n"
    + "cable dc1/r_2 spine:1\ncable spine:1 dc1/r-1.a"
  expect report_of(wiring, options: "--tables") == """
    2 racks, 4 switches in 2 levels, 4 cables

    At the start
      exceptions: none
      table sizes:
        level  running  smallest  largest  exception entries
            0        2         2        2                  0
            1        2         2        2                  0
      table of dc1/r_2:
        dc1/r_2: deliver
        (default): up to spine:2 spine:1
      table of dc1/r-1.a:
        dc1/r-1.a: deliver
        (default): up to spine:2 spine:1
      table of spine:2:
        dc1/r_2: down to dc1/r_2
        dc1/r-1.a: down to dc1/r-1.a
      table of spine:1:
        dc1/r_2: down to dc1/r_2
        dc1/r-1.a: down to dc1/r-1.a

    Lost traffic: none

    """
}

test "a file that can't be read is named" with scenarios {
  expect run_on([], "x") == refusal(2, "x: no such file or folder")
  expect run_on([("wiring", two_racks)], "wiring missing")
    == refusal(2, "missing: no such file or folder")
}

test "a mistake names its file and line" with scenarios {
  expect run_with("level 0 a\nlevel 1 t\ncable a u")
    == refusal(1, "wiring:3: there's no switch named u")
  expect run_with("level 0 a\nlevel 1 t") == refusal(1, "wiring: a has no cable to the level above")
}

test "a top switch that can't reach a rack is refused" with scenarios {
  expect run_with(two_racks_with("cable t a b\ncable u a\n"))
    == refusal(1, "wiring: u has no path down to rack b")
}

test "a mistake in the faults stops the run before it prints anything" with scenarios {
  expect run_with(pods, "1s fail t1\n2s repair t2")
    == refusal(1, "faults:2: switch t2 isn't broken")
}

test "failing a part twice is refused at the later time" with scenarios {
  expect run_with(two_racks, "2s fail a t\n1s fail t a\n3s repair a t\n")
    == refusal(1, "faults:1: cable a t has already failed")
}

test "a drain that makes no sense is a mistake in the file" with scenarios {
  for (faults, mistake) in [
    ("1s drain t\n2s drain a\n", "2: a is a rack switch, which can't be drained"),
    ("1s drain t a\n2s fail t a\n3s repair t a\n4s drain a t\n", "4: cable a t is already drained"),
    ("1s drain t\n2s undrain t a\n", "2: cable a t isn't drained"),
  ] {
    expect run_with(flat, faults) == refusal(1, "faults:{mistake}")
  }
}

test "a comment ends at a carriage return, and doesn't hide the faults after it" with scenarios {
  expect report_of(pods, "# Tuesday's outage\r1s fail a1\r").contains("\n1s: switch a1 fails\n")
}

// The options, and lengths of time.

test "the options set the timing, within limits" with scenarios {
  expect report_of(pods, "0s fail a1 sa1", "--delay 5ms --detect 0s").contains("\n15ms: settled")
  expect run_with(pods, options: each("--delay 0s", "--detect=-1s", "--detect 25h")).exit_code == 2
}

test "a delay that's under a microsecond is refused for that reason" with scenarios {
  expect run_with(two_racks_with("cable t a b\ncable u a b delay=500ns\n"), "")
    == refusal(1, "wiring:4: a delay must be at least 1us, and at most 24h")
  expect run_with(flat, "", "--delay 500ns")
    == refusal(2, "--delay: must be at least 1us, and at most 24h (see --help)")
}

// Gives the command a time in one of the four places that take one.
fn run_with_time(place: Str, time: Str) -> CommandResult {
  match place {
    "cable" => run_with("{flat}level 1 v\ncable v a b c delay={time}", "1s fail a v")
    "fault" => run_with(flat, "{time} fail a u")
    else => run_with(flat, "1s fail a u", "{place}={time}")
  }
}

test "any time is rounded down to the microsecond, and refused only if that's out of range" (
  seed: u64,
) with scenarios {
  var rng = random.new(seed)
  day = 24h.micros()
  micros = [-1, 0, 1, rng.below(5000), day, day + 1][rng.below(6)]
  nanos = micros * 1000 + [0, 1, 999, rng.below(1000)][rng.below(4)]
  written = if micros < 0 or rng.chance(0.5) {
    "{nanos}ns"
  } else {
    "{micros}.{(nanos % 1000).zero_pad(3)}us"
  }

  for place in ["cable", "fault", "--delay", "--detect"] {
    (is_in_range, range) = match place {
      "fault" => (0 <= micros, "from 0s to 100 years")
      "--detect" => (0 <= micros <= day, "from 0s to 24h")
      else => (1 <= micros <= day, "at least 1us, and at most 24h")
    }

    outcome = run_with_time(place, written)
    expect outcome == run_with_time(place, "{micros}us")
    expect if is_in_range { outcome.exit_code == 0 } else { outcome.stderr.contains(range) }
  }
}
