// These tests run the real main on a simulated machine.
import random
import server/scenarios { CommandResult, run_command, write_file }
import ./expected { expected_report, read_lost, spell_out_carried }
import ./trials { random_trial }

const pods: Str = embed "../examples/pods.wiring"

fn with_tool(scene: fn()) {
  scenarios.run(main, autostart: false, files: [("pods", pods)], scene)
}

test "a wiring is summed up" with scenarios {
  with_tool(() => {
    expect run_command("pods").stdout.starts_with("4 racks, 12 switches in 3 levels, 16 cables\n")
  })
}

test "a mistake names its file and line" with scenarios {
  with_tool(() => {
    write_file("w", "level 0 a\nlevel 1 t\ncable a u")
    expect run_command("w")
      == CommandResult { exit_code: 1, stderr: "defroute: w:3: there's no switch named u\n" }
    write_file("w", "level 0 a\nlevel 1 t")
    expect run_command("w")
      == CommandResult { exit_code: 1, stderr: "defroute: w: a has no cable to the level above\n" }
    expect run_command("x")
      == CommandResult { exit_code: 2, stderr: "defroute: x: no such file or folder\n" }
  })
}

test "a cut cable brings an exception down its plane, and the repair removes it" with scenarios {
  with_tool(() => {
    write_file("f", "100ms fail a1 sa1\n2s repair a1 sa1")
    expect run_command("pods f") == CommandResult {
      stdout: """
        4 racks, 12 switches in 3 levels, 16 cables

        At the start
          exceptions: none
          table sizes:
            level  running  smallest  largest  exception entries
                0        4         2        2                  0
                1        4         3        3                  0
                2        4         4        4                  0

        100ms: cable a1 sa1 fails
        113ms: settled, after 15 messages
          exceptions:
            sa1 sb1 t1 t2: default, except a1
          table sizes:
            level  running  smallest  largest  exception entries
                0        4         2        3                  3
                1        4         2        3                  0
                2        4         3        4                  0

        2s: cable a1 sa1 is repaired
        2.014s: settled, after 18 messages
          exceptions: none
          table sizes:
            level  running  smallest  largest  exception entries
                0        4         2        2                  0
                1        4         3        3                  0
                2        4         4        4                  0

        Lost traffic
          100ms to 110ms (10ms): misrouted, 3 pairs
            a1 -> a2 b1 b2
          100ms to 113ms (13ms): misrouted, 3 pairs
            a2 b1 b2 -> a1

        """,
    }
  })
}

// Runs the example network through these faults, and returns the report.
fn report_of(faults: Str, options: Str = "") -> Text {
  write_file("f", faults)
  outcome = run_command("pods f {options}")
  expect outcome.exit_code == 0 and outcome.stderr == ""
  outcome.stdout
}

test "an exception goes no further while another parent can deliver" with scenarios {
  with_tool(() => {
    expect report_of("0s fail sa1 t1")
      .contains("exceptions:\n    t1: default, except a1 a2\n  table")
  })
}

test "switches with no way to the top withdraw their default routes" with scenarios {
  with_tool(() => {
    text = report_of("0s fail t1\n0s fail t2\n0s fail t3\n0s fail t4")
    expect text.contains("sa1 sa2: no default, only a1 a2\n    sb1 sb2: no default, only b1 b2\n")
    expect text.contains("2        0         -        -                  0\n")
  })
}

test "the options set the timing, within limits" with scenarios {
  with_tool(() => {
    expect report_of("0s fail a1 sa1", "--delay 5ms --detect 0s").contains("\n15ms: settled")
    expect run_command("pods {each("--delay 0s", "--detect=-1s", "--detect 25h")}").exit_code == 2
  })
}

test "a mistake in the faults stops the run before it prints anything" with scenarios {
  with_tool(() => {
    write_file("f", "1s fail t1\n2s repair t2")
    expect run_command("pods f")
      == CommandResult { exit_code: 1, stderr: "defroute: f:2: switch t2 isn't broken\n" }
  })
}

test "a comment ends at a carriage return, and doesn't hide the faults after it" with scenarios {
  with_tool(() => {
    expect report_of("# Tuesday's outage\r1s fail a1\r").contains("\n1s: switch a1 fails\n")
  })
}

test "a rack that's never repaired stays cut off" with scenarios {
  with_tool(() => {
    lost = "Lost traffic\n  1s onward: cut off, 6 pairs\n    a1 -> a2 b1 b2\n    a2 b1 b2 -> a1\n"
    expect report_of("1s fail a1").ends_with(lost)
    expect report_of("").ends_with("\nLost traffic: none\n")
  })
}

test "a switch that starts again loses no traffic while it learns its routes" with scenarios {
  with_tool(() => {
    name = each("t1", "sa1")
    (_, lost) = report_of("0s fail {name}\n1s repair {name}").cut_text("Lost traffic")
    expect report_of("0s fail {name}").ends_with(lost else panic("the report has that heading"))
  })
}

test "a long list of most racks is given by those it leaves out" with scenarios {
  with_tool(() => {
    write_file("w", "level 0 a b c d e f g h i j\nlevel 1 t\ncable t a b c d e f g h i j")
    write_file("f", "0s fail c t")
    expect run_command("w f").stdout.ends_with("every rack but c -> c\n    c -> every rack but c\n")
  })
}

test "--trace shows an exception on its way down" with scenarios {
  with_tool(() => {
    expect report_of("0s fail a1 sa1", "--trace").contains("""
      0s: cable a1 sa1 fails
      11ms: t1 advertises default, except a1
      11ms: t2 advertises default, except a1
      12ms: sa1 advertises default, except a1
      12ms: sb1 advertises default, except a1
      13ms: settled
      """)
  })
}

test "--tables lists every kind of entry" with scenarios {
  with_tool(() => {
    text = report_of("0s fail a1 sa1", "--tables")
    expect text.contains("""
      table of b1:
          b1: deliver
          a1: up to sb2
          (default): up to sb1 sb2
      """)
    expect text.contains("""
      table of sa1:
          a2: down to a2
          (default): up to t1 t2
      """)
  })
}

test "racks that all lose each other's traffic share one line" with scenarios {
  with_tool(() => {
    write_file("w", "level 0 a b c d e f g h i j\nlevel 1 t\ncable t a b c d e f g h i j")
    write_file("f", "0s fail t")
    expect run_command("w f").stdout.ends_with("cut off, 90 pairs\n    every rack -> every rack\n")
  })
}

test "--trace shows a top switch lose all its routes, and get its default back" with scenarios {
  with_tool(() => {
    text =
      report_of("0s fail t1 sa1\n0s fail t1 sb1\n1s repair t1 sa1\n1s repair t1 sb1", "--trace")
    expect text.contains("\n10ms: t1 advertises no routes\n")
    expect text.contains("\n1.011s: t1 advertises default\n")
  })
}

// Runs two racks under two top switches, where these cables join t to the racks.
fn report_with_cables(cables: Str, faults: Str, options: Str = "") -> Text {
  write_file("w", "level 0 a b\nlevel 1 t u\ncable u a b\n{cables}")
  write_file("f", faults)
  run_command("w f {options}").stdout
}

test "news that's lost on a slow cable doesn't hold up settling" with scenarios {
  with_tool(() => {
    text = report_with_cables("cable t a\ncable t b delay=1h", "1s fail a t\n2s fail b t")
    expect text.contains("\n2.011s: settled")
  })
}

test "a cable's own delay sets when a loss ends" with scenarios {
  with_tool(() => {
    // t notices at 10ms, and b hears its exception 7ms later.
    expect report_with_cables("cable t a\ncable t b delay=7ms", "0s fail a t", "--delay 2ms")
      .ends_with("  0s to 17ms (17ms): misrouted, 1 pair\n    b -> a\n")
  })
}

test "the management links use --delay, whatever the cables' delays are" with scenarios {
  with_tool(() => {
    // u notices at 10ms that it has lost a too. Once t hears that, its exception helps nobody.
    write_file("w", "level 0 a b\nlevel 1 t u\ncable t a b delay=7ms\ncable u a b delay=7ms")
    write_file("f", "0s fail a t\n1s fail a u")
    expect run_command("w f --delay 2ms --trace").stdout.contains("""
      1s: cable a u fails
      1.012s: t advertises default
      1.019s: settled
      """)
  })
}

// Runs the command on a made-up network and faults, checks all that it prints, and returns that.
fn check_random_run(
  seed: u64,
  fewest_racks: Size,
  most_racks: Size,
  has_drains: Bool,
) -> ignorable Text {
  var rng = random.new(seed)
  rack_count = rng.between(fewest_racks, most_racks)
  var trial = random_trial(edit rng, rack_count)
  if has_drains { trial = trial.with_drains(edit rng) }
  if rng.chance(0.3) { trial.faults.truncate(trial.faults.size / 2) }
  tables = rng.chance(0.5)
  trace = rng.chance(0.5)
  var arguments = "w f --delay {trial.timing.delay} --detect {trial.timing.detect}"
  if tables { arguments.add(" --tables") }
  if trace { arguments.add(" --trace") }

  write_file("w", trial.model.wiring_text())
  write_file("f", trial.model.faults_text(trial.faults, edit rng))
  outcome = run_command(arguments)
  expect outcome.exit_code == 0 and outcome.stderr == "" and outcome.stdout.ends_with("\n")
  expect not outcome.stdout.contains("drop")

  expected = expected_report(trial, tables, trace)
  printed = spell_out_carried(outcome.stdout, rack_count)
  expect printed.first_bytes(expected.text.size) == expected.text
  expect read_lost(printed[expected.text.size..], rack_count) == expected.lost
  outcome.stdout
}

test "the whole report agrees with a plain simulation" (seed: u64) with scenarios {
  with_tool(() => { check_random_run(seed, 1, 16, has_drains: each(false, true)) })
}

// A set of racks is stored in words of 64 bits.
test "the whole report agrees with a plain simulation of over 64 racks" (seed: u64) with scenarios {
  set_time_limit(120s)
  with_tool(() => {
    check_random_run(seed, 65, 135, has_drains: each(false, true))
  })
}

test "the made-up runs reach every wording in the report" with scenarios {
  with_tool(() => {
    var text = ""
    for seed in 0..100 {
      for has_drains in [false, true] { text.add(check_random_run(u64(seed), 9, 16, has_drains)) }
    }

    for wording in [
      "every rack but",
      "every rack ->",
      "onward",
      "misrouted",
      "cut off",
      "advertises",
      "default, except",
      "no default, only",
      "no routes",
      ": down to",
      " -  ",
      "is undrained",
      ": idle",
      "still carries",
      "no path to the top from n",
      "no path to the top from every rack\n",
      "no path to the top from every rack but",
      "; last resort\n",
      "; last resort except for",
      "; last resort for",
    ] {
      expect text.contains(wording)
    }
  })
}

const flat = "level 0 a b c\nlevel 1 t u\ncable t a b c\ncable u a b c\n"

fn run_with(wiring: Str, faults: Str, options: Str = "") -> CommandResult {
  write_file("wiring", wiring)
  write_file("faults", faults)
  run_command("wiring faults {options}")
}

test "a drain that makes no sense is a mistake in the file" with scenarios {
  with_tool(() => {
    for (faults, mistake) in [
      ("1s drain t\n2s drain a\n", "2: a is a rack switch, which can't be drained"),
      (
        "1s drain t a\n2s fail t a\n3s repair t a\n4s drain a t\n",
        "4: cable a t is already drained",
      ),
      ("1s drain t\n2s undrain t a\n", "2: cable a t isn't drained"),
    ] {
      expect run_with(flat, faults)
        == CommandResult { exit_code: 1, stderr: "defroute: faults:{mistake}\n" }
    }
  })
}

// Times that aren't whole microseconds.

test "a delay that's under a microsecond is refused for that reason" with scenarios {
  with_tool(() => {
    expect run_with("level 0 a b\nlevel 1 t u\ncable t a b\ncable u a b delay=500ns\n", "")
      == CommandResult {
        exit_code: 1,
        stderr: "defroute: wiring:4: a delay must be at least 1us, and at most 24h\n",
      }

    expect run_with(flat, "", "--delay 500ns") == CommandResult {
      exit_code: 2,
      stderr: "defroute: --delay: must be at least 1us, and at most 24h (see --help)\n",
    }
  })
}

// Gives the command a time in one of the four places that take one.
fn run_with_time(place: Str, time: Str) -> CommandResult {
  match place {
    "cable" => run_with("{flat}level 1 v\ncable v a b c delay={time}", "1s fail a v")
    "fault" => run_with(flat, "{time} fail a u")
    else => run_with(flat, "1s fail a u", "{place}={time}")
  }
}

test "any time is rounded down to the microsecond, and refused only if that's out of range" (
  seed: u64,
) with scenarios {
  var rng = random.new(seed)
  day = 24h.micros()
  micros = [-1, 0, 1, rng.below(5000), day, day + 1][rng.below(6)]
  nanos = micros * 1000 + [0, 1, 999, rng.below(1000)][rng.below(4)]
  written = if micros < 0 or rng.chance(0.5) {
    "{nanos}ns"
  } else {
    "{micros}.{(nanos % 1000).zero_pad(3)}us"
  }

  with_tool(() => {
    for place in ["cable", "fault", "--delay", "--detect"] {
      (is_in_range, range) = match place {
        "fault" => (0 <= micros, "from 0s to 100 years")
        "--detect" => (0 <= micros <= day, "from 0s to 24h")
        else => (1 <= micros <= day, "at least 1us, and at most 24h")
      }

      outcome = run_with_time(place, written)
      expect outcome == run_with_time(place, "{micros}us")
      expect if is_in_range { outcome.exit_code == 0 } else { outcome.stderr.contains(range) }
    }
  })
}

const examples: [(Str, Str)] = embed "../examples/"
const transcripts: [(Str, Str)] = embed "../test/reports/"

// A transcript shows each input after `$ cat NAME`, and then the whole report after its command.
// The command may also name the files in examples/.
fn check_transcript(transcript: Str) {
  (inputs, some(session)) = transcript.cut_text("$ tmp/main ") else panic("there's no command")
  for (name, text) in examples { write_file("examples/{name}", text) }
  for input in inputs.split_text("$ cat ").list()[1..] {
    (name, some(text)) = input.cut('\n') else panic("a file's name ends its line")
    write_file(name, text)
  }

  (arguments, some(report)) = session.cut('\n') else panic("there's no report")
  expect run_command(arguments) == CommandResult { stdout: report }
}

test "each worked example in test/reports prints its whole report" with scenarios {
  (_, transcript) = each(transcripts)
  with_tool(() => check_transcript(transcript))
}
