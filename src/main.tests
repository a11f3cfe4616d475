// These tests run the real main on a simulated machine.
import random
import server/scenarios { CommandResult, run_command, write_file }
import ./expected { expected_report, read_lost, spell_out_carried }
import ./trials { random_trial }

const pods: Str = embed "../examples/pods.wiring"

fn with_tool(scene: fn()) {
  scenarios.run(main, autostart: false, files: [("pods", pods)], scene)
}

test "a wiring is summed up" with scenarios {
  with_tool(() => {
    expect run_command("pods").stdout.starts_with("4 racks, 12 switches in 3 levels, 16 cables\n")
  })
}

test "a mistake names its file and line" with scenarios {
  with_tool(() => {
    write_file("w", "level 0 a\nlevel 1 t\ncable a u")
    expect run_command("w")
      == CommandResult { exit_code: 1, stderr: "defroute: w:3: there's no switch named u\n" }
    write_file("w", "level 0 a\nlevel 1 t")
    expect run_command("w")
      == CommandResult { exit_code: 1, stderr: "defroute: w: a has no cable to the level above\n" }
    expect run_command("x")
      == CommandResult { exit_code: 2, stderr: "defroute: x: no such file or folder\n" }
  })
}

test "a cut cable brings an exception down its plane, and the repair removes it" with scenarios {
  with_tool(() => {
    write_file("f", "100ms fail a1 sa1\n2s repair a1 sa1")
    expect run_command("pods f") == CommandResult {
      stdout: """
        4 racks, 12 switches in 3 levels, 16 cables

        At the start
          exceptions: none
          table sizes:
            level  running  smallest  largest  exception entries
                0        4         2        2                  0
                1        4         3        3                  0
                2        4         4        4                  0

        100ms: cable a1 sa1 fails
        113ms: settled, after 15 messages
          exceptions:
            sa1 sb1 t1 t2: default, except a1
          table sizes:
            level  running  smallest  largest  exception entries
                0        4         2        3                  3
                1        4         2        3                  0
                2        4         3        4                  0

        2s: cable a1 sa1 is repaired
        2.014s: settled, after 18 messages
          exceptions: none
          table sizes:
            level  running  smallest  largest  exception entries
                0        4         2        2                  0
                1        4         3        3                  0
                2        4         4        4                  0

        Lost traffic
          100ms to 110ms (10ms): misrouted, 3 pairs
            a1 -> a2 b1 b2
          100ms to 113ms (13ms): misrouted, 3 pairs
            a2 b1 b2 -> a1

        """,
    }
  })
}

// Runs the example network through these faults, and returns the report.
fn report_of(faults: Str, options: Str = "") -> Text {
  write_file("f", faults)
  outcome = run_command("pods f {options}")
  expect outcome.exit_code == 0 and outcome.stderr == ""
  outcome.stdout
}

test "an exception goes no further while another parent can deliver" with scenarios {
  with_tool(() => {
    expect report_of("0s fail sa1 t1")
      .contains("exceptions:\n    t1: default, except a1 a2\n  table")
  })
}

test "switches with no way to the top withdraw their default routes" with scenarios {
  with_tool(() => {
    text = report_of("0s fail t1\n0s fail t2\n0s fail t3\n0s fail t4")
    expect text.contains("sa1 sa2: no default, only a1 a2\n    sb1 sb2: no default, only b1 b2\n")
    expect text.contains("2        0         -        -                  0\n")
  })
}

test "the options set the timing, within limits" with scenarios {
  with_tool(() => {
    expect report_of("0s fail a1 sa1", "--delay 5ms --detect 0s").contains("\n15ms: settled")
    expect run_command("pods {each("--delay 0s", "--detect=-1s", "--detect 25h")}").exit_code == 2
  })
}

test "a mistake in the faults stops the run before it prints anything" with scenarios {
  with_tool(() => {
    write_file("f", "1s fail t1\n2s repair t2")
    expect run_command("pods f")
      == CommandResult { exit_code: 1, stderr: "defroute: f:2: switch t2 isn't broken\n" }
  })
}

test "a comment ends at a carriage return, and doesn't hide the faults after it" with scenarios {
  with_tool(() => {
    expect report_of("# Tuesday's outage\r1s fail a1\r").contains("\n1s: switch a1 fails\n")
  })
}

test "a rack that's never repaired stays cut off" with scenarios {
  with_tool(() => {
    lost = "Lost traffic\n  1s onward: cut off, 6 pairs\n    a1 -> a2 b1 b2\n    a2 b1 b2 -> a1\n"
    expect report_of("1s fail a1").ends_with(lost)
    expect report_of("").ends_with("\nLost traffic: none\n")
  })
}

test "a switch that starts again loses no traffic while it learns its routes" with scenarios {
  with_tool(() => {
    name = each("t1", "sa1")
    (_, lost) = report_of("0s fail {name}\n1s repair {name}").cut_text("Lost traffic")
    expect report_of("0s fail {name}").ends_with(lost else panic("the report has that heading"))
  })
}

test "a long list of most racks is given by those it leaves out" with scenarios {
  with_tool(() => {
    write_file("w", "level 0 a b c d e f g h i j\nlevel 1 t\ncable t a b c d e f g h i j")
    write_file("f", "0s fail c t")
    expect run_command("w f").stdout.ends_with("every rack but c -> c\n    c -> every rack but c\n")
  })
}

test "--trace shows an exception on its way down" with scenarios {
  with_tool(() => {
    expect report_of("0s fail a1 sa1", "--trace").contains("""
      0s: cable a1 sa1 fails
      11ms: t1 advertises default, except a1
      11ms: t2 advertises default, except a1
      12ms: sa1 advertises default, except a1
      12ms: sb1 advertises default, except a1
      13ms: settled
      """)
  })
}

test "--tables lists every kind of entry" with scenarios {
  with_tool(() => {
    text = report_of("0s fail a1 sa1", "--tables")
    expect text.contains("""
      table of b1:
          b1: deliver
          a1: up to sb2
          (default): up to sb1 sb2
      """)
    expect text.contains("""
      table of sa1:
          a2: down to a2
          (default): up to t1 t2
      """)
  })
}

test "racks that all lose each other's traffic share one line" with scenarios {
  with_tool(() => {
    write_file("w", "level 0 a b c d e f g h i j\nlevel 1 t\ncable t a b c d e f g h i j")
    write_file("f", "0s fail t")
    expect run_command("w f").stdout.ends_with("cut off, 90 pairs\n    every rack -> every rack\n")
  })
}

test "--trace shows a top switch lose all its routes, and get its default back" with scenarios {
  with_tool(() => {
    text =
      report_of("0s fail t1 sa1\n0s fail t1 sb1\n1s repair t1 sa1\n1s repair t1 sb1", "--trace")
    expect text.contains("\n10ms: t1 advertises no routes\n")
    expect text.contains("\n1.011s: t1 advertises default\n")
  })
}

// Runs two racks under two top switches, where these cables join t to the racks.
fn report_with_cables(cables: Str, faults: Str, options: Str = "") -> Text {
  write_file("w", "level 0 a b\nlevel 1 t u\ncable u a b\n{cables}")
  write_file("f", faults)
  run_command("w f {options}").stdout
}

test "news that's lost on a slow cable doesn't hold up settling" with scenarios {
  with_tool(() => {
    text = report_with_cables("cable t a\ncable t b delay=1h", "1s fail a t\n2s fail b t")
    expect text.contains("\n2.011s: settled")
  })
}

test "a cable's own delay sets when a loss ends" with scenarios {
  with_tool(() => {
    // t notices at 10ms, and b hears its exception 7ms later.
    expect report_with_cables("cable t a\ncable t b delay=7ms", "0s fail a t", "--delay 2ms")
      .ends_with("  0s to 17ms (17ms): misrouted, 1 pair\n    b -> a\n")
  })
}

test "the management links use --delay, whatever the cables' delays are" with scenarios {
  with_tool(() => {
    // u notices at 10ms that it has lost a too. Once t hears that, its exception helps nobody.
    write_file("w", "level 0 a b\nlevel 1 t u\ncable t a b delay=7ms\ncable u a b delay=7ms")
    write_file("f", "0s fail a t\n1s fail a u")
    expect run_command("w f --delay 2ms --trace").stdout.contains("""
      1s: cable a u fails
      1.012s: t advertises default
      1.019s: settled
      """)
  })
}

// Runs the command on a made-up network and faults, checks all that it prints, and returns that.
fn check_random_run(
  seed: u64,
  fewest_racks: Size,
  most_racks: Size,
  has_drains: Bool,
) -> ignorable Text {
  var rng = random.new(seed)
  rack_count = rng.between(fewest_racks, most_racks)
  var trial = random_trial(edit rng, rack_count)
  if has_drains { trial = trial.with_drains(edit rng) }
  if rng.chance(0.3) { trial.faults.truncate(trial.faults.size / 2) }
  tables = rng.chance(0.5)
  trace = rng.chance(0.5)
  var arguments = "w f --delay {trial.timing.delay} --detect {trial.timing.detect}"
  if tables { arguments.add(" --tables") }
  if trace { arguments.add(" --trace") }

  write_file("w", trial.model.wiring_text())
  write_file("f", trial.model.faults_text(trial.faults, edit rng))
  outcome = run_command(arguments)
  expect outcome.exit_code == 0 and outcome.stderr == "" and outcome.stdout.ends_with("\n")
  expect not outcome.stdout.contains("drop")

  expected = expected_report(trial, tables, trace)
  printed = spell_out_carried(outcome.stdout, rack_count)
  expect printed.first_bytes(expected.text.size) == expected.text
  expect read_lost(printed[expected.text.size..], rack_count) == expected.lost
  outcome.stdout
}

test "the whole report agrees with a plain simulation" (seed: u64) with scenarios {
  with_tool(() => { check_random_run(seed, 1, 16, has_drains: each(false, true)) })
}

// A set of racks is stored in words of 64 bits.
test "the whole report agrees with a plain simulation of over 64 racks" (seed: u64) with scenarios {
  set_time_limit(120s)
  with_tool(() => {
    check_random_run(seed, 65, 135, has_drains: each(false, true))
  })
}

test "the made-up runs reach every wording in the report" with scenarios {
  with_tool(() => {
    var text = ""
    for seed in 0..100 {
      for has_drains in [false, true] { text.add(check_random_run(u64(seed), 9, 16, has_drains)) }
    }

    for wording in [
      "every rack but",
      "every rack ->",
      "onward",
      "misrouted",
      "cut off",
      "advertises",
      "default, except",
      "no default, only",
      "no routes",
      ": down to",
      " -  ",
      "is undrained",
      ": idle",
      "still carries",
      "no path to the top from n",
      "no path to the top from every rack\n",
      "no path to the top from every rack but",
      "; last resort\n",
      "; last resort except for",
      "; last resort for",
    ] {
      expect text.contains(wording)
    }
  })
}

// Worked examples of drains, each with its whole report.

const flat = "level 0 a b c\nlevel 1 t u\ncable t a b c\ncable u a b c\n"

fn run_with(wiring: Str, faults: Str, options: Str = "") -> CommandResult {
  write_file("wiring", wiring)
  write_file("faults", faults)
  run_command("wiring faults {options}")
}

const planned_work: Str = embed "../examples/planned.faults"
const planned_work_report: Str = embed "../test/reports/planned_work.txt"

test "a drained switch fails and is repaired, and no traffic is lost" with scenarios {
  with_tool(() => {
    expect run_with(pods, planned_work) == CommandResult { stdout: planned_work_report }
  })
}

const tables_report: Str = embed "../test/reports/tables.txt"

test "tables show the choices in use, and last resorts are traced" with scenarios {
  with_tool(() => {
    faults = "1s drain t1\n2s drain t2 sa1\n"
    expect run_with(pods, faults, "--trace --tables") == CommandResult { stdout: tables_report }
  })
}

const no_other_way_report: Str = embed "../test/reports/no_other_way.txt"

test "a drained part carries traffic that has no other way" with scenarios {
  with_tool(() => {
    faults = "1s drain t1\n1s drain a1 sa1\n2s fail a1 sa2\n3s fail a1 sa1\n"
    expect run_with(pods, faults, "--trace") == CommandResult { stdout: no_other_way_report }
  })
}

const broken_parts_report: Str = embed "../test/reports/broken_parts.txt"

test "drains are set on broken parts, and listed in the order of the latest" with scenarios {
  with_tool(() => {
    faults = "1s fail u\n2s drain u\n2s drain t a\n3s repair u\n4s fail u c\n5s undrain t a\n5s drain t a\n5s undrain u\n5s drain u\n"
    expect run_with(flat, faults, "--trace") == CommandResult { stdout: broken_parts_report }
  })
}

const stranded_report: Str = embed "../test/reports/stranded.txt"

test "a drained switch with no way to the top lists its last resorts" with scenarios {
  with_tool(() => {
    faults = "1s drain a m\n2s fail m t\n2s drain m\n"
    expect run_with(
      "level 0 a b\nlevel 1 m n\nlevel 2 t\ncable m a b t\ncable n a t\n",
      faults,
      "--trace --tables",
    ) == CommandResult { stdout: stranded_report }
  })
}

test "a drain that makes no sense is a mistake in the file" with scenarios {
  with_tool(() => {
    for (faults, mistake) in [
      ("1s drain t\n2s drain a\n", "2: a is a rack switch, which can't be drained"),
      (
        "1s drain t a\n2s fail t a\n3s repair t a\n4s drain a t\n",
        "4: cable a t is already drained",
      ),
      ("1s drain t\n2s undrain t a\n", "2: cable a t isn't drained"),
    ] {
      expect run_with(flat, faults)
        == CommandResult { exit_code: 1, stderr: "defroute: faults:{mistake}\n" }
    }
  })
}

// Worked examples of packets that a switch has no choices for, each with its whole report.

const three_tops = "level 0 a b\nlevel 1 t u v\ncable a t u v\ncable b t delay=5ms\ncable b u v\n"

const failed_middle_report: Str = embed "../test/reports/failed_middle.txt"

test "a failed middle switch adds no entries to the others of its plane" with scenarios {
  with_tool(() => {
    faults = "1s fail sa1\n"
    expect run_with(pods, faults, "--tables") == CommandResult { stdout: failed_middle_report }
  })
}

const same_offers_report: Str = embed "../test/reports/same_offers.txt"

test "a switch that takes the default route to a rack still advertises the exception"
    with scenarios {
  with_tool(() => {
    faults = "1s fail t1\n2s fail sa1 t2\n3s repair t1\n4s repair sa1 t2\n"
    expect run_with(pods, faults, "--trace") == CommandResult { stdout: same_offers_report }
  })
}

const no_shared_top_report: Str = embed "../test/reports/no_shared_top.txt"

test "racks that share no top switch have no entries for each other" with scenarios {
  with_tool(() => {
    wiring = "level 0 a b\nlevel 1 t u v\ncable t a b\ncable u a b\ncable v a b\n"
    faults = "1s fail v\n2s fail a t\n2s fail b u\n"
    expect run_with(wiring, faults, "--tables") == CommandResult { stdout: no_shared_top_report }
  })
}

const early_recovery_report: Str = embed "../test/reports/early_recovery.txt"

test "the default route reaches a repaired rack before the news does" with scenarios {
  with_tool(() => {
    wiring = "level 0 a b\nlevel 1 t u\ncable t a\ncable t b delay=5ms\ncable u a b\n"
    faults = "1s fail a t\n1s fail b u\n2s repair a t\n"
    expect run_with(wiring, faults) == CommandResult { stdout: early_recovery_report }
  })
}

const no_default_report: Str = embed "../test/reports/no_default.txt"

test "a switch with no default route drops packets, and needs no entry to" with scenarios {
  with_tool(() => {
    wiring = "level 0 a b\nlevel 1 m n\nlevel 2 t u\ncable m a t u\ncable n b t u\n"
    faults = "1s fail m t\n1s fail m u\n"
    expect run_with(wiring, faults, "--tables") == CommandResult { stdout: no_default_report }
  })
}

const partial_default_report: Str = embed "../test/reports/partial_default.txt"

test "traffic is still lost while only some of the default route's parents deliver" with scenarios {
  with_tool(() => {
    faults = "1s fail a t\n1s fail a u\n1s fail b v\n3s repair a t\n"
    expect run_with(three_tops, faults) == CommandResult { stdout: partial_default_report }
  })
}

const shunned_default_report: Str = embed "../test/reports/shunned_default.txt"

test "traffic that takes the default route keeps off its shunned parents" with scenarios {
  with_tool(() => {
    faults = "1s fail a t\n1s fail a u\n1s fail b v\n2s drain u\n3s repair a t\n"
    expect run_with(three_tops, faults) == CommandResult { stdout: shunned_default_report }
  })
}

// Worked examples of a top switch that's repaired, each with its whole report.

const fast_top = "level 0 a b\nlevel 1 t u\ncable t a b\ncable u a b delay=5us\n"

const drained_top_repair_report: Str = embed "../test/reports/drained_top_repair.txt"

test "putting back an idle top switch loses nothing, though the other is drained" with scenarios {
  with_tool(() => {
    faults = "1s fail b u\n2s drain t\n2s drain u\n3s fail u\n4s repair u\n5s undrain u\n"
    expect run_with(fast_top, faults, "--trace")
      == CommandResult { stdout: drained_top_repair_report }
  })
}

const top_repair_report: Str = embed "../test/reports/top_repair.txt"

test "a repaired top switch hears nothing until its peers' news is due" with scenarios {
  with_tool(() => {
    wiring = "level 0 a b\nlevel 1 t u\ncable a t u\ncable b t u delay=1ms\n"
    expect run_with(wiring, "1s fail u\n2s repair u\n", "--delay 5ms --trace")
      == CommandResult { stdout: top_repair_report }
  })
}

const held_news_lost_report: Str = embed "../test/reports/held_news_lost.txt"

test "news that waits for a repaired top switch is lost if its cable breaks" with scenarios {
  with_tool(() => {
    faults = "1s fail u\n2s repair u\n2.0105s fail b u\n3s repair b u\n"
    expect run_with(fast_top, faults, "--trace") == CommandResult { stdout: held_news_lost_report }
  })
}

// Worked examples of idle parts that aren't safe to pull, each with its whole report.

const idle_but_needed_report: Str = embed "../test/reports/idle_but_needed.txt"

test "there's a warning if an idle cable is some racks' only way to the top" with scenarios {
  with_tool(() => {
    wiring = "level 0 a b c\nlevel 1 s u\nlevel 2 t\ncable s a b c t\ncable u a t\n"
    faults = "1s drain s t\n2s fail s t\n3s undrain s t\n4s drain s b\n"
    expect run_with(wiring, faults) == CommandResult { stdout: idle_but_needed_report }
  })
}

const idle_together_report: Str = embed "../test/reports/idle_together.txt"

test "the warning is of all the idle parts together, and names no failed rack" with scenarios {
  with_tool(() => {
    wiring = "level 0 a b c\nlevel 1 s\nlevel 2 t u\ncable s a b c t u\n"
    faults = "1s fail c\n2s drain t\n3s drain s u\n4s undrain t\n"
    expect run_with(wiring, faults) == CommandResult { stdout: idle_together_report }
  })
}

// Times that aren't whole microseconds.

test "a delay that's under a microsecond is refused for that reason" with scenarios {
  with_tool(() => {
    expect run_with("level 0 a b\nlevel 1 t u\ncable t a b\ncable u a b delay=500ns\n", "")
      == CommandResult {
        exit_code: 1,
        stderr: "defroute: wiring:4: a delay must be at least 1us, and at most 24h\n",
      }

    expect run_with(flat, "", "--delay 500ns") == CommandResult {
      exit_code: 2,
      stderr: "defroute: --delay: must be at least 1us, and at most 24h (see --help)\n",
    }
  })
}

const short_times_report: Str = embed "../test/reports/short_times.txt"

test "the options are rounded down to the microsecond" with scenarios {
  with_tool(() => {
    wiring = "level 0 a b\nlevel 1 t u\ncable t a b\ncable u a b\n"
    expect run_with(wiring, "1s fail a u\n", "--delay 1.5us --detect 2500ns")
      == CommandResult { stdout: short_times_report }
  })
}

// Gives the command a time in one of the four places that take one.
fn run_with_time(place: Str, time: Str) -> CommandResult {
  match place {
    "cable" => run_with("{flat}level 1 v\ncable v a b c delay={time}", "1s fail a v")
    "fault" => run_with(flat, "{time} fail a u")
    else => run_with(flat, "1s fail a u", "{place}={time}")
  }
}

test "any time is rounded down to the microsecond, and refused only if that's out of range" (
  seed: u64,
) with scenarios {
  var rng = random.new(seed)
  day = 24h.micros()
  micros = [-1, 0, 1, rng.below(5000), day, day + 1][rng.below(6)]
  nanos = micros * 1000 + [0, 1, 999, rng.below(1000)][rng.below(4)]
  written = if micros < 0 or rng.chance(0.5) {
    "{nanos}ns"
  } else {
    "{micros}.{(nanos % 1000).zero_pad(3)}us"
  }

  with_tool(() => {
    for place in ["cable", "fault", "--delay", "--detect"] {
      (is_in_range, range) = match place {
        "fault" => (0 <= micros, "from 0s to 100 years")
        "--detect" => (0 <= micros <= day, "from 0s to 24h")
        else => (1 <= micros <= day, "at least 1us, and at most 24h")
      }

      outcome = run_with_time(place, written)
      expect outcome == run_with_time(place, "{micros}us")
      expect if is_in_range { outcome.exit_code == 0 } else { outcome.stderr.contains(range) }
    }
  })
}
