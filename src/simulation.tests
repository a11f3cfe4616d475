// Tests of whole runs of the command: worked examples, timing, and made-up networks.
import random
import server/scenarios { CommandResult }
import ./expected { expected_report, read_lost, spell_out_carried }
import ./main { report_of, run_on }
import ./samples { pods, two_racks_with }
import ./trials { random_trial }

// Worked examples.

const examples: [(Str, Str)] = embed "../examples/"
const transcripts: [(Str, Str)] = embed "../test/reports/"

// A transcript shows each input after `$ cat NAME`, and then the whole report after its command.
// The command may also name the files in examples/.
fn check_transcript(transcript: Str) {
  (inputs, some(session)) = transcript.cut_text("$ tmp/main ") else panic("there's no command")
  var files: List<(Text, Str)> = examples.map(((name, text)) => ("examples/{name}", text))
  for input in inputs.split_text("$ cat ").list()[1..] {
    (name, some(text)) = input.cut('\n') else panic("a file's name ends its line")
    files.push((name, text))
  }

  (arguments, some(stdout)) = session.cut('\n') else panic("there's no report")
  expect run_on(files, arguments) == CommandResult { stdout }
}

test "each worked example in test/reports prints its whole report" with scenarios {
  (_, transcript) = each(transcripts)
  check_transcript(transcript)
}

const readme: Str = embed "../README.md"

test "the README's first run goes exactly as it's shown" with scenarios {
  transcript = readme.split_text("```\n").get(1) else panic("there's no fenced block")
  for (name, text) in examples {
    if name.starts_with("small.") { expect transcript.contains("$ cat examples/{name}\n{text}$") }
  }

  check_transcript(transcript)
}

// Timing.

test "a switch that starts again loses no traffic while it learns its routes" with scenarios {
  name = each("t1", "sa1")
  (_, lost) = report_of(pods, "0s fail {name}\n1s repair {name}").cut_text("Lost traffic")
  expect report_of(pods, "0s fail {name}").ends_with(lost else panic("the report has that heading"))
}

test "news that's lost on a slow cable doesn't hold up settling" with scenarios {
  wiring = two_racks_with("cable u a b\ncable t a\ncable t b delay=1h")
  expect report_of(wiring, "1s fail a t\n2s fail b t").contains("\n2.011s: settled")
}

test "a cable's own delay sets when a loss ends" with scenarios {
  // t notices at 10ms, and b hears its exception 7ms later.
  wiring = two_racks_with("cable u a b\ncable t a\ncable t b delay=7ms")
  expect report_of(wiring, "0s fail a t", "--delay 2ms")
    .ends_with("  0s to 17ms (17ms): misrouted, 1 pair\n    b -> a\n")
}

test "the management links use --delay, whatever the cables' delays are" with scenarios {
  // u notices at 10ms that it has lost a too. Once t hears that, its exception helps nobody.
  wiring = two_racks_with("cable t a b delay=7ms\ncable u a b delay=7ms")
  expect report_of(wiring, "0s fail a t\n1s fail a u", "--delay 2ms --trace").contains("""
    1s: cable a u fails
    1.012s: t advertises default
    1.019s: settled
    """)
}

// Made-up networks.

// Runs the command on a made-up network and faults, checks all that it prints, and returns that.
fn check_random_run(
  seed: u64,
  fewest_racks: Size,
  most_racks: Size,
  has_drains: Bool,
) -> ignorable Text {
  var rng = random.new(seed)
  rack_count = rng.between(fewest_racks, most_racks)
  var trial = random_trial(edit rng, rack_count)
  if has_drains { trial = trial.with_drains(edit rng) }
  if rng.chance(0.3) { trial.faults.truncate(trial.faults.size / 2) }
  tables = rng.chance(0.5)
  trace = rng.chance(0.5)
  var options = "--delay {trial.timing.delay} --detect {trial.timing.detect}"
  if tables { options.add(" --tables") }
  if trace { options.add(" --trace") }

  faults = trial.model.faults_text(trial.faults, edit rng)
  text = report_of(trial.model.wiring_text(), faults, options)
  expect text.ends_with("\n")
  expect not text.contains("drop")

  expected = expected_report(trial, tables, trace)
  printed = spell_out_carried(text, rack_count)
  expect printed.first_bytes(expected.text.size) == expected.text
  expect read_lost(printed[expected.text.size..], rack_count) == expected.lost
  text
}

test "the whole report agrees with a plain simulation" (seed: u64) with scenarios {
  check_random_run(seed, 1, 16, has_drains: each(false, true))
}

// A set of racks is stored in words of 64 bits.
test "the whole report agrees with a plain simulation of over 64 racks" (seed: u64) with scenarios {
  set_time_limit(120s)
  check_random_run(seed, 65, 135, has_drains: each(false, true))
}

test "the made-up runs reach every wording in the report" with scenarios {
  var text = ""
  for seed in 0..100 {
    for has_drains in [false, true] { text.add(check_random_run(u64(seed), 9, 16, has_drains)) }
  }

  for wording in [
    "every rack but",
    "every rack ->",
    "onward",
    "misrouted",
    "cut off",
    "advertises",
    "default, except",
    "no default, only",
    "no routes",
    ": down to",
    " -  ",
    "is undrained",
    ": idle",
    "still carries",
    "no path to the top from n",
    "no path to the top from every rack\n",
    "no path to the top from every rack but",
    "; last resort\n",
    "; last resort except for",
    "; last resort for",
  ] {
    expect text.contains(wording)
  }
}
