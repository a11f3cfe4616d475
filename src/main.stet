// The command: it reads the files, runs the simulation and prints the report.
import cli
import io
import system
import time
import ./faults
import ./lines { Mistake }
import ./network { Timing }
import ./simulation { Detail }
import ./wiring

// Simulates how the switches of a layered network route around faults.
data Options {
  wiring: cli.File,
  faults: cli.File?,
  delay: DelayOption = TimeOption { length: 1ms },  // how long news takes between neighbors
  // how long it takes to notice a fault or a repair
  detect: DetectOption = TimeOption { length: 10ms },
  tables: Bool,  // print every routing table whenever news settles
  trace: Bool,   // print each change to what a switch advertises
}

// A time that's rounded down to the microsecond, as in the files. An option that's a plain Duration
// refuses 1.5us.
data TimeOption { length: Duration }

TimeOption is Shown {
  fn text(self) -> Text { time.format_duration(@length) }
}

TimeOption is FromText {
  misfit = "has to be a length of time, such as 250ms, 30s or 1h30m"

  fn read(text: Str) -> TimeOption? { TimeOption { length: try time.parse_duration(text) } }
}

type DelayOption = TimeOption where 1us <= it.length <= 24h, "must be at least 1us, and at most 24h"
type DetectOption = TimeOption where 0s <= it.length <= 24h, "must be from 0s to 24h"

Options is cli.Cli {
  wiring as "WIRING", faults as "FAULTS", delay as "--delay TIME", detect as "--detect TIME"
}

data Failure { exit_code: u8, message: Text }

fn load<T: Owned>(file: cli.File, parse: fn(Str) -> T fails Mistake) -> T {
  text = io.read_text(file.path()) catch e { fail Failure { exit_code: 2, message: e.unquoted() } }
  parse(text) catch mistake {
    place = if mistake.line is some(line) { "{file}:{line}" } else { "{file}" }
    fail Failure { exit_code: 1, message: "{place}: {mistake.message}" }
  }
}

fn run(options: Options) {
  wired = load(options.wiring, text => wiring.parse(text))
  schedule: List<faults.Fault> = if options.faults is some(file) {
    load(file, text => faults.parse(text, wired))
  } else {
    []
  }

  timing = Timing { delay: options.delay.length, detect: options.detect.length }
  detail = Detail { tables: options.tables, trace: options.trace }
  io.with_stdout(
    print => simulation.run(wired, schedule, timing, detail, text => print(text))
  ) catch e {
    fail Failure { exit_code: 3, message: "the output is incomplete: {e.text()}" }
  }
}

fn main() -> u8 {
  options = cli.read<Options>("defroute") catch e { return cli.report(e) }
  run(options) catch failure {
    return io.report(failure.exit_code, "defroute: {system.unquoted_line(failure.message)}")
  }

  0
}
