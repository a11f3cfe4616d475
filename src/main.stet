// The command: it reads the files, runs the simulation and prints the report.
import cli
import io
import system
import ./lines { Mistake }
import ./report
import ./wiring

// Simulates how the switches of a layered network route around faults.
data Options { wiring: cli.File }

Options is cli.Cli { wiring as "WIRING" }

data Failure { exit_code: u8, message: Text }

fn load<T: Owned>(file: cli.File, parse: fn(Str) -> T fails Mistake) -> T {
  text = io.read_text(file.path()) catch e { fail Failure { exit_code: 2, message: e.unquoted() } }
  parse(text) catch mistake {
    place = if mistake.line is some(line) { "{file}:{line}" } else { "{file}" }
    fail Failure { exit_code: 1, message: "{place}: {mistake.message}" }
  }
}

fn run(options: Options) {
  network = load(options.wiring, text => wiring.parse(text))
  io.with_stdout(print => print(report.summary(network))) catch e {
    fail Failure { exit_code: 3, message: "the output is incomplete: {e.text()}" }
  }
}

fn main() -> u8 {
  options = cli.read<Options>("defroute") catch e { return cli.report(e) }
  run(options) catch failure {
    return io.report(failure.exit_code, "defroute: {system.unquoted_line(failure.message)}")
  }

  0
}
