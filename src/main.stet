// The command: it reads the files, and writes what the other modules make of them.
import cli
import io
import system
import ./probes
import ./sheet { Mistake }

// Charts buried soil moisture probes, and follows each watering down through them.
data Options {
  readings: cli.File,  // a CSV file with a time column, and a column for each depth in cm
}

Options is cli.Cli { readings as "READINGS" }

data Failure { exit_code: u8, message: Text }

fn load<T: Owned>(file: cli.File, parse: fn(Str) -> List<T> fails Mistake) -> List<T> {
  text = io.read_text(file.path()) catch e { fail Failure { exit_code: 2, message: "{e}" } }
  parse(text) catch e {
    fail Failure { exit_code: 1, message: "{file.text()}: line {e.line}: {e.message}" }
  }
}

fn run(options: Options) {
  for probe in load(options.readings, text => probes.parse(text)) {
    Console.print("{probe.depth} cm: {probe.readings.size.with_noun("reading", "readings")}")
  }
}

fn main() -> u8 {
  options = cli.read<Options>("soiltrace") catch e { return cli.report(e) }
  run(options) catch failure {
    return io.report(failure.exit_code, "soiltrace: {system.unquoted_line(failure.message)}")
  }

  0
}
