// The command: it reads the files, and writes what the other modules make of them.
import cli
import io
import system
import ./probes
import ./rises
import ./sheet { Mistake }
import ./summary
import ./survey { Survey }
import ./waterings

// Charts buried soil moisture probes, and follows each watering down through them.
data Options {
  readings: cli.File,  // a CSV file with a time column, and a column for each depth in cm
  log: cli.File?,  // a CSV file of waterings and rain, with the columns start, end, kind and mm
  roots: probes.Depth,  // how deep the roots go, in cm
  min_rise: rises.Threshold = 1,  // the least gain that counts as a rise, in percentage points
}

Options is cli.Cli {
  readings as "READINGS", roots as "--roots CM", min_rise as "--min-rise POINTS"
}

data Failure { exit_code: u8, message: Text }

fn load<T: Owned>(file: cli.File, parse: fn(Str) -> List<T> fails Mistake) -> List<T> {
  text = io.read_text(file.path()) catch e { fail Failure { exit_code: 2, message: "{e}" } }
  parse(text) catch e {
    fail Failure { exit_code: 1, message: "{file.text()}: line {e.line}: {e.message}" }
  }
}

fn run(options: Options) {
  stack = load(options.readings, text => probes.parse(text))
  log = if options.log is some(file) { load(file, text => waterings.parse(text)) } else { [] }
  survey = Survey(stack, log, options.roots, options.min_rise)
  io.write_stdout(summary.text(survey)) catch e { fail Failure { exit_code: 3, message: "{e}" } }
}

fn main() -> u8 {
  options = cli.read<Options>("soiltrace") catch e { return cli.report(e) }
  run(options) catch failure {
    return io.report(failure.exit_code, "soiltrace: {system.unquoted_line(failure.message)}")
  }

  0
}
