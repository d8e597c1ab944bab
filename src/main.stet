// The command: it reads the files, and writes what the other modules make of them.
import cli
import io
import system
import time
import ./advice { Advice }
import ./advice_text
import ./chart
import ./periods { Period }
import ./probes
import ./readings_file
import ./rises
import ./sheet { Mistake }
import ./slices
import ./summary
import ./survey { Survey }
import ./targets
import ./waterings

// Charts buried soil moisture probes, and follows each watering down through them.
data Options {
  readings: cli.File,  // a CSV file with a time column, and a column for each depth in cm
  log: cli.File?,  // a CSV file of waterings and rain, with the columns start, end, kind and mm
  roots: probes.Depth,  // how deep the roots go, in cm
  min_rise: rises.MinRise = 1,  // the least gain that counts as a rise, in percentage points
  from: time.Date?,  // the first day to show, such as 2026-07-01
  to: time.Date?,  // the last day to show
  summary: Bool,  // write the findings in words, in place of the chart
  advise: Bool,  // say when to water next and how much, in place of the chart
  levels: cli.File?,  // a CSV file of your own levels for --advise: depth, full and thirsty
  rate: slices.Rate?,  // the mm your system puts on in an hour, for --advise to give a run time
  out: cli.File?,  // save to this file, in place of printing
}
  where not (advise and summary), "--advise can't be used with --summary",
    advise or rate is none, "--rate needs --advise",
    advise or levels is none, "--levels needs --advise"

Options is cli.Cli {
  readings as "READINGS",
  roots as "--roots CM",
  from as "--from DATE",
  to as "--to DATE",
  rate as "--rate MM",
  out as "-o --out",
  min_rise as "--min-rise POINTS"
}

data Failure { exit_code: u8, message: Text }

fn load<T: Owned>(file: cli.File, parse: fn(Str) -> List<T> fails Mistake) -> List<T> {
  text = io.read_text(file.path()) catch e { fail Failure { exit_code: 2, message: "{e}" } }
  parse(text) catch e {
    fail Failure { exit_code: 1, message: "{file.text()}: line {e.line}: {e.message}" }
  }
}

fn would_overwrite_input(options: Options) -> Bool {
  out = options.out else return false
  io.is_same_file(out.path(), options.readings.path())
    or (options.log is some(log) and io.is_same_file(out.path(), log.path()))
    or (options.levels is some(levels) and io.is_same_file(out.path(), levels.path()))
}

fn run(options: Options) {
  overwrites = would_overwrite_input(options) catch e {
    fail Failure { exit_code: 2, message: "{e}" }
  }

  if overwrites {
    fail Failure { exit_code: 2, message: "--out is one of the inputs" }
  }

  stack = load(options.readings, text => readings_file.parse(text))
  log = if options.log is some(file) { load(file, text => waterings.parse(text)) } else { [] }
  given = if options.levels is some(file) {
    load(file, text => targets.parse(text, stack))
  } else {
    []
  }

  period = Period.of_record(stack, options.from, options.to)
    else fail Failure { exit_code: 2, message: "--from and --to leave none of the record to show" }
  var survey = Survey(stack, log, options.roots, options.min_rise)
  output = if options.advise {
    advice_text.text(
      Advice.of(survey, given, options.to) else panic("the record starts by the --to day"),
      options.rate,
    )
  } else {
    survey.narrow_to(period)
    if options.summary { summary.text(survey) } else { chart.draw(survey, period) }
  }

  io.save_or_print(options.out?.path(), add => add(output)) catch e {
    fail Failure { exit_code: 3, message: "{e}" }
  }
}

fn main() -> u8 {
  options = cli.read<Options>("soiltrace") catch e { return cli.report(e) }
  run(options) catch failure {
    return io.report(failure.exit_code, "soiltrace: {system.unquoted_line(failure.message)}")
  }

  0
}
