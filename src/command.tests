// Ways for tests to run the real main, on a simulated machine.
import server/scenarios { CommandResult, run_command }
import ./main as tool

pub const log_headings = "start,end,kind,mm\n"
pub const levels_headings = "depth,full,thirsty\n"

// Runs `scene` on a machine that has readings.csv, log.csv and levels.csv.
pub fn with_files(readings: Str, log: Str, levels: Str = levels_headings, scene: fn()) {
  files = [("readings.csv", readings.bytes), ("log.csv", log.bytes), ("levels.csv", levels.bytes)]
  scenarios.run(tool.main, autostart: false, files: files, scene)
}

// Runs the command once, on readings.csv. It's up to `options` to name the other files.
pub fn outcome_of(
  readings: Str,
  options: Str,
  log: Str = log_headings,
  levels: Str = levels_headings,
) -> CommandResult {
  var outcome = CommandResult {}
  with_files(readings, log, levels, () => { outcome = run_command("readings.csv {options}") })
  outcome
}

// Expects the command to succeed, and returns what it printed.
pub fn output_of(
  readings: Str,
  options: Str,
  log: Str = log_headings,
  levels: Str = levels_headings,
) -> Text {
  outcome = outcome_of(readings, options, log, levels)
  expect outcome.exit_code == 0 and outcome.stderr == ""
  outcome.stdout
}

// The roots are 80 cm deep, and `log` is the whole file.
pub fn summary_of(readings: Str, log: Str, options: Str = "") -> Text {
  output_of(readings, "--log log.csv --roots 80 --summary {options}", log)
}

// `levels` and `log` are just the rows of their files.
pub fn advice_on(readings: Str, options: Str, levels: Str = "", log: Str = "") -> Text {
  file = if levels.is_empty() { "" } else { " --levels levels.csv" }
  all_options = "--log log.csv --advise {options}{file}"
  output_of(readings, all_options, "{log_headings}{log}", "{levels_headings}{levels}")
}

pub fn refusal(exit_code: u8, message: Str) -> CommandResult {
  CommandResult { exit_code, stderr: "soiltrace: {message}\n" }
}
