// These tests run the real main with --advise, on a simulated machine.
import server/scenarios { CommandResult, run_command }
import ./main as command
import ./samples { hourly }

fn outcome_of(readings: Str, options: Str) -> CommandResult {
  var outcome = CommandResult {}
  scenarios.run(command.main, autostart: false, files: [("readings.csv", readings)], () => {
    outcome = run_command("readings.csv --advise {options}")
  })

  outcome
}

fn advice_on(readings: Str, options: Str) -> Text {
  outcome = outcome_of(readings, options)
  expect outcome.exit_code == 0 and outcome.stderr == ""
  outcome.stdout
}

test "with no levels, there's no telling" with scenarios {
  expect advice_on(hourly("10cm,30cm", 6, _ => "24,25"), "--roots 40") == """
    As of 2026-06-01 06:00.

    10 cm: 24.0%; full not revealed; thirsty not revealed
    30 cm: 25.0%; full not revealed; thirsty not revealed

    Can't tell how much.

    """
}

test "a close-up moves now back, and keeps the whole record's levels" with scenarios {
  expect advice_on(samples.clean(), "--roots 80 --from 2026-06-05 --to 2026-06-06") == """
    As of 2026-06-06 23:00.

    50 cm: 27.0%; full 30.0%, room for 24.0 mm; thirsty 24.0%

    There's room now for 24 mm, counting 1 of 1 probe.

    """
}

test "a deep probe sets now, and a moisture is stale after 6 hours" with scenarios {
  readings = """
    time,10,20,30,90
    2026-06-01 05:59:59,21,22,,
    2026-06-01 06:00:00,21,,,
    2026-06-01 12:00:00,,,,30
    """
  expect advice_on(readings, "--roots 40") == """
    As of 2026-06-01 12:00.

    10 cm: 21.0%; full not revealed; thirsty not revealed
    20 cm: no recent reading
    30 cm: no recent reading

    Can't tell how much.

    """
}

test "probes below the roots get no line, even if that leaves none" with scenarios {
  expect advice_on(hourly("41cm", 6, _ => "24"), "--roots 40") == """
    As of 2026-06-01 06:00.

    Can't tell how much.

    """
}

test "advice is refused with --summary, or before the record starts" with scenarios {
  options = each("--summary", "--to 2026-05-31")
  outcome = outcome_of(hourly("10cm", 6, _ => "24"), "--roots 40 {options}")
  expect outcome.exit_code == 2 and outcome.stdout == ""
}
