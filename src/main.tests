// These tests run the real main on a simulated machine.
import server/scenarios { CommandResult, run_command, write_file }

const readings = """
  time,90cm,20cm
  2026-07-01 05:00,25,20
  2026-07-01 06:00,25,20
  2026-07-01 07:00,25,28
  2026-07-01 08:00,25,28
  2026-07-01 09:00,27,28
  2026-07-01 10:00,27,28
  """

fn with_tool(scene: fn()) {
  scenarios.run(main, autostart: false, files: [("readings.csv", readings)], scene)
}

fn refusal(exit_code: u8, message: Str) -> CommandResult {
  CommandResult { exit_code, stderr: "soiltrace: {message}\n" }
}

test "the probes are listed" with scenarios {
  with_tool(() => {
    expect run_command("readings.csv").stdout == "20 cm: 6 readings\n90 cm: 6 readings\n"
  })
}

test "a file that's missing or wrong is named" with scenarios {
  with_tool(() => {
    expect run_command("x") == refusal(2, "\"x\": no such file or folder")
    write_file("x", "time,10\nnoon,20\n")
    expect run_command("x")
      == refusal(1, "x: line 2: 'noon' isn't a local time such as 2026-07-01 06:30")
  })
}
