// These tests run the real main on a simulated machine.
import server/scenarios { CommandResult, run_command }

fn with_tool(scene: fn()) { scenarios.run(main, autostart: false, scene) }

test "it prints the routine under its figures" with scenarios {
  with_tool(() => {
    outcome = run_command("500")
    expect outcome.exit_code == 0 and outcome.stderr.is_empty()
    lines = outcome.stdout.lines()
    expect lines[..4] == [
      "// Degree:      0",
      "// Cost:        1 cycle",
      "// Tolerance:   500.000000 C",
      "// Worst error: 450.000000 C, at reading 0",
    ]
    expect lines.last_items(3) == ["  int16_t a0 = 18400;  // units of 2^-4", "  return a0;", "}"]
  })
}

test "if nothing passes, it says so and prints no routine" with scenarios {
  with_tool(() => {
    expect run_command("0.000001") == CommandResult {
      exit_code: 1,
      stderr: "pyrofit: no routine was found within 0.000001 °C\n",
    }
  })
}

test "a bad tolerance is refused" with scenarios {
  arguments = each("", "-1", "hot", "nan", "0.0000001", "99999999999999999999", "1 2")
  with_tool(() => {
    outcome = run_command(arguments)
    expect outcome.exit_code == 2 and outcome.stdout.is_empty() and not outcome.stderr.is_empty()
  })
}
