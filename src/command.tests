// Runs the real main on a simulated machine, for the tests of what a user sees.
import server/scenarios { CommandResult, run_command }
import ./main

pub fn with_tool(scene: fn()) { scenarios.run(main.main, autostart: false, scene) }

pub fn check_output(arguments: Str, lines: Str, notices: [Str] = []) {
  stderr = messages(notices)
  with_tool(() => {
    expect run_command(arguments) == CommandResult { exit_code: 0, stdout: "{lines}\n", stderr }
  })
}

// Checks the whole output: the figures, the lines that every answer shares, and the C.
pub fn check_answer(arguments: Str, figures: Str, code: Str, notices: [Str] = []) {
  shared_lines = """
    // All 1048576 readings were checked, and no value overflows on any of them.

    #include <stdint.h>

    _Static_assert((INT32_C(-3) >> 1) == -2 && (INT64_C(-3) >> 1) == -2, ">> must round down");
    """
  check_output(arguments, "{figures}\n{shared_lines}\n\n{code}", notices)
}

// Checks that no routine is found, for a tolerance that's shown like this.
pub fn check_refusal(arguments: Str, shown: Str, notices: [Str] = []) {
  stderr = "pyrofit: no routine was found within {shown} °C\n" + messages(notices)
  with_tool(() => {
    expect run_command(arguments) == CommandResult { exit_code: 1, stderr }
  })
}

fn messages(notices: [Str]) -> Text { notices.map(notice => "pyrofit: {notice}\n").join("") }
