// These tests run the real main on a simulated machine.
import server/scenarios { CommandResult, run_command }
import ./recorded

fn with_tool(scene: fn()) { scenarios.run(main, autostart: false, scene) }

test "it prints the routine under its figures" with scenarios {
  with_tool(() => {
    outcome = run_command("500")
    expect outcome.exit_code == 0 and outcome.stderr.is_empty()
    lines = outcome.stdout.lines()
    expect lines[..4] == [
      "// Degree:      0",
      "// Cost:        1 cycle",
      "// Tolerance:   500.000000 C",
      "// Worst error: 450.000000 C, at reading 0",
    ]
    expect lines.last_items(3) == ["  int16_t a0 = 18400;  // units of 2^-4", "  return a0;", "}"]
  })
}

test "if nothing passes, it says so and prints no routine" with scenarios {
  with_tool(() => {
    expect run_command("0.000001") == CommandResult {
      exit_code: 1,
      stderr: "pyrofit: no routine was found within 0.000001 °C\n",
    }
  })
}

test "a bad tolerance is refused" with scenarios {
  arguments = each("", "-1", "hot", "nan", "0.0000001", "99999999999999999999", "1 2")
  with_tool(() => {
    outcome = run_command(arguments)
    expect outcome.exit_code == 2 and outcome.stdout.is_empty() and not outcome.stderr.is_empty()
  })
}

test "a budget has to be a whole number from 0 to 65536" with scenarios {
  bytes = each("", "65537", "-1", "1.5", "1e3", "4k", "0x10", "1_024", "99999999999999999999")
  with_tool(() => {
    outcome = run_command("1 --table-bytes {bytes}")
    expect outcome.exit_code == 2 and outcome.stdout.is_empty() and not outcome.stderr.is_empty()
  })
}

test "a refusal is the same with a budget" with scenarios {
  set_time_limit(120s)
  with_tool(() => {
    expect run_command("0 --table-bytes 65536") == CommandResult {
      exit_code: 1,
      stderr: "pyrofit: no routine was found within 0.000000 °C\n",
    }
  })
}

fn check_output(arguments: Str, lines: Str, notices: [Str] = []) {
  stderr = notices.map(notice => "pyrofit: {notice}\n").join("")
  with_tool(() => {
    expect run_command(arguments) == CommandResult { exit_code: 0, stdout: "{lines}\n", stderr }
  })
}

// Checks the whole output: the figures, the lines that every answer shares, and the C.
fn check_answer(arguments: Str, figures: Str, code: Str, notices: [Str] = []) {
  shared_lines = """
    // All 1048576 readings were checked, and no value overflows on any of them.

    #include <stdint.h>

    _Static_assert((INT32_C(-3) >> 1) == -2 && (INT64_C(-3) >> 1) == -2, ">> must round down");
    """
  check_output(arguments, "{figures}\n{shared_lines}\n\n{code}", notices)
}

test "the smallest table has two entries" with scenarios {
  figures = """
    // Degree:      0
    // Segments:    2
    // Tables:      4 bytes
    // Cost:        5 cycles
    // Tolerance:   301.000000 C
    // Worst error: 300.788365 C, at reading 524287
    """
  code = recorded.table_of_constants(size: 2, shift: 19, rows: ["16012, 23212,"])
  check_answer("301 --table-bytes 4", figures, code)
}

test "a table has eight entries to a line" with scenarios {
  figures = """
    // Degree:      0
    // Segments:    16
    // Tables:      32 bytes
    // Cost:        5 cycles
    // Tolerance:   100.000000 C
    // Worst error: 74.687500 C, at reading 0
    """
  code = recorded.table_of_constants(size: 16, shift: 16, rows: [
    "12395, 14383, 15805, 16968, 17974, 18874, 19695, 20457,",
    "21171, 21845, 22486, 23100, 23689, 24256, 24805, 25338,",
  ])
  check_answer("100 --table-bytes 32", figures, code)
}

test "a budget that's one byte short gets an unsegmented routine" with scenarios {
  figures = """
    // Degree:      1
    // Cost:        11 cycles
    // Tolerance:   100.000000 C
    // Worst error: 85.875000 C, at reading 0
    """
  check_answer("100 --table-bytes 31", figures, recorded.line(a0: 19_774))
}

test "of the tables that are as quick, the smallest wins" with scenarios {
  figures = """
    // Degree:      0
    // Segments:    8
    // Tables:      16 bytes
    // Cost:        5 cycles
    // Tolerance:   124.312500 C
    // Worst error: 124.312500 C, at reading 0
    """
  code = recorded.table_of_constants(size: 8, shift: 17, rows: [
    "13189, 16339, 18402, 20063, 21499, 22786, 23967, 25068,",
  ])
  check_answer("--table-bytes 65536 124.3125", figures, code)
}

test "a budget isn't spent if a constant will do" with scenarios {
  figures = """
    // Degree:      0
    // Cost:        1 cycle
    // Tolerance:   450.000000 C
    // Worst error: 450.000000 C, at reading 0
    """
  check_answer("450 --table-bytes 65536", figures, recorded.constant(a0: 18_400))
}

test "a budget of 0 gets an unsegmented routine, and a trim of 0 changes nothing" with scenarios {
  figures = """
    // Degree:      4
    // Cost:        31 cycles
    // Tolerance:   8.000000 C
    // Worst error: 7.880927 C, at reading 0
    """
  check_answer(
    each("8 --table-bytes 0", "8 --trim 0.000", "8 --trim -0"),
    figures,
    recorded.quartic(a0: 1_358_075_974),
  )
}

test "a trim goes into a 32-bit constant term" with scenarios {
  figures = """
    // Degree:      4
    // Cost:        31 cycles
    // Trim:        2.500000 C
    // Tolerance:   8.000000 C
    // Worst error: 7.880927 C, at reading 0
    """
  check_answer("8 --trim 2.5", figures, recorded.quartic(a0: 1_360_697_414))
}

test "a negative trim goes into a 16-bit constant term" with scenarios {
  figures = """
    // Degree:      1
    // Cost:        11 cycles
    // Trim:        -1.250000 C
    // Tolerance:   100.000000 C
    // Worst error: 85.875000 C, at reading 0
    """
  check_answer("100 --trim -1.25", figures, recorded.line(a0: 19_754))
}

test "a trim goes into every entry of a table of constants" with scenarios {
  figures = """
    // Degree:      0
    // Segments:    16
    // Tables:      32 bytes
    // Cost:        5 cycles
    // Trim:        12.000000 C
    // Tolerance:   100.000000 C
    // Worst error: 74.687500 C, at reading 0
    """
  code = recorded.table_of_constants(size: 16, shift: 16, rows: [
    "12587, 14575, 15997, 17160, 18166, 19066, 19887, 20649,",
    "21363, 22037, 22678, 23292, 23881, 24448, 24997, 25530,",
  ])
  check_answer("100 --table-bytes 32 --trim 12", figures, code)
}

test "a trim leaves the other tables as they are" with scenarios {
  set_time_limit(120s)
  figures = """
    // Degree:      6
    // Segments:    4
    // Tables:      64 bytes
    // Cost:        67 cycles
    // Trim:        -7.750000 C
    // Tolerance:   0.100000 C
    // Worst error: 0.098333 C, at reading 10187
    """
  check_answer("--trim -7.75 0.1 --table-bytes 64", figures, recorded.sextic_in_4_segments)
}

test "a constant takes the lowest trim" with scenarios {
  figures = """
    // Degree:      0
    // Cost:        1 cycle
    // Trim:        -100.000000 C
    // Tolerance:   500.000000 C
    // Worst error: 450.000000 C, at reading 0
    """
  check_answer("500 --trim -100", figures, recorded.constant(a0: 16_800))
}

test "a trim is shown to six places, with a sign only if it's negative" with scenarios {
  (given, shown) = each(("-0.000001", "-0.000001"), ("+.5", "0.500000"), ("100", "100.000000"))
  with_tool(() => {
    expect run_command("500 --trim {given}").stdout.lines()[2] == "// Trim:        {shown} C"
  })
}

test "a refusal is the same with a trim that didn't cause it" with scenarios {
  with_tool(() => {
    expect run_command("0.0001 --trim 3") == CommandResult {
      exit_code: 1,
      stderr: "pyrofit: no routine was found within 0.000100 °C\n",
    }
  })
}

test "a trim has to be from -100 to 100, to at most six places" with scenarios {
  trim = each("", "100.000001", "-100.000001", "0.0000001", "hot", "nan", "99999999999999999999")
  with_tool(() => {
    outcome = run_command("1 --trim {trim}")
    expect outcome.exit_code == 2 and outcome.stdout.is_empty() and not outcome.stderr.is_empty()
  })
}

test "the help describes the options" with scenarios {
  expected = """
    usage: pyrofit [options] TOLERANCE
    Prints the cheapest integer routine that it can find for turning a pyrometer's readings into
    temperatures. Exits with 1 if none is within the tolerance.
      TOLERANCE        the largest error to allow, in degrees Celsius, to at most 6 places
      --table-bytes N  the most bytes to spend on tables (0 to 65536) (0 by default)
      --trim D         degrees Celsius to add to every temperature, to at most 6 places (-100 to 100) (0.000000 by default)
      -h, --help
    """
  check_output(each("--help", "-h", "8 -h --help"), expected)
}

test "a trim that brings coarser units is warned of" with scenarios {
  set_time_limit(120s)
  figures = """
    // Degree:      5
    // Segments:    8
    // Tables:      96 bytes
    // Cost:        55 cycles
    // Trim:        0.200000 C
    // Tolerance:   0.080000 C
    // Worst error: 0.077106 C, at reading 389919
    """
  check_answer("0.08 --table-bytes 128 --trim 0.2", figures, recorded.quintic_in_8_segments, [
    "the trim brought a different routine (cycles: 58 with no trim, 55 with it)",
    "warning: the result's units changed (degrees times 2^20 with no trim, 2^4 with it)",
  ])
}

test "a trim that brings finer units is warned of" with scenarios {
  set_time_limit(120s)
  figures = """
    // Degree:      5
    // Segments:    4
    // Tables:      56 bytes
    // Cost:        58 cycles
    // Trim:        0.100000 C
    // Tolerance:   0.300000 C
    // Worst error: 0.254022 C, at reading 12519
    """
  check_answer("0.3 --table-bytes 64 --trim 0.1", figures, recorded.quintic_in_4_segments, [
    "the trim brought a different routine (cycles: 57 with no trim, 58 with it)",
    "warning: the result's units changed (degrees times 2^4 with no trim, 2^20 with it)",
  ])
}

test "a trim that changes the units of a routine with no tables is warned of" with scenarios {
  figures = """
    // Degree:      1
    // Cost:        11 cycles
    // Trim:        0.010000 C
    // Tolerance:   85.865000 C
    // Worst error: 85.865000 C, at reading 0
    """
  check_answer("85.865 --trim 0.01", figures, recorded.line(a0: 19_774), [
    "the trim brought a different routine (cycles: 12 with no trim, 11 with it)",
    "warning: the result's units changed (degrees times 2^20 with no trim, 2^4 with it)",
  ])
}

test "a trim that brings a costlier routine is reported" with scenarios {
  set_time_limit(120s)
  figures = """
    // Degree:      2
    // Segments:    64
    // Tables:      384 bytes
    // Cost:        26 cycles
    // Trim:        0.100000 C
    // Tolerance:   0.100000 C
    // Worst error: 0.087220 C, at reading 11935
    """
  check_answer("0.1 --table-bytes 1024 --trim 0.1", figures, recorded.quadratic_in_64_segments, [
    "the trim brought a different routine (cycles: 17 with no trim, 26 with it)",
  ])
}

test "a trim that brings a cheaper routine is reported" with scenarios {
  set_time_limit(120s)
  figures = """
    // Degree:      1
    // Segments:    8
    // Tables:      32 bytes
    // Cost:        19 cycles
    // Trim:        44.434356 C
    // Tolerance:   12.998396 C
    // Worst error: 12.996942 C, at reading 53639
    """
  check_answer(
    "12.998396 --table-bytes 32 --trim 44.434356",
    figures,
    recorded.line_in_8_segments,
    ["the trim brought a different routine (cycles: 23 with no trim, 19 with it)"],
  )
}

// The trim's rounding takes the table from 8 entries to 16.
test "a trim that brings another routine at the same cost is reported" with scenarios {
  set_time_limit(120s)
  with_tool(() => {
    outcome = run_command("124.3125 --table-bytes 64 --trim 0.062499")
    expect outcome.exit_code == 0 and outcome.stdout.contains("c0[16]")
    expect outcome.stderr
      == "pyrofit: the trim brought a different routine (cycles: 5 with no trim, 5 with it)\n"
  })
}

// With no trim, the second of these is refused.
test "nothing is said if only the constant term moved, or there's no untrimmed routine"
    with scenarios {
  set_time_limit(120s)
  arguments = each("0.1 --table-bytes 1024 --trim 0.125", "0.000244 --trim 0.003757")
  with_tool(() => {
    outcome = run_command(arguments)
    expect outcome.exit_code == 0 and outcome.stderr.is_empty()
  })
}

test "a refusal says so if there's a routine with no trim" with scenarios {
  set_time_limit(120s)
  with_tool(() => {
    expect run_command("0.000001 --table-bytes 65536 --trim 0.1") == CommandResult {
      exit_code: 1,
      stderr: "pyrofit: no routine was found within 0.000001 °C\n"
        + "pyrofit: with no trim, a routine was found (cycles: 52)\n",
    }
  })
}

test "an option can't be given twice, even with equal values" with scenarios {
  (arguments, option) = each(
    ("8 --trim 1 --trim 2", "--trim"),
    ("--trim=0 8 --table-bytes 4 --trim 0", "--trim"),
    ("8 --trim hot --trim 2", "--trim"),
    ("--table-bytes 64 8 --table-bytes 64", "--table-bytes"),
    ("8 --table-bytes 64 --table-bytes=0", "--table-bytes"),
  )
  with_tool(() => {
    expect run_command(arguments)
      == CommandResult { exit_code: 2, stderr: "pyrofit: {option} was given twice (see --help)\n" }
  })
}
