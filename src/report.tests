// What the command prints for a routine: first with no tables, then with them, then with a trim.
import server/scenarios { run_command }
import ./command { check_answer, with_tool }
import ./recorded

test "it prints the routine under its figures" with scenarios {
  with_tool(() => {
    outcome = run_command("500")
    expect outcome.exit_code == 0 and outcome.stderr.is_empty()
    lines = outcome.stdout.lines()
    expect lines[..4] == [
      "// Degree:      0",
      "// Cost:        1 cycle",
      "// Tolerance:   500.000000 C",
      "// Worst error: 450.000000 C, at reading 0",
    ]
    expect lines.last_items(3) == ["  int16_t a0 = 18400;  // units of 2^-4", "  return a0;", "}"]
  })
}

test "a budget of 0 gets an unsegmented routine, and a trim of 0 changes nothing" with scenarios {
  figures = """
    // Degree:      4
    // Cost:        31 cycles
    // Tolerance:   8.000000 C
    // Worst error: 7.880927 C, at reading 0
    """
  check_answer(
    each("8 --table-bytes 0", "8 --trim 0.000", "8 --trim -0"),
    figures,
    recorded.quartic(a0: 1_358_075_974),
  )
}

test "a budget isn't spent if a constant will do" with scenarios {
  figures = """
    // Degree:      0
    // Cost:        1 cycle
    // Tolerance:   450.000000 C
    // Worst error: 450.000000 C, at reading 0
    """
  check_answer("450 --table-bytes 65536", figures, recorded.constant(a0: 18_400))
}

test "a budget that's one byte short gets an unsegmented routine" with scenarios {
  figures = """
    // Degree:      1
    // Cost:        11 cycles
    // Tolerance:   100.000000 C
    // Worst error: 85.875000 C, at reading 0
    """
  check_answer("100 --table-bytes 31", figures, recorded.line(a0: 19_774))
}

test "the smallest table has two entries" with scenarios {
  figures = """
    // Degree:      0
    // Segments:    2
    // Tables:      4 bytes
    // Cost:        5 cycles
    // Tolerance:   301.000000 C
    // Worst error: 300.788365 C, at reading 524287
    """
  code = recorded.table_of_constants(size: 2, shift: 19, rows: ["16012, 23212,"])
  check_answer("301 --table-bytes 4", figures, code)
}

test "a table has eight entries to a line" with scenarios {
  figures = """
    // Degree:      0
    // Segments:    16
    // Tables:      32 bytes
    // Cost:        5 cycles
    // Tolerance:   100.000000 C
    // Worst error: 74.687500 C, at reading 0
    """
  code = recorded.table_of_constants(size: 16, shift: 16, rows: [
    "12395, 14383, 15805, 16968, 17974, 18874, 19695, 20457,",
    "21171, 21845, 22486, 23100, 23689, 24256, 24805, 25338,",
  ])
  check_answer("100 --table-bytes 32", figures, code)
}

test "of the tables that are as quick, the smallest wins" with scenarios {
  figures = """
    // Degree:      0
    // Segments:    8
    // Tables:      16 bytes
    // Cost:        5 cycles
    // Tolerance:   124.312500 C
    // Worst error: 124.312500 C, at reading 0
    """
  code = recorded.table_of_constants(size: 8, shift: 17, rows: [
    "13189, 16339, 18402, 20063, 21499, 22786, 23967, 25068,",
  ])
  check_answer("--table-bytes 65536 124.3125", figures, code)
}

test "a trim is shown to six places, with a sign only if it's negative" with scenarios {
  (given, shown) = each(("-0.000001", "-0.000001"), ("+.5", "0.500000"), ("100", "100.000000"))
  with_tool(() => {
    expect run_command("500 --trim {given}").stdout.lines()[2] == "// Trim:        {shown} C"
  })
}

test "a trim goes into a 32-bit constant term" with scenarios {
  figures = """
    // Degree:      4
    // Cost:        31 cycles
    // Trim:        2.500000 C
    // Tolerance:   8.000000 C
    // Worst error: 7.880927 C, at reading 0
    """
  check_answer("8 --trim 2.5", figures, recorded.quartic(a0: 1_360_697_414))
}

test "a negative trim goes into a 16-bit constant term" with scenarios {
  figures = """
    // Degree:      1
    // Cost:        11 cycles
    // Trim:        -1.250000 C
    // Tolerance:   100.000000 C
    // Worst error: 85.875000 C, at reading 0
    """
  check_answer("100 --trim -1.25", figures, recorded.line(a0: 19_754))
}

test "half a unit of trim goes away from zero" with scenarios {
  figures = """
    // Degree:      1
    // Cost:        11 cycles
    // Trim:        -0.031250 C
    // Tolerance:   100.000000 C
    // Worst error: 85.858656 C, at reading 323471
    """
  check_answer("100 --trim=-3125e-5", figures, recorded.line(a0: 19_773))
}

test "a constant takes the lowest trim" with scenarios {
  figures = """
    // Degree:      0
    // Cost:        1 cycle
    // Trim:        -100.000000 C
    // Tolerance:   500.000000 C
    // Worst error: 450.000000 C, at reading 0
    """
  check_answer("500 --trim -100", figures, recorded.constant(a0: 16_800))
}

test "a trim goes into every entry of a table of constants" with scenarios {
  figures = """
    // Degree:      0
    // Segments:    16
    // Tables:      32 bytes
    // Cost:        5 cycles
    // Trim:        12.000000 C
    // Tolerance:   100.000000 C
    // Worst error: 74.687500 C, at reading 0
    """
  code = recorded.table_of_constants(size: 16, shift: 16, rows: [
    "12587, 14575, 15997, 17160, 18166, 19066, 19887, 20649,",
    "21363, 22037, 22678, 23292, 23881, 24448, 24997, 25530,",
  ])
  check_answer("100 --table-bytes 32 --trim 12", figures, code)
}

test "a trim leaves the other tables as they are" with scenarios {
  set_time_limit(120s)
  figures = """
    // Degree:      6
    // Segments:    4
    // Tables:      64 bytes
    // Cost:        67 cycles
    // Trim:        -7.750000 C
    // Tolerance:   0.100000 C
    // Worst error: 0.098333 C, at reading 10187
    """
  check_answer("--trim -7.75 0.1 --table-bytes 64", figures, recorded.sextic_in_4_segments)
}
