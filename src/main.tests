// These tests run the real main on a simulated machine.
import server/scenarios { CommandResult, run_command }

fn with_tool(scene: fn()) { scenarios.run(main, autostart: false, scene) }

test "it prints the routine under its figures" with scenarios {
  with_tool(() => {
    outcome = run_command("500")
    expect outcome.exit_code == 0 and outcome.stderr.is_empty()
    lines = outcome.stdout.lines()
    expect lines[..4] == [
      "// Degree:      0",
      "// Cost:        1 cycle",
      "// Tolerance:   500.000000 C",
      "// Worst error: 450.000000 C, at reading 0",
    ]
    expect lines.last_items(3) == ["  int16_t a0 = 18400;  // units of 2^-4", "  return a0;", "}"]
  })
}

test "if nothing passes, it says so and prints no routine" with scenarios {
  with_tool(() => {
    expect run_command("0.000001") == CommandResult {
      exit_code: 1,
      stderr: "pyrofit: no routine was found within 0.000001 °C\n",
    }
  })
}

test "a bad tolerance is refused" with scenarios {
  arguments = each("", "-1", "hot", "nan", "0.0000001", "99999999999999999999", "1 2")
  with_tool(() => {
    outcome = run_command(arguments)
    expect outcome.exit_code == 2 and outcome.stdout.is_empty() and not outcome.stderr.is_empty()
  })
}

test "a budget has to be a whole number from 0 to 65536" with scenarios {
  bytes = each("", "65537", "-1", "1.5", "1e3", "4k", "0x10", "1_024", "99999999999999999999")
  with_tool(() => {
    outcome = run_command("1 --table-bytes {bytes}")
    expect outcome.exit_code == 2 and outcome.stdout.is_empty() and not outcome.stderr.is_empty()
  })
}

test "a refusal is the same with a budget" with scenarios {
  set_time_limit(120s)
  with_tool(() => {
    expect run_command("0 --table-bytes 65536") == CommandResult {
      exit_code: 1,
      stderr: "pyrofit: no routine was found within 0.000000 °C\n",
    }
  })
}

fn check_output(arguments: Str, lines: Str, notices: [Str] = []) {
  stderr = notices.map(notice => "pyrofit: {notice}\n").join("")
  with_tool(() => {
    expect run_command(arguments) == CommandResult { exit_code: 0, stdout: "{lines}\n", stderr }
  })
}

test "the smallest table has two entries" with scenarios {
  expected = """
    // Degree:      0
    // Segments:    2
    // Tables:      4 bytes
    // Cost:        5 cycles
    // Tolerance:   301.000000 C
    // Worst error: 300.788365 C, at reading 524287
    // All 1048576 readings were checked, and no value overflows on any of them.

    #include <stdint.h>

    _Static_assert((INT32_C(-3) >> 1) == -2 && (INT64_C(-3) >> 1) == -2, ">> must round down");

    static const int16_t c0[2] = \{
      16012, 23212,
    };

    // Takes a reading from 0 to 1048575, and returns degrees Celsius times 2^4.
    int16_t temperature(int32_t reading) \{
      int16_t i = (int16_t)(reading >> 19);  // the segment
      int16_t a0 = c0[i];                    // units of 2^-4
      return a0;
    }
    """
  check_output("301 --table-bytes 4", expected)
}

test "a table has eight entries to a line" with scenarios {
  expected = """
    // Degree:      0
    // Segments:    16
    // Tables:      32 bytes
    // Cost:        5 cycles
    // Tolerance:   100.000000 C
    // Worst error: 74.687500 C, at reading 0
    // All 1048576 readings were checked, and no value overflows on any of them.

    #include <stdint.h>

    _Static_assert((INT32_C(-3) >> 1) == -2 && (INT64_C(-3) >> 1) == -2, ">> must round down");

    static const int16_t c0[16] = \{
      12395, 14383, 15805, 16968, 17974, 18874, 19695, 20457,
      21171, 21845, 22486, 23100, 23689, 24256, 24805, 25338,
    };

    // Takes a reading from 0 to 1048575, and returns degrees Celsius times 2^4.
    int16_t temperature(int32_t reading) \{
      int16_t i = (int16_t)(reading >> 16);  // the segment
      int16_t a0 = c0[i];                    // units of 2^-4
      return a0;
    }
    """
  check_output("100 --table-bytes 32", expected)
}

test "a budget that's one byte short gets an unsegmented routine" with scenarios {
  expected = """
    // Degree:      1
    // Cost:        11 cycles
    // Tolerance:   100.000000 C
    // Worst error: 85.875000 C, at reading 0
    // All 1048576 readings were checked, and no value overflows on any of them.

    #include <stdint.h>

    _Static_assert((INT32_C(-3) >> 1) == -2 && (INT64_C(-3) >> 1) == -2, ">> must round down");

    // Takes a reading from 0 to 1048575, and returns degrees Celsius times 2^4.
    int16_t temperature(int32_t reading) \{
      int16_t x = (int16_t)((reading >> 4) - 32768);            // units of 2^-15
      int16_t a1 = 28800;                                       // units of 2^-6
      int16_t a0 = (int16_t)(((int32_t)a1 * x) >> 17) + 19774;  // units of 2^-4
      return a0;
    }
    """
  check_output("100 --table-bytes 31", expected)
}

test "of the tables that are as quick, the smallest wins" with scenarios {
  expected = """
    // Degree:      0
    // Segments:    8
    // Tables:      16 bytes
    // Cost:        5 cycles
    // Tolerance:   124.312500 C
    // Worst error: 124.312500 C, at reading 0
    // All 1048576 readings were checked, and no value overflows on any of them.

    #include <stdint.h>

    _Static_assert((INT32_C(-3) >> 1) == -2 && (INT64_C(-3) >> 1) == -2, ">> must round down");

    static const int16_t c0[8] = \{
      13189, 16339, 18402, 20063, 21499, 22786, 23967, 25068,
    };

    // Takes a reading from 0 to 1048575, and returns degrees Celsius times 2^4.
    int16_t temperature(int32_t reading) \{
      int16_t i = (int16_t)(reading >> 17);  // the segment
      int16_t a0 = c0[i];                    // units of 2^-4
      return a0;
    }
    """
  check_output("--table-bytes 65536 124.3125", expected)
}

test "a budget isn't spent if a constant will do" with scenarios {
  expected = """
    // Degree:      0
    // Cost:        1 cycle
    // Tolerance:   450.000000 C
    // Worst error: 450.000000 C, at reading 0
    // All 1048576 readings were checked, and no value overflows on any of them.

    #include <stdint.h>

    _Static_assert((INT32_C(-3) >> 1) == -2 && (INT64_C(-3) >> 1) == -2, ">> must round down");

    // Takes a reading from 0 to 1048575, and returns degrees Celsius times 2^4.
    int16_t temperature(int32_t reading) \{
      int16_t a0 = 18400;  // units of 2^-4
      return a0;
    }
    """
  check_output("450 --table-bytes 65536", expected)
}

test "a budget of 0 gets an unsegmented routine, and a trim of 0 changes nothing" with scenarios {
  expected = """
    // Degree:      4
    // Cost:        31 cycles
    // Tolerance:   8.000000 C
    // Worst error: 7.880927 C, at reading 0
    // All 1048576 readings were checked, and no value overflows on any of them.

    #include <stdint.h>

    _Static_assert((INT32_C(-3) >> 1) == -2 && (INT64_C(-3) >> 1) == -2, ">> must round down");

    // Takes a reading from 0 to 1048575, and returns degrees Celsius times 2^20.
    int32_t temperature(int32_t reading) \{
      int16_t x = (int16_t)((reading >> 4) - 32768);            // units of 2^-15
      int16_t a4 = -16260;                                      // units of 2^-7
      int16_t a3 = (int16_t)(((int32_t)a4 * x) >> 15) + 13683;  // units of 2^-7
      int16_t a2 = (int16_t)(((int32_t)a3 * x) >> 15) - 2319;   // units of 2^-7
      int16_t a1 = (int16_t)(((int32_t)a2 * x) >> 17) + 10728;  // units of 2^-5
      int32_t a0 = (int32_t)((int32_t)a1 * x) + 1358075974;     // units of 2^-20
      return a0;
    }
    """
  check_output(each("8 --table-bytes 0", "8 --trim 0.000", "8 --trim -0"), expected)
}

test "a trim goes into a 32-bit constant term" with scenarios {
  expected = """
    // Degree:      4
    // Cost:        31 cycles
    // Trim:        2.500000 C
    // Tolerance:   8.000000 C
    // Worst error: 7.880927 C, at reading 0
    // All 1048576 readings were checked, and no value overflows on any of them.

    #include <stdint.h>

    _Static_assert((INT32_C(-3) >> 1) == -2 && (INT64_C(-3) >> 1) == -2, ">> must round down");

    // Takes a reading from 0 to 1048575, and returns degrees Celsius times 2^20.
    int32_t temperature(int32_t reading) \{
      int16_t x = (int16_t)((reading >> 4) - 32768);            // units of 2^-15
      int16_t a4 = -16260;                                      // units of 2^-7
      int16_t a3 = (int16_t)(((int32_t)a4 * x) >> 15) + 13683;  // units of 2^-7
      int16_t a2 = (int16_t)(((int32_t)a3 * x) >> 15) - 2319;   // units of 2^-7
      int16_t a1 = (int16_t)(((int32_t)a2 * x) >> 17) + 10728;  // units of 2^-5
      int32_t a0 = (int32_t)((int32_t)a1 * x) + 1360697414;     // units of 2^-20
      return a0;
    }
    """
  check_output("8 --trim 2.5", expected)
}

test "a negative trim goes into a 16-bit constant term" with scenarios {
  expected = """
    // Degree:      1
    // Cost:        11 cycles
    // Trim:        -1.250000 C
    // Tolerance:   100.000000 C
    // Worst error: 85.875000 C, at reading 0
    // All 1048576 readings were checked, and no value overflows on any of them.

    #include <stdint.h>

    _Static_assert((INT32_C(-3) >> 1) == -2 && (INT64_C(-3) >> 1) == -2, ">> must round down");

    // Takes a reading from 0 to 1048575, and returns degrees Celsius times 2^4.
    int16_t temperature(int32_t reading) \{
      int16_t x = (int16_t)((reading >> 4) - 32768);            // units of 2^-15
      int16_t a1 = 28800;                                       // units of 2^-6
      int16_t a0 = (int16_t)(((int32_t)a1 * x) >> 17) + 19754;  // units of 2^-4
      return a0;
    }
    """
  check_output("100 --trim -1.25", expected)
}

test "a trim goes into every entry of a table of constants" with scenarios {
  expected = """
    // Degree:      0
    // Segments:    16
    // Tables:      32 bytes
    // Cost:        5 cycles
    // Trim:        12.000000 C
    // Tolerance:   100.000000 C
    // Worst error: 74.687500 C, at reading 0
    // All 1048576 readings were checked, and no value overflows on any of them.

    #include <stdint.h>

    _Static_assert((INT32_C(-3) >> 1) == -2 && (INT64_C(-3) >> 1) == -2, ">> must round down");

    static const int16_t c0[16] = \{
      12587, 14575, 15997, 17160, 18166, 19066, 19887, 20649,
      21363, 22037, 22678, 23292, 23881, 24448, 24997, 25530,
    };

    // Takes a reading from 0 to 1048575, and returns degrees Celsius times 2^4.
    int16_t temperature(int32_t reading) \{
      int16_t i = (int16_t)(reading >> 16);  // the segment
      int16_t a0 = c0[i];                    // units of 2^-4
      return a0;
    }
    """
  check_output("100 --table-bytes 32 --trim 12", expected)
}

test "a trim leaves the other tables as they are" with scenarios {
  set_time_limit(120s)
  expected = """
    // Degree:      6
    // Segments:    4
    // Tables:      64 bytes
    // Cost:        67 cycles
    // Trim:        -7.750000 C
    // Tolerance:   0.100000 C
    // Worst error: 0.098333 C, at reading 10187
    // All 1048576 readings were checked, and no value overflows on any of them.

    #include <stdint.h>

    _Static_assert((INT32_C(-3) >> 1) == -2 && (INT64_C(-3) >> 1) == -2, ">> must round down");

    static const int16_t c6[4] = \{
      -32137, -69, -4, -1,
    };

    static const int16_t c5[4] = \{
      10126, 72, 8, 2,
    };

    static const int16_t c4[4] = \{
      -3493, -289, -51, -15,
    };

    static const int16_t c3[4] = \{
      6746, 720, 204, 87,
    };

    static const int16_t c2[4] = \{
      -10351, -2133, -963, -562,
    };

    static const int16_t c1[4] = \{
      22244, 13103, 10249, 8780,
    };

    static const int32_t c0[4] = \{
      986578663, 1256805887, 1445017987, 1599816527,
    };

    // Takes a reading from 0 to 1048575, and returns degrees Celsius times 2^20.
    int32_t temperature(int32_t reading) \{
      int16_t i = (int16_t)(reading >> 18);                      // the segment
      int16_t x = (int16_t)(((reading & 262143) >> 2) - 32768);  // units of 2^-15
      int16_t a6 = c6[i];                                        // units of 2^-12
      int16_t a5 = (int16_t)(((int32_t)a6 * x) >> 17) + c5[i];   // units of 2^-10
      int16_t a4 = (int16_t)(((int32_t)a5 * x) >> 15) + c4[i];   // units of 2^-10
      int16_t a3 = (int16_t)(((int32_t)a4 * x) >> 16) + c3[i];   // units of 2^-9
      int16_t a2 = (int16_t)(((int32_t)a3 * x) >> 16) + c2[i];   // units of 2^-8
      int16_t a1 = (int16_t)(((int32_t)a2 * x) >> 16) + c1[i];   // units of 2^-7
      int32_t a0 = (int32_t)(((int32_t)a1 * x) >> 2) + c0[i];    // units of 2^-20
      return a0;
    }
    """
  check_output("--trim -7.75 0.1 --table-bytes 64", expected)
}

test "a constant takes the lowest trim" with scenarios {
  expected = """
    // Degree:      0
    // Cost:        1 cycle
    // Trim:        -100.000000 C
    // Tolerance:   500.000000 C
    // Worst error: 450.000000 C, at reading 0
    // All 1048576 readings were checked, and no value overflows on any of them.

    #include <stdint.h>

    _Static_assert((INT32_C(-3) >> 1) == -2 && (INT64_C(-3) >> 1) == -2, ">> must round down");

    // Takes a reading from 0 to 1048575, and returns degrees Celsius times 2^4.
    int16_t temperature(int32_t reading) \{
      int16_t a0 = 16800;  // units of 2^-4
      return a0;
    }
    """
  check_output("500 --trim -100", expected)
}

test "a trim is shown to six places, with a sign only if it's negative" with scenarios {
  (given, shown) = each(("-0.000001", "-0.000001"), ("+.5", "0.500000"), ("100", "100.000000"))
  with_tool(() => {
    expect run_command("500 --trim {given}").stdout.lines()[2] == "// Trim:        {shown} C"
  })
}

test "a refusal is the same with a trim that didn't cause it" with scenarios {
  with_tool(() => {
    expect run_command("0.0001 --trim 3") == CommandResult {
      exit_code: 1,
      stderr: "pyrofit: no routine was found within 0.000100 °C\n",
    }
  })
}

test "a trim has to be from -100 to 100, to at most six places" with scenarios {
  trim = each("", "100.000001", "-100.000001", "0.0000001", "hot", "nan", "99999999999999999999")
  with_tool(() => {
    outcome = run_command("1 --trim {trim}")
    expect outcome.exit_code == 2 and outcome.stdout.is_empty() and not outcome.stderr.is_empty()
  })
}

test "the help describes the options" with scenarios {
  expected = """
    usage: pyrofit [options] TOLERANCE
    Prints the cheapest integer routine that it can find for turning a pyrometer's readings into
    temperatures. Exits with 1 if none is within the tolerance.
      TOLERANCE        the largest error to allow, in degrees Celsius, to at most 6 places
      --table-bytes N  the most bytes to spend on tables (0 to 65536) (0 by default)
      --trim D         degrees Celsius to add to every temperature, to at most 6 places (-100 to 100) (0.000000 by default)
      -h, --help
    """
  check_output(each("--help", "-h", "8 -h --help"), expected)
}

test "a trim that brings coarser units is warned of" with scenarios {
  set_time_limit(120s)
  expected = """
    // Degree:      5
    // Segments:    8
    // Tables:      96 bytes
    // Cost:        55 cycles
    // Trim:        0.200000 C
    // Tolerance:   0.080000 C
    // Worst error: 0.077106 C, at reading 389919
    // All 1048576 readings were checked, and no value overflows on any of them.

    #include <stdint.h>

    _Static_assert((INT32_C(-3) >> 1) == -2 && (INT64_C(-3) >> 1) == -2, ">> must round down");

    static const int16_t c5[8] = \{
      16689, 289, 36, 9, 3, 1, 1, 0,
    };

    static const int16_t c4[8] = \{
      -16358, -700, -136, -44, -18, -9, -5, -3,
    };

    static const int16_t c3[8] = \{
      13560, 1793, 558, 248, 133, 81, 53, 37,
    };

    static const int16_t c2[8] = \{
      -10760, -2926, -1403, -842, -569, -414, -316, -251,
    };

    static const int16_t c1[8] = \{
      14800, 9183, 7163, 6078, 5387, 4901, 4539, 4257,
    };

    static const int16_t c0[8] = \{
      13593, 16437, 18449, 20093, 21520, 22803, 23981, 25079,
    };

    // Takes a reading from 0 to 1048575, and returns degrees Celsius times 2^4.
    int16_t temperature(int32_t reading) \{
      int16_t i = (int16_t)(reading >> 17);                      // the segment
      int16_t x = (int16_t)(((reading & 131071) >> 1) - 32768);  // units of 2^-15
      int16_t a5 = c5[i];                                        // units of 2^-13
      int16_t a4 = (int16_t)(((int32_t)a5 * x) >> 16) + c4[i];   // units of 2^-12
      int16_t a3 = (int16_t)(((int32_t)a4 * x) >> 16) + c3[i];   // units of 2^-11
      int16_t a2 = (int16_t)(((int32_t)a3 * x) >> 17) + c2[i];   // units of 2^-9
      int16_t a1 = (int16_t)(((int32_t)a2 * x) >> 17) + c1[i];   // units of 2^-7
      int16_t a0 = (int16_t)(((int32_t)a1 * x) >> 18) + c0[i];   // units of 2^-4
      return a0;
    }
    """
  check_output("0.08 --table-bytes 128 --trim 0.2", expected, [
    "the trim brought a different routine (cycles: 58 with no trim, 55 with it)",
    "warning: the result's units changed (degrees times 2^20 with no trim, 2^4 with it)",
  ])
}

test "a trim that brings finer units is warned of" with scenarios {
  set_time_limit(120s)
  expected = """
    // Degree:      5
    // Segments:    4
    // Tables:      56 bytes
    // Cost:        58 cycles
    // Trim:        0.100000 C
    // Tolerance:   0.300000 C
    // Worst error: 0.254022 C, at reading 12519
    // All 1048576 readings were checked, and no value overflows on any of them.

    #include <stdint.h>

    _Static_assert((INT32_C(-3) >> 1) == -2 && (INT64_C(-3) >> 1) == -2, ">> must round down");

    static const int16_t c5[4] = \{
      23127, 145, 15, 3,
    };

    static const int16_t c4[4] = \{
      -15552, -315, -52, -16,
    };

    static const int16_t c3[4] = \{
      5848, 719, 204, 87,
    };

    static const int16_t c2[4] = \{
      -9219, -2131, -963, -562,
    };

    static const int16_t c1[4] = \{
      22300, 13103, 10249, 8780,
    };

    static const int32_t c0[4] = \{
      994551348, 1265037577, 1453249373, 1608048153,
    };

    // Takes a reading from 0 to 1048575, and returns degrees Celsius times 2^20.
    int32_t temperature(int32_t reading) \{
      int16_t i = (int16_t)(reading >> 18);                      // the segment
      int16_t x = (int16_t)(((reading & 262143) >> 2) - 32768);  // units of 2^-15
      int16_t a5 = c5[i];                                        // units of 2^-11
      int16_t a4 = (int16_t)(((int32_t)a5 * x) >> 16) + c4[i];   // units of 2^-10
      int16_t a3 = (int16_t)(((int32_t)a4 * x) >> 16) + c3[i];   // units of 2^-9
      int16_t a2 = (int16_t)(((int32_t)a3 * x) >> 16) + c2[i];   // units of 2^-8
      int16_t a1 = (int16_t)(((int32_t)a2 * x) >> 16) + c1[i];   // units of 2^-7
      int32_t a0 = (int32_t)(((int32_t)a1 * x) >> 2) + c0[i];    // units of 2^-20
      return a0;
    }
    """
  check_output("0.3 --table-bytes 64 --trim 0.1", expected, [
    "the trim brought a different routine (cycles: 57 with no trim, 58 with it)",
    "warning: the result's units changed (degrees times 2^4 with no trim, 2^20 with it)",
  ])
}

test "a trim that changes the units of a routine with no tables is warned of" with scenarios {
  expected = """
    // Degree:      1
    // Cost:        11 cycles
    // Trim:        0.010000 C
    // Tolerance:   85.865000 C
    // Worst error: 85.865000 C, at reading 0
    // All 1048576 readings were checked, and no value overflows on any of them.

    #include <stdint.h>

    _Static_assert((INT32_C(-3) >> 1) == -2 && (INT64_C(-3) >> 1) == -2, ">> must round down");

    // Takes a reading from 0 to 1048575, and returns degrees Celsius times 2^4.
    int16_t temperature(int32_t reading) \{
      int16_t x = (int16_t)((reading >> 4) - 32768);            // units of 2^-15
      int16_t a1 = 28800;                                       // units of 2^-6
      int16_t a0 = (int16_t)(((int32_t)a1 * x) >> 17) + 19774;  // units of 2^-4
      return a0;
    }
    """
  check_output("85.865 --trim 0.01", expected, [
    "the trim brought a different routine (cycles: 12 with no trim, 11 with it)",
    "warning: the result's units changed (degrees times 2^20 with no trim, 2^4 with it)",
  ])
}

test "a trim that brings a costlier routine is reported" with scenarios {
  set_time_limit(120s)
  expected = """
    // Degree:      2
    // Segments:    64
    // Tables:      384 bytes
    // Cost:        26 cycles
    // Trim:        0.100000 C
    // Tolerance:   0.100000 C
    // Worst error: 0.087220 C, at reading 11935
    // All 1048576 readings were checked, and no value overflows on any of them.

    #include <stdint.h>

    _Static_assert((INT32_C(-3) >> 1) == -2 && (INT64_C(-3) >> 1) == -2, ">> must round down");

    static const int16_t c2[64] = \{
      -18903, -12049, -8438, -6285, -4888, -3927, -3234, -2717,
      -2320, -2008, -1757, -1553, -1384, -1243, -1123, -1021,
      -932, -855, -788, -729, -677, -630, -588, -551,
      -517, -486, -458, -433, -410, -389, -369, -351,
      -334, -319, -304, -291, -278, -267, -256, -246,
      -236, -227, -219, -211, -203, -196, -190, -183,
      -177, -171, -166, -161, -156, -151, -147, -143,
      -139, -135, -131, -127, -124, -121, -118, -115,
    };

    static const int16_t c1[64] = \{
      23652, 19878, 17357, 15536, 14150, 13055, 12164, 11423,
      10795, 10255, 9786, 9373, 9006, 8678, 8383, 8115,
      7871, 7648, 7443, 7253, 7078, 6914, 6762, 6620,
      6486, 6361, 6243, 6132, 6026, 5927, 5832, 5742,
      5656, 5575, 5497, 5423, 5351, 5283, 5218, 5155,
      5095, 5037, 4981, 4928, 4876, 4826, 4778, 4731,
      4686, 4642, 4600, 4559, 4520, 4481, 4444, 4408,
      4373, 4339, 4305, 4273, 4242, 4211, 4181, 4152,
    };

    static const int16_t c0[64] = \{
      11591, 12265, 12843, 13355, 13818, 14242, 14636, 15004,
      15350, 15679, 15992, 16291, 16578, 16854, 17121, 17378,
      17628, 17871, 18106, 18336, 18560, 18778, 18992, 19201,
      19406, 19606, 19803, 19997, 20187, 20373, 20557, 20738,
      20916, 21091, 21264, 21435, 21603, 21769, 21933, 22095,
      22256, 22414, 22570, 22725, 22878, 23030, 23180, 23328,
      23476, 23621, 23766, 23909, 24051, 24191, 24331, 24469,
      24606, 24742, 24877, 25011, 25144, 25276, 25408, 25538,
    };

    // Takes a reading from 0 to 1048575, and returns degrees Celsius times 2^4.
    int16_t temperature(int32_t reading) \{
      int16_t i = (int16_t)(reading >> 14);                     // the segment
      int16_t x = (int16_t)((reading & 16383) - 8192);          // units of 2^-13
      int16_t a2 = c2[i];                                       // units of 2^-14
      int16_t a1 = (int16_t)(((int32_t)a2 * x) >> 17) + c1[i];  // units of 2^-10
      int16_t a0 = (int16_t)(((int32_t)a1 * x) >> 19) + c0[i];  // units of 2^-4
      return a0;
    }
    """
  check_output("0.1 --table-bytes 1024 --trim 0.1", expected, [
    "the trim brought a different routine (cycles: 17 with no trim, 26 with it)",
  ])
}

test "a trim that brings a cheaper routine is reported" with scenarios {
  set_time_limit(120s)
  expected = """
    // Degree:      1
    // Segments:    8
    // Tables:      32 bytes
    // Cost:        19 cycles
    // Trim:        44.434356 C
    // Tolerance:   12.998396 C
    // Worst error: 12.996942 C, at reading 53639
    // All 1048576 readings were checked, and no value overflows on any of them.

    #include <stdint.h>

    _Static_assert((INT32_C(-3) >> 1) == -2 && (INT64_C(-3) >> 1) == -2, ">> must round down");

    static const int16_t c1[8] = \{
      31816, 18598, 14397, 12186, 10789, 9812, 9084, 8518,
    };

    static const int16_t c0[8] = \{
      14107, 17098, 19135, 20788, 22219, 23504, 24684, 25783,
    };

    // Takes a reading from 0 to 1048575, and returns degrees Celsius times 2^4.
    int16_t temperature(int32_t reading) \{
      int16_t i = (int16_t)(reading >> 17);                      // the segment
      int16_t x = (int16_t)(((reading & 131071) >> 1) - 32768);  // units of 2^-15
      int16_t a1 = c1[i];                                        // units of 2^-8
      int16_t a0 = (int16_t)(((int32_t)a1 * x) >> 19) + c0[i];   // units of 2^-4
      return a0;
    }
    """
  check_output("12.998396 --table-bytes 32 --trim 44.434356", expected, [
    "the trim brought a different routine (cycles: 23 with no trim, 19 with it)",
  ])
}

// The trim's rounding takes the table from 8 entries to 16.
test "a trim that brings another routine at the same cost is reported" with scenarios {
  set_time_limit(120s)
  with_tool(() => {
    outcome = run_command("124.3125 --table-bytes 64 --trim 0.062499")
    expect outcome.exit_code == 0 and outcome.stdout.contains("c0[16]")
    expect outcome.stderr
      == "pyrofit: the trim brought a different routine (cycles: 5 with no trim, 5 with it)\n"
  })
}

// With no trim, the second of these is refused.
test "nothing is said if only the constant term moved, or there's no untrimmed routine"
    with scenarios {
  set_time_limit(120s)
  arguments = each("0.1 --table-bytes 1024 --trim 0.125", "0.000244 --trim 0.003757")
  with_tool(() => {
    outcome = run_command(arguments)
    expect outcome.exit_code == 0 and outcome.stderr.is_empty()
  })
}

test "a refusal says so if there's a routine with no trim" with scenarios {
  set_time_limit(120s)
  with_tool(() => {
    expect run_command("0.000001 --table-bytes 65536 --trim 0.1") == CommandResult {
      exit_code: 1,
      stderr: "pyrofit: no routine was found within 0.000001 °C\n"
        + "pyrofit: with no trim, a routine was found (cycles: 52)\n",
    }
  })
}

test "an option can't be given twice, even with equal values" with scenarios {
  (arguments, option) = each(
    ("8 --trim 1 --trim 2", "--trim"),
    ("--trim=0 8 --table-bytes 4 --trim 0", "--trim"),
    ("8 --trim hot --trim 2", "--trim"),
    ("--table-bytes 64 8 --table-bytes 64", "--table-bytes"),
    ("8 --table-bytes 64 --table-bytes=0", "--table-bytes"),
  )
  with_tool(() => {
    expect run_command(arguments)
      == CommandResult { exit_code: 2, stderr: "pyrofit: {option} was given twice (see --help)\n" }
  })
}
