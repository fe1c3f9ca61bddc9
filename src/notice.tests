// What the command says about a trim: nothing, that the routine changed, that its units did too, or
// that the trim caused a refusal.
import server/scenarios { run_command }
import ./command { check_answer, check_refusal, with_tool }
import ./recorded

// With no trim, the second of these is refused.
test "nothing is said if only the constant term moved, or there's no untrimmed routine"
    with scenarios {
  set_time_limit(120s)
  arguments = each("0.1 --table-bytes 1024 --trim 0.125", "0.000244 --trim 0.003757")
  with_tool(() => {
    outcome = run_command(arguments)
    expect outcome.exit_code == 0 and outcome.stderr.is_empty()
  })
}

test "a trim that brings a costlier routine is reported" with scenarios {
  set_time_limit(120s)
  figures = """
    // Degree:      2
    // Segments:    64
    // Tables:      384 bytes
    // Cost:        26 cycles
    // Trim:        0.100000 C
    // Tolerance:   0.100000 C
    // Worst error: 0.087220 C, at reading 11935
    """
  check_answer("0.1 --table-bytes 1024 --trim 0.1", figures, recorded.quadratic_in_64_segments, [
    "the trim brought a different routine (cycles: 17 with no trim, 26 with it)",
  ])
}

test "a trim that brings a cheaper routine is reported" with scenarios {
  set_time_limit(120s)
  figures = """
    // Degree:      1
    // Segments:    8
    // Tables:      32 bytes
    // Cost:        19 cycles
    // Trim:        44.434356 C
    // Tolerance:   12.998396 C
    // Worst error: 12.996942 C, at reading 53639
    """
  check_answer(
    "12.998396 --table-bytes 32 --trim 44.434356",
    figures,
    recorded.line_in_8_segments,
    ["the trim brought a different routine (cycles: 23 with no trim, 19 with it)"],
  )
}

// The trim's rounding takes the table from 8 entries to 16.
test "a trim that brings another routine at the same cost is reported" with scenarios {
  set_time_limit(120s)
  figures = """
    // Degree:      0
    // Segments:    16
    // Tables:      32 bytes
    // Cost:        5 cycles
    // Trim:        0.062499 C
    // Tolerance:   124.312500 C
    // Worst error: 74.687501 C, at reading 0
    """
  code = recorded.table_of_constants(size: 16, shift: 16, rows: [
    "12396, 14384, 15806, 16969, 17975, 18875, 19696, 20458,",
    "21172, 21846, 22487, 23101, 23690, 24257, 24806, 25339,",
  ])
  check_answer("124.3125 --table-bytes 64 --trim 0.062499", figures, code, [
    "the trim brought a different routine (cycles: 5 with no trim, 5 with it)",
  ])
}

test "a trim that brings coarser units is warned of" with scenarios {
  set_time_limit(120s)
  figures = """
    // Degree:      5
    // Segments:    8
    // Tables:      96 bytes
    // Cost:        55 cycles
    // Trim:        0.200000 C
    // Tolerance:   0.080000 C
    // Worst error: 0.077106 C, at reading 389919
    """
  check_answer("0.08 --table-bytes 128 --trim 0.2", figures, recorded.quintic_in_8_segments, [
    "the trim brought a different routine (cycles: 58 with no trim, 55 with it)",
    "warning: the result's units changed (degrees times 2^20 with no trim, 2^4 with it)",
  ])
}

test "a trim that brings finer units is warned of" with scenarios {
  set_time_limit(120s)
  figures = """
    // Degree:      5
    // Segments:    4
    // Tables:      56 bytes
    // Cost:        58 cycles
    // Trim:        0.100000 C
    // Tolerance:   0.300000 C
    // Worst error: 0.254022 C, at reading 12519
    """
  check_answer("0.3 --table-bytes 64 --trim 0.1", figures, recorded.quintic_in_4_segments, [
    "the trim brought a different routine (cycles: 57 with no trim, 58 with it)",
    "warning: the result's units changed (degrees times 2^4 with no trim, 2^20 with it)",
  ])
}

test "a trim that changes the units of a routine with no tables is warned of" with scenarios {
  figures = """
    // Degree:      1
    // Cost:        11 cycles
    // Trim:        0.010000 C
    // Tolerance:   85.865000 C
    // Worst error: 85.865000 C, at reading 0
    """
  check_answer("85.865 --trim 0.01", figures, recorded.line(a0: 19_774), [
    "the trim brought a different routine (cycles: 12 with no trim, 11 with it)",
    "warning: the result's units changed (degrees times 2^20 with no trim, 2^4 with it)",
  ])
}

test "a refusal is the same with a trim that didn't cause it" with scenarios {
  check_refusal("0.0001 --trim 3", "0.000100")
}

test "a refusal says so if there's a routine with no trim" with scenarios {
  set_time_limit(120s)
  check_refusal("0.000001 --table-bytes 65536 --trim 0.1", "0.000001", [
    "with no trim, a routine was found (cycles: 52)",
  ])
}
