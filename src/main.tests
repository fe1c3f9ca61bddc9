// The command line and the exit codes. report.tests has what's printed for a routine, and
// notice.tests has what's said about a trim.
import server/scenarios { CommandResult, run_command }
import ./command { check_output, check_refusal, with_tool }

test "the help describes the options" with scenarios {
  expected = """
    usage: pyrofit [options] TOLERANCE
    Prints the cheapest integer routine that it can find for turning a pyrometer's readings into
    temperatures. Exits with 1 if none is within the tolerance.
      TOLERANCE        the largest error to allow, in degrees Celsius, to at most 6 places
      --table-bytes N  the most bytes to spend on tables (0 to 65536) (0 by default)
      --trim D         degrees Celsius to add to every temperature, to at most 6 places (-100 to 100) (0.000000 by default)
      -h, --help
    """
  check_output(each("--help", "-h", "8 -h --help"), expected)
}

fn check_bad_value(arguments: Str) {
  with_tool(() => {
    outcome = run_command(arguments)
    expect outcome.exit_code == 2 and outcome.stdout.is_empty() and not outcome.stderr.is_empty()
  })
}

test "a bad tolerance is refused" with scenarios {
  arguments = each("", "-1", "hot", "nan", "0.0000001", "99999999999999999999", "1 2")
  check_bad_value(arguments)
}

test "a tolerance with too many places is named" with scenarios {
  stderr = "pyrofit: TOLERANCE has to be a number with at most 6 decimal places (see --help)\n"
  with_tool(() => {
    expect run_command("0.0000001") == CommandResult { exit_code: 2, stderr }
  })
}

test "a budget has to be a whole number from 0 to 65536" with scenarios {
  bytes = each("", "65537", "-1", "1.5", "1e3", "4k", "0x10", "1_024", "99999999999999999999")
  check_bad_value("1 --table-bytes {bytes}")
}

test "a trim has to be from -100 to 100, to at most six places" with scenarios {
  trim = each("", "100.000001", "-100.000001", "0.0000001", "hot", "nan", "99999999999999999999")
  check_bad_value("1 --trim {trim}")
}

test "an option can't be given twice, even with equal values" with scenarios {
  (arguments, option) = each(
    ("8 --trim 1 --trim 2", "--trim"),
    ("--trim=0 8 --table-bytes 4 --trim 0", "--trim"),
    ("8 --trim hot --trim 2", "--trim"),
    ("--table-bytes 64 8 --table-bytes 64", "--table-bytes"),
    ("8 --table-bytes 64 --table-bytes=0", "--table-bytes"),
  )
  with_tool(() => {
    expect run_command(arguments)
      == CommandResult { exit_code: 2, stderr: "pyrofit: {option} was given twice (see --help)\n" }
  })
}

test "if nothing passes, it says so and prints no routine" with scenarios {
  check_refusal("0.000001", "0.000001")
}

test "a refusal is the same with a budget" with scenarios {
  set_time_limit(120s)
  check_refusal("0 --table-bytes 65536", "0.000000")
}
