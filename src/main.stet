// pyrofit TOLERANCE
import cli
import io
import ./accuracy { Degrees }
import ./cost
import ./listing
import ./search { Found }
import ./sensor
import ./starts

// Prints the cheapest integer routine that it can find for turning a pyrometer's readings into
// temperatures. Exits with 1 if none is within the tolerance.
data Options {
  tolerance: Degrees,  // the largest error to allow, in degrees Celsius, to at most 6 places
} where tolerance >= 0, "the tolerance can't be negative"

Options is cli.Cli { tolerance as "TOLERANCE" }

fn main() -> u8 {
  options = cli.read<Options>("pyrofit") catch e { return cli.report(e) }
  found = search.cheapest(starts.ranking, options.tolerance)
    else return io.report(1, "pyrofit: no routine was found within {options.tolerance} °C")

  io.write_stdout(report(found, options.tolerance)) catch e {
    return io.report(3, "pyrofit: output was lost: {e}")
  }

  0
}

fn report(found: Found, tolerance: Degrees) -> Text {
  """
    // Degree:      {found.routine.degree()}
    // Cost:        {cost.cycles(found.routine).with_noun("cycle")}
    // Tolerance:   {tolerance} C
    // Worst error: {found.worst.error} C, at reading {found.worst.reading}
    // All {sensor.reading_count} readings were checked, and no value overflows on any of them.

    {listing.c_source(found.routine)}
    """
}
