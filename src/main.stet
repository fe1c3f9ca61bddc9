// pyrofit TOLERANCE [--table-bytes N] [--trim D]
import cli
import io
import ./accuracy { Degrees, Trim }
import ./search { TableBytes, choice }
import ./calibration
import ./cost
import ./listing
import ./notice
import ./routine { Routine }
import ./segments
import ./sensor
import ./starts { Ranking }
import ./target { Found, Target }

// Prints the cheapest integer routine that it can find for turning a pyrometer's readings into
// temperatures. Exits with 1 if none is within the tolerance.
data Options {
  tolerance: Degrees,  // the largest error to allow, in degrees Celsius, to at most 6 places
  table_bytes: TableBytes = 0,  // the most bytes to spend on tables
  trim: Trim = 0,  // degrees Celsius to add to every temperature, to at most 6 places
} where tolerance >= 0, "the tolerance can't be negative"

Options is cli.Cli {
  tolerance as "TOLERANCE", table_bytes as "--table-bytes N", trim as "--trim D"
}

fn main() -> u8 { run(starts.ranking) }

// The real ranking is too large for a proof to look into, so the claims are about any ranking.
fn run(ranking: Ranking) -> u8 {
  // Lost output exits with 3, whatever it was. cli can print through Console, which wouldn't tell
  // us of a loss.
  claim never uses Stdout except [io.write_stdout, cli.read, cli.report]
  claim Console.print never called and Console.line never called
  claim (result == 3) == (io.write_stdout failed io.Error)
  claim io.write_stdout.calls.size == if result == 1 or result == 2 { 0 } else { 1 }

  claim cli.read<Options> called and answer.calls.size <= 1
  claim before answer(_, _, _) { cli.read<Options> returned _ }
  claim after cli.read<Options>(_, _, _, _, _) returned options {
    any answer(_, target, allowed) returned code {
      target.tolerance == options.tolerance
        and target.trim == options.trim
        and allowed == options.table_bytes
        and result == code
    }
  }

  options = cli.read<Options>("pyrofit", reject_repeats: true, prints_help: false) catch e {
    if e.reason is not :help { return cli.report(e) }
    return print(e.help.map(line => "{line}\n").join(""))
  }

  target = Target { tolerance: options.tolerance, trim: options.trim }
  answer(ranking, target, options.table_bytes)
}

// Prints the routine or the refusal, and then any notices about the trim. Returns the exit code.
fn answer(ranking: Ranking, target: Target, allowed: TableBytes) -> u8 {
  spec chosen = choice(ranking, segments.cheapest_first(), target, allowed)
  spec untrimmed = choice(ranking, segments.cheapest_first(), Target { ..target, trim: 0 }, allowed)
  claim never uses Stdout except [io.write_stdout]
  claim (result == 1) == (chosen is none)
  claim if result == 1 { io.write_stdout never called and io.report called }
  claim if result == 0 {
    io.printed() is some(text) and is_right_answer(text, chosen, target, allowed)
  }

  claim result <= 1 or (result == 3 and io.write_stdout failed io.Error)

  // The user is told whenever the trim changed more than the constant term, and only then.
  claim notice.has_told_of_swap() == (result == 0 and notice.is_swapped(untrimmed, chosen))
  claim notice.has_warned_of_units() == (result == 0 and notice.is_rescaled(untrimmed, chosen))

  // A refusal mentions the trim exactly when there'd have been a routine without it.
  claim notice.has_blamed_trim() == (result == 1 and untrimmed is not none)

  // Those notices follow the routine or the refusal. The log only gets a run's one reason to fail.
  claim before io.print_error(_) { io.write_stdout returned _ or io.report returned 1 }
  claim never uses Stderr except [io.print_error]
  claim Log.line.calls.size == if result == 0 { 0 } else { 1 }

  found = search.cheapest(ranking, target, allowed)
  code = match found {
    some(winner) => print(report(winner, target))
    none => io.report(1, "pyrofit: no routine was found within {target.tolerance} °C")
  }

  // With no trim there's nothing to compare, and so no second search.
  if code == 3 or target.trim == 0 { return code }
  if search.cheapest(ranking, Target { ..target, trim: 0 }, allowed) is some(other) {
    notice.tell_changes(other.routine, found?.routine)
  }

  code
}

// Returns the exit code.
fn print(text: Str) -> u8 {
  io.write_stdout(text) catch e { return io.report(3, "pyrofit: output was lost: {e}") }
  0
}

fn report(found: Found, target: Target) -> Text {
  claim is_report_of(result, found, target)

  figures(found, target) + listing.c_source(found.routine)
}

fn figures(found: Found, target: Target) -> Text {
  claim result == exact_figures(found, target)

  """
    // Degree:      {found.routine.degree()}
    {table_figures(found.routine)}// Cost:        {cost.cycles(found.routine).with_noun("cycle")}
    {trim_figure(target.trim)}// Tolerance:   {target.tolerance} C
    // Worst error: {found.worst.error} C, at reading {found.worst.reading}
    // All {sensor.reading_count} readings were checked, and no value overflows on any of them.\n\n
    """
}

fn table_figures(routine: Routine) -> Text {
  claim result == exact_table_figures(routine)

  if not routine.is_segmented() { return "" }
  """
    // Segments:    {routine.segment_count()}
    // Tables:      {cost.table_bytes(routine)} bytes\n
    """
}

fn trim_figure(trim: Trim) -> Text {
  if trim == 0 { "" } else { "// Trim:        {trim} C\n" }
}

// The text gives the search's choice with the trim folded in, which is within the tolerance and the
// budget, and its true worst error.
spec fn is_right_answer(text: [u8], chosen: Routine?, target: Target, allowed: Int) -> Bool {
  any found: Found {
    is_report_of(text, found, target)
      and chosen is some(before)
      and calibration.is_trimmed(found.routine, before, target.trim)
      and search.is_acceptable(found, target, allowed)
  }
}

spec fn is_report_of(text: [u8], found: Found, target: Target) -> Bool {
  any source: Text {
    text == exact_figures(found, target) + source and listing.is_listing_of(source, found.routine)
  }
}

spec fn exact_figures(found: Found, target: Target) -> [u8] {
  cycles = cost.exact_cycles(found.routine)
  degree_line = "// Degree:      ".bytes + signed_decimal(found.routine.stages.size - 1) + "\n"
  cost_line = "// Cost:        ".bytes
    + decimal_with_commas(cycles)
    + if cycles == 1 { " cycle\n" } else { " cycles\n" }
  trim_line: Text = if target.trim == 0 { "" } else { "// Trim:        {target.trim} C\n" }
  degree_line
    + exact_table_figures(found.routine)
    + cost_line
    + trim_line
    + "// Tolerance:   {target.tolerance} C\n"
    + "// Worst error: {found.worst.error} C, at reading {found.worst.reading}\n"
    + "// All 1048576 readings were checked, and no value overflows on any of them.\n\n"
}

spec fn exact_table_figures(routine: Routine) -> [u8] {
  if routine.segment_bits == 0 { return [] }
  "// Segments:    ".bytes
    + signed_decimal(routine.stages[0].coefficients.size)
    + "\n// Tables:      "
    + signed_decimal(cost.exact_table_bytes(routine))
    + " bytes\n"
}
