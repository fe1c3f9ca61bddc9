// The text that's printed for a routine: its figures, and then its listing in C.
import ./accuracy { Trim }
import ./calibration
import ./cost
import ./listing
import ./routine { Routine }
import ./search
import ./sensor
import ./target { Found, Target }

pub fn text(found: Found, target: Target) -> Text {
  claim is_report_of(result, found, target)

  figures(found, target) + listing.c_source(found.routine)
}

fn figures(found: Found, target: Target) -> Text {
  claim result == exact_figures(found, target)

  """
    // Degree:      {found.routine.degree()}
    {table_figures(found.routine)}// Cost:        {cost.cycles(found.routine).with_noun("cycle")}
    {trim_figure(target.trim)}// Tolerance:   {target.tolerance} C
    // Worst error: {found.worst.error} C, at reading {found.worst.reading}
    // All {sensor.reading_count} readings were checked, and no value overflows on any of them.\n\n
    """
}

fn table_figures(routine: Routine) -> Text {
  claim result == exact_table_figures(routine)

  if not routine.is_segmented() { return "" }
  """
    // Segments:    {routine.segment_count()}
    // Tables:      {cost.table_bytes(routine)} bytes\n
    """
}

fn trim_figure(trim: Trim) -> Text {
  if trim == 0 { "" } else { "// Trim:        {trim} C\n" }
}

// The rest of this file says what has to be printed.

// The text gives the search's choice with the trim folded in, which is within the tolerance and the
// budget, and its true worst error.
pub spec fn is_right_answer(printed: [u8], chosen: Routine?, target: Target, allowed: Int) -> Bool {
  any found: Found {
    is_report_of(printed, found, target)
      and chosen is some(before)
      and calibration.is_trimmed(found.routine, before, target.trim)
      and search.is_acceptable(found, target, allowed)
  }
}

spec fn is_report_of(printed: [u8], found: Found, target: Target) -> Bool {
  any source: Text {
    printed == exact_figures(found, target) + source
      and listing.is_listing_of(source, found.routine)
  }
}

spec fn exact_figures(found: Found, target: Target) -> [u8] {
  cycles = cost.exact_cycles(found.routine)
  degree_line = "// Degree:      ".bytes + signed_decimal(found.routine.stages.size - 1) + "\n"
  cost_line = "// Cost:        ".bytes
    + decimal_with_commas(cycles)
    + if cycles == 1 { " cycle\n" } else { " cycles\n" }
  trim_line: Text = if target.trim == 0 { "" } else { "// Trim:        {target.trim} C\n" }
  degree_line
    + exact_table_figures(found.routine)
    + cost_line
    + trim_line
    + "// Tolerance:   {target.tolerance} C\n"
    + "// Worst error: {found.worst.error} C, at reading {found.worst.reading}\n"
    + "// All 1048576 readings were checked, and no value overflows on any of them.\n\n"
}

spec fn exact_table_figures(routine: Routine) -> [u8] {
  if routine.segment_bits == 0 { return [] }
  "// Segments:    ".bytes
    + signed_decimal(routine.stages[0].coefficients.size)
    + "\n// Tables:      "
    + signed_decimal(cost.exact_table_bytes(routine))
    + " bytes\n"
}
