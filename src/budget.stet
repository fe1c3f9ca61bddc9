// Spends a budget of table bytes: looks for a segmented routine that beats the unsegmented search.
import ./accuracy { Degrees, Worst }
import ./cost
import ./routine { Routine }
import ./search { Found }
import ./segments
import ./starts { Ranking }

pub type TableBytes = Int where 0 <= it <= 65_536

// The curve is steepest and bends most at its cold end. So nearly every routine that fails does so
// on one of this many readings, and only a few need an audit.
const troublesome_count = 32_768

pub fn cheapest(ranking: Ranking, tolerance: Degrees, allowed: TableBytes) -> Found? {
  unsegmented = search.cheapest(ranking, tolerance)

  // Fitting the segments takes longer than most unsegmented searches.
  if allowed == 0 { return unsegmented }
  first_to_beat(unsegmented?.routine, segments.cheapest_first(), tolerance, allowed)
    else unsegmented
}

// The rival has no tables, so it wins a tie in cycles.
fn first_to_beat(
  rival: Routine?,
  ranked: [Routine],
  tolerance: Degrees,
  allowed: TableBytes,
) -> Found? {
  for routine in ranked {
    if cost.table_bytes(routine) > allowed { continue }
    if rival is some(other) and cost.cycles(other) <= cost.cycles(routine) { continue }
    if worst_if_within(tolerance, routine) is some(worst) { return Found { routine, worst } }
  }

  none
}

fn worst_if_within(tolerance: Degrees, routine: Routine) -> Worst? {
  for reading in 0..troublesome_count {
    if accuracy.rounded_up(try accuracy.error_at(routine, reading)) > tolerance { return none }
  }

  worst = try accuracy.audit(routine, 0)
  if worst.error <= tolerance { worst } else { none }
}
