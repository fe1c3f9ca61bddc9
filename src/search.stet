// The way into the whole search. It finds the cheapest routine with no tables (unsegmented.stet),
// and then, if tables are allowed, looks for a segmented one that beats it.
import ./accuracy { Degrees, Trim, Worst, is_true_worst, is_within }
import ./calibration { is_within_once_trimmed, trimmed }
import ./cost { exact_cycles, exact_table_bytes, is_as_cheap }
import ./routine { Routine }
import ./unsegmented { Found, is_made_from }
import ./segments { is_ranked }
import ./sensor { Reading }
import ./starts { Ranking }

pub type TableBytes = Int where 0 <= it <= 65_536

// The curve is steepest and bends most at its cold end. So with no trim, nearly every routine that
// fails does so on one of this many readings.
const coldest_count = 32_768

pub fn cheapest(ranking: Ranking, tolerance: Degrees, allowed: TableBytes, trim: Trim) -> Found? {
  claim if result is some(found) { is_acceptable(found, tolerance, allowed, trim) }
  claim is_made_from(
    result,
    choice(ranking, segments.cheapest_first(), tolerance, allowed, trim),
    trim,
  )

  rival = unsegmented.winner(ranking, tolerance, trim)
  proof unsegmented.winner_has_no_tables(ranking, tolerance, trim)
  proof if rival is some(after)
      and unsegmented.winning_offer(ranking, tolerance, trim) is some(before) {
    calibration.trim_costs_nothing(after.routine, before.routine, trim)
  }

  // Fitting the segments takes longer than most unsegmented searches.
  if allowed == 0 { return rival }
  segmented_winner(rival?.routine, segments.cheapest_first(), tolerance, allowed, trim) else rival
}

// The rival has no tables, so it wins a tie in cycles.
fn segmented_winner(
  rival: Routine?,
  take ranked: List<Routine>,
  tolerance: Degrees,
  allowed: TableBytes,
  trim: Trim,
) -> Found? {
  claim if result is some(found) { is_acceptable(found, tolerance, allowed, trim) }
  claim is_made_from(result, first_to_beat(rival, old ranked, tolerance, allowed, trim), trim)

  var learned = List<Reading>()
  for candidate in take ranked {
    if cost.table_bytes(candidate) > allowed { continue }
    if rival is some(other) and cost.cycles(other) <= cost.cycles(candidate) { continue }
    routine = trimmed(candidate, trim) else continue
    if worst_if_within(tolerance, routine, trim, edit learned) is some(worst) {
      return Found { routine, worst }
    }
  }

  none
}

// A trim's rounding can fail hundreds of routines that pass at the cold end, mostly on the same few
// readings. So the worst reading of each failed audit is learned, and tried first on later
// routines.
fn worst_if_within(
  tolerance: Degrees,
  routine: Routine,
  trim: Trim,
  edit learned: List<Reading>,
) -> Worst? {
  claim (result is not none) == is_within(tolerance, routine, trim)
  claim if result is some(worst) { is_true_worst(worst, routine, trim) }

  for reading in learned {
    if not accuracy.is_within_at(tolerance, routine, trim, reading) { return none }
  }

  for reading in 0..coldest_count {
    if not accuracy.is_within_at(tolerance, routine, trim, reading) { return none }
  }

  worst = try accuracy.audit(routine, 0, trim)
  if worst.error <= tolerance { return worst }
  learned.push(worst.reading)
  none
}

// The rest of this file says what the whole search comes to, and proves the rules about that.

pub spec fn is_acceptable(found: Found, tolerance: Degrees, allowed: Int, trim: Trim) -> Bool {
  exact_table_bytes(found.routine) <= allowed
    and is_within(tolerance, found.routine, trim)
    and is_true_worst(found.worst, found.routine, trim)
}

spec fn passes(routine: Routine, tolerance: Degrees, allowed: Int, trim: Trim) -> Bool {
  exact_table_bytes(routine) <= allowed and is_within_once_trimmed(tolerance, routine, trim)
}

// The routine that wins, before it's trimmed.
pub spec fn choice(
  ranking: Ranking,
  ranked: [Routine],
  tolerance: Degrees,
  allowed: Int,
  trim: Trim,
) -> Routine? {
  rival = unsegmented.winning_offer(ranking, tolerance, trim)?.routine
  first_to_beat(rival, ranked, tolerance, allowed, trim) else rival
}

spec fn first_to_beat(
  rival: Routine?,
  ranked: [Routine],
  tolerance: Degrees,
  allowed: Int,
  trim: Trim,
) -> Routine? {
  ranked[try ranked.find_where(routine => beats(routine, rival, tolerance, allowed, trim))]
}

spec fn beats(
  routine: Routine,
  rival: Routine?,
  tolerance: Degrees,
  allowed: Int,
  trim: Trim,
) -> Bool {
  passes(routine, tolerance, allowed, trim)
    and (rival is not some(other) or exact_cycles(routine) < exact_cycles(other))
}

// The choice is the cheapest of the unsegmented search's and all the segmented routines that pass.
// So it's only a refusal if there are none of those.
pub proof fn choice_is_cheapest(
  ranking: Ranking,
  ranked: [Routine],
  tolerance: Degrees,
  allowed: Int,
  other: Routine,
  trim: Trim,
) {
  require is_ranked(ranked), is_on_offer(other, ranking, ranked, tolerance, allowed, trim)
  claim choice(ranking, ranked, tolerance, allowed, trim) is some(chosen)
    and is_as_cheap(chosen, other)

  unsegmented.winner_has_no_tables(ranking, tolerance, trim)
}

pub proof fn choice_is_on_offer(
  ranking: Ranking,
  ranked: [Routine],
  tolerance: Degrees,
  allowed: Int,
  trim: Trim,
) {
  claim if choice(ranking, ranked, tolerance, allowed, trim) is some(chosen) {
    is_on_offer(chosen, ranking, ranked, tolerance, allowed, trim)
  }
}

spec fn is_on_offer(
  routine: Routine,
  ranking: Ranking,
  ranked: [Routine],
  tolerance: Degrees,
  allowed: Int,
  trim: Trim,
) -> Bool {
  unsegmented.winning_offer(ranking, tolerance, trim)?.routine == routine
    or (ranked.has(routine) and passes(routine, tolerance, allowed, trim))
}

// Loosening the tolerance or allowing more bytes never brings a refusal, or a costlier routine.
pub proof fn more_is_never_costlier(
  ranking: Ranking,
  ranked: [Routine],
  tight: Degrees,
  loose: Degrees,
  fewer: TableBytes,
  more: TableBytes,
  trim: Trim,
) {
  require is_ranked(ranked), tight <= loose, fewer <= more
  claim if choice(ranking, ranked, tight, fewer, trim) is some(before) {
    choice(ranking, ranked, loose, more, trim) is some(after) and is_as_cheap(after, before)
  }

  before = choice(ranking, ranked, tight, fewer, trim) else return

  // A segmented winner is still on offer.
  if unsegmented.winning_offer(ranking, tight, trim)?.routine != before {
    choice_is_cheapest(ranking, ranked, loose, more, before, trim)
    return
  }

  // An unsegmented one may not be, but then another is, and that's at least as cheap.
  unsegmented.looser_is_never_costlier(ranking, tight, loose, trim)

  // And the choice is at least as cheap as that.
  if unsegmented.winning_offer(ranking, loose, trim) is some(looser) {
    choice_is_cheapest(ranking, ranked, loose, more, looser.routine, trim)
  }
}
