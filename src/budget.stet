// Spends a budget of table bytes: looks for a segmented routine that beats the unsegmented search.
import ./accuracy { Degrees, Worst, is_true_worst, is_within }
import ./cost { exact_cycles, exact_table_bytes, is_as_cheap }
import ./routine { Routine }
import ./search { Found }
import ./segments { is_ranked }
import ./starts { Ranking }

pub type TableBytes = Int where 0 <= it <= 65_536

// The curve is steepest and bends most at its cold end. So nearly every routine that fails does so
// on one of this many readings, and only a few need an audit.
const troublesome_count = 32_768

pub fn cheapest(ranking: Ranking, tolerance: Degrees, allowed: TableBytes) -> Found? {
  claim if result is some(found) { is_acceptable(found, tolerance, allowed) }
  claim result?.routine == choice(ranking, segments.cheapest_first(), tolerance, allowed)

  unsegmented = search.cheapest(ranking, tolerance, 0)
  proof search.choice_has_no_tables(ranking, tolerance, 0)

  // Fitting the segments takes longer than most unsegmented searches.
  if allowed == 0 { return unsegmented }
  first_to_beat(unsegmented?.routine, segments.cheapest_first(), tolerance, allowed)
    else unsegmented
}

// The rival has no tables, so it wins a tie in cycles.
fn first_to_beat(
  rival: Routine?,
  ranked: [Routine],
  tolerance: Degrees,
  allowed: TableBytes,
) -> Found? {
  claim if result is some(found) { is_acceptable(found, tolerance, allowed) }
  claim result?.routine == first_winner(rival, ranked, tolerance, allowed)

  for routine in ranked {
    if cost.table_bytes(routine) > allowed { continue }
    if rival is some(other) and cost.cycles(other) <= cost.cycles(routine) { continue }
    if worst_if_within(tolerance, routine) is some(worst) { return Found { routine, worst } }
  }

  none
}

fn worst_if_within(tolerance: Degrees, routine: Routine) -> Worst? {
  claim (result is not none) == is_within(tolerance, routine, 0)
  claim if result is some(worst) { is_true_worst(worst, routine, 0) }

  for reading in 0..troublesome_count {
    if accuracy.rounded_up(try accuracy.error_at(routine, reading)) > tolerance { return none }
  }

  worst = try accuracy.audit(routine, 0)
  if worst.error <= tolerance { worst } else { none }
}

// The rest of this file says what the whole search comes to, and proves the rules about that.

pub spec fn is_acceptable(found: Found, tolerance: Degrees, allowed: Int) -> Bool {
  passes(found.routine, tolerance, allowed) and is_true_worst(found.worst, found.routine, 0)
}

spec fn passes(routine: Routine, tolerance: Degrees, allowed: Int) -> Bool {
  exact_table_bytes(routine) <= allowed and is_within(tolerance, routine, 0)
}

pub spec fn choice(
  ranking: Ranking,
  ranked: [Routine],
  tolerance: Degrees,
  allowed: Int,
) -> Routine? {
  unsegmented = search.choice(ranking, tolerance, 0)?.routine
  first_winner(unsegmented, ranked, tolerance, allowed) else unsegmented
}

spec fn first_winner(
  rival: Routine?,
  ranked: [Routine],
  tolerance: Degrees,
  allowed: Int,
) -> Routine? {
  ranked[try ranked.find_where(routine => beats(routine, rival, tolerance, allowed))]
}

spec fn beats(routine: Routine, rival: Routine?, tolerance: Degrees, allowed: Int) -> Bool {
  passes(routine, tolerance, allowed)
    and (rival is not some(other) or exact_cycles(routine) < exact_cycles(other))
}

// The choice is the cheapest of the unsegmented search's and all the segmented routines that pass.
// So it's only a refusal if there are none of those.
pub proof fn choice_is_cheapest(
  ranking: Ranking,
  ranked: [Routine],
  tolerance: Degrees,
  allowed: Int,
  other: Routine,
) {
  require is_ranked(ranked), is_on_offer(other, ranking, ranked, tolerance, allowed)
  claim choice(ranking, ranked, tolerance, allowed) is some(chosen) and is_as_cheap(chosen, other)

  search.choice_has_no_tables(ranking, tolerance, 0)
}

pub proof fn choice_is_on_offer(
  ranking: Ranking,
  ranked: [Routine],
  tolerance: Degrees,
  allowed: Int,
) {
  claim if choice(ranking, ranked, tolerance, allowed) is some(chosen) {
    is_on_offer(chosen, ranking, ranked, tolerance, allowed)
  }
}

spec fn is_on_offer(
  routine: Routine,
  ranking: Ranking,
  ranked: [Routine],
  tolerance: Degrees,
  allowed: Int,
) -> Bool {
  search.choice(ranking, tolerance, 0)?.routine == routine
    or (ranked.has(routine) and passes(routine, tolerance, allowed))
}

// Loosening the tolerance or allowing more bytes never brings a refusal, or a costlier routine.
pub proof fn more_is_never_costlier(
  ranking: Ranking,
  ranked: [Routine],
  tight: Degrees,
  loose: Degrees,
  fewer: TableBytes,
  more: TableBytes,
) {
  require is_ranked(ranked), tight <= loose, fewer <= more
  claim if choice(ranking, ranked, tight, fewer) is some(before) {
    choice(ranking, ranked, loose, more) is some(after) and is_as_cheap(after, before)
  }

  before = choice(ranking, ranked, tight, fewer) else return

  // A segmented winner is still on offer.
  if search.choice(ranking, tight, 0)?.routine != before {
    choice_is_cheapest(ranking, ranked, loose, more, before)
    return
  }

  // An unsegmented one may not be, but then another is, and that's at least as cheap.
  search.looser_is_never_costlier(ranking, tight, loose, 0)
  search.choice_has_no_tables(ranking, tight, 0)
  search.choice_has_no_tables(ranking, loose, 0)
  if search.choice(ranking, loose, 0) is some(looser) {
    choice_is_cheapest(ranking, ranked, loose, more, looser.routine)
  }
}
