// The way into the whole search. It finds the cheapest routine with no tables (unsegmented.stet),
// and then, if tables are allowed, looks for a segmented one that beats it.
import ./accuracy { Worst, is_true_worst, is_within }
import ./calibration { trimmed }
import ./cost { exact_cycles, exact_table_bytes, is_as_cheap }
import ./routine { Routine }
import ./segments { is_ranked }
import ./sensor { Reading }
import ./starts { Ranking }
import ./target { Target, is_as_loose }
import ./unsegmented { Found, is_made_from }

pub type TableBytes = Int where 0 <= it <= 65_536

// The curve is steepest and bends most at its cold end. So with no trim, nearly every routine that
// fails does so on one of this many readings.
const coldest_count = 32_768

pub fn cheapest(ranking: Ranking, target: Target, allowed: TableBytes) -> Found? {
  claim if result is some(found) { is_acceptable(found, target, allowed) }
  claim is_made_from(
    result,
    choice(ranking, segments.cheapest_first(), target, allowed),
    target.trim,
  )

  rival = unsegmented.winner(ranking, target)
  proof unsegmented.winner_has_no_tables(ranking, target)
  proof if rival is some(after) and unsegmented.winning_offer(ranking, target) is some(before) {
    calibration.trim_costs_nothing(after.routine, before.routine, target.trim)
  }

  // Fitting the segments takes longer than most unsegmented searches.
  if allowed == 0 { return rival }
  segmented_winner(rival?.routine, segments.cheapest_first(), target, allowed) else rival
}

// The rival has no tables, so it wins a tie in cycles.
fn segmented_winner(
  rival: Routine?,
  take ranked: List<Routine>,
  target: Target,
  allowed: TableBytes,
) -> Found? {
  claim if result is some(found) { is_acceptable(found, target, allowed) }
  claim is_made_from(result, first_to_beat(rival, old ranked, target, allowed), target.trim)

  var learned = List<Reading>()
  for candidate in take ranked {
    if cost.table_bytes(candidate) > allowed { continue }
    if rival is some(other) and cost.cycles(other) <= cost.cycles(candidate) { continue }
    routine = trimmed(candidate, target.trim) else continue
    if worst_if_within(target, routine, edit learned) is some(worst) {
      return Found { routine, worst }
    }
  }

  none
}

// A trim's rounding can fail hundreds of routines that pass at the cold end, mostly on the same few
// readings. So the worst reading of each failed audit is learned, and tried first on later
// routines.
fn worst_if_within(target: Target, routine: Routine, edit learned: List<Reading>) -> Worst? {
  claim (result is not none) == is_within(target.tolerance, routine, target.trim)
  claim if result is some(worst) { is_true_worst(worst, routine, target.trim) }

  for reading in learned {
    if not accuracy.is_within_at(target.tolerance, routine, target.trim, reading) { return none }
  }

  for reading in 0..coldest_count {
    if not accuracy.is_within_at(target.tolerance, routine, target.trim, reading) { return none }
  }

  worst = try accuracy.audit(routine, 0, target.trim)
  if worst.error <= target.tolerance { return worst }
  learned.push(worst.reading)
  none
}

// The rest of this file says what the whole search comes to, and proves the rules about that.

pub spec fn is_acceptable(found: Found, target: Target, allowed: Int) -> Bool {
  exact_table_bytes(found.routine) <= allowed
    and is_within(target.tolerance, found.routine, target.trim)
    and is_true_worst(found.worst, found.routine, target.trim)
}

spec fn passes(routine: Routine, target: Target, allowed: Int) -> Bool {
  exact_table_bytes(routine) <= allowed and target.is_met_by(routine)
}

// The routine that wins, before it's trimmed.
pub spec fn choice(ranking: Ranking, ranked: [Routine], target: Target, allowed: Int) -> Routine? {
  rival = unsegmented.winning_offer(ranking, target)?.routine
  first_to_beat(rival, ranked, target, allowed) else rival
}

spec fn first_to_beat(
  rival: Routine?,
  ranked: [Routine],
  target: Target,
  allowed: Int,
) -> Routine? {
  ranked[try ranked.find_where(routine => beats(routine, rival, target, allowed))]
}

spec fn beats(routine: Routine, rival: Routine?, target: Target, allowed: Int) -> Bool {
  passes(routine, target, allowed)
    and (rival is not some(other) or exact_cycles(routine) < exact_cycles(other))
}

// The choice is the cheapest of the unsegmented search's and all the segmented routines that pass.
// So it's only a refusal if there are none of those.
pub proof fn choice_is_cheapest(
  ranking: Ranking,
  ranked: [Routine],
  target: Target,
  allowed: Int,
  other: Routine,
) {
  require is_ranked(ranked), is_on_offer(other, ranking, ranked, target, allowed)
  claim choice(ranking, ranked, target, allowed) is some(chosen) and is_as_cheap(chosen, other)

  unsegmented.winner_has_no_tables(ranking, target)
}

pub proof fn choice_is_on_offer(ranking: Ranking, ranked: [Routine], target: Target, allowed: Int) {
  claim if choice(ranking, ranked, target, allowed) is some(chosen) {
    is_on_offer(chosen, ranking, ranked, target, allowed)
  }
}

spec fn is_on_offer(
  routine: Routine,
  ranking: Ranking,
  ranked: [Routine],
  target: Target,
  allowed: Int,
) -> Bool {
  unsegmented.winning_offer(ranking, target)?.routine == routine
    or (ranked.has(routine) and passes(routine, target, allowed))
}

// Loosening the tolerance or allowing more bytes never brings a refusal, or a costlier routine.
pub proof fn more_is_never_costlier(
  ranking: Ranking,
  ranked: [Routine],
  tight: Target,
  loose: Target,
  fewer: TableBytes,
  more: TableBytes,
) {
  require is_ranked(ranked), is_as_loose(loose, tight), fewer <= more
  claim if choice(ranking, ranked, tight, fewer) is some(before) {
    choice(ranking, ranked, loose, more) is some(after) and is_as_cheap(after, before)
  }

  before = choice(ranking, ranked, tight, fewer) else return

  // A segmented winner is still on offer.
  if unsegmented.winning_offer(ranking, tight)?.routine != before {
    choice_is_cheapest(ranking, ranked, loose, more, before)
    return
  }

  // An unsegmented one may not be, but then another is, and that's at least as cheap.
  unsegmented.looser_is_never_costlier(ranking, tight, loose)

  // And the choice is at least as cheap as that.
  if unsegmented.winning_offer(ranking, loose) is some(looser) {
    choice_is_cheapest(ranking, ranked, loose, more, looser.routine)
  }
}
