// The way into the whole search. It finds the cheapest routine with no tables (unsegmented.stet),
// and then, if tables are allowed, looks for a segmented one that beats it.
import ./calibration
import ./cost { exact_cycles, exact_table_bytes, is_as_cheap }
import ./routine { Routine }
import ./segments { is_ranked }
import ./sensor { Reading }
import ./starts { Ranking }
import ./target { Found, Target, is_as_loose, is_made_from }
import ./unsegmented

pub type TableBytes = Int where 0 <= it <= 65_536

// The curve is steepest and bends most at its cold end. So with no trim, nearly every routine that
// fails does so on one of this many readings.
const coldest_count = 32_768

pub fn cheapest(ranking: Ranking, target: Target, allowed: TableBytes) -> Found? {
  claim if result is some(found) { is_acceptable(found, target, allowed) }
  claim is_made_from(
    result,
    choice(ranking, segments.cheapest_first(), target, allowed),
    target.trim,
  )

  rival = unsegmented.winner(ranking, target)
  proof unsegmented.winner_has_no_tables(ranking, target)
  proof if rival is some(after) and unsegmented.winning_offer(ranking, target) is some(before) {
    calibration.trim_costs_nothing(after.routine, before.routine, target.trim)
  }

  // Fitting the segments takes longer than most unsegmented searches.
  if allowed == 0 { return rival }
  segmented_winner(rival?.routine, segments.cheapest_first(), target, allowed) else rival
}

// The rival has no tables, so it wins a tie in cycles.
fn segmented_winner(
  rival: Routine?,
  take ranked: List<Routine>,
  target: Target,
  allowed: TableBytes,
) -> Found? {
  claim if result is some(found) { is_acceptable(found, target, allowed) }
  claim is_made_from(result, first_to_beat(rival, old ranked, target, allowed), target.trim)

  // A trim's rounding can fail hundreds of routines that pass at the cold end, mostly on the same
  // few readings. So they all share one list of suspects, which learns those.
  var suspects = coldest_readings()
  for candidate in take ranked {
    if cost.table_bytes(candidate) > allowed { continue }
    if rival is some(other) and cost.cycles(other) <= cost.cycles(candidate) { continue }
    if target.judge(candidate, edit suspects) is some(found) { return found }
  }

  none
}

fn coldest_readings() -> List<Reading> { List.filled_by(coldest_count, at => Reading(at)) }

// The rest of this file says what the whole search comes to, and proves the rules about that.

pub spec fn is_acceptable(found: Found, target: Target, allowed: Int) -> Bool {
  exact_table_bytes(found.routine) <= allowed and target.accepts(found)
}

spec fn passes(routine: Routine, target: Target, allowed: Int) -> Bool {
  exact_table_bytes(routine) <= allowed and target.is_met_by(routine)
}

// The routine that wins, before it's trimmed.
pub spec fn choice(ranking: Ranking, ranked: [Routine], target: Target, allowed: Int) -> Routine? {
  rival = unsegmented.winning_offer(ranking, target)?.routine
  first_to_beat(rival, ranked, target, allowed) else rival
}

spec fn first_to_beat(
  rival: Routine?,
  ranked: [Routine],
  target: Target,
  allowed: Int,
) -> Routine? {
  ranked[try ranked.find_where(routine => beats(routine, rival, target, allowed))]
}

spec fn beats(routine: Routine, rival: Routine?, target: Target, allowed: Int) -> Bool {
  passes(routine, target, allowed)
    and (rival is not some(other) or exact_cycles(routine) < exact_cycles(other))
}

// The choice is the cheapest of the unsegmented search's and all the segmented routines that pass.
// So it's only a refusal if there are none of those.
pub proof fn choice_is_cheapest(
  ranking: Ranking,
  ranked: [Routine],
  target: Target,
  allowed: Int,
  other: Routine,
) {
  require is_ranked(ranked), is_on_offer(other, ranking, ranked, target, allowed)
  claim choice(ranking, ranked, target, allowed) is some(chosen) and is_as_cheap(chosen, other)

  unsegmented.winner_has_no_tables(ranking, target)
}

pub proof fn choice_is_on_offer(ranking: Ranking, ranked: [Routine], target: Target, allowed: Int) {
  claim if choice(ranking, ranked, target, allowed) is some(chosen) {
    is_on_offer(chosen, ranking, ranked, target, allowed)
  }
}

spec fn is_on_offer(
  routine: Routine,
  ranking: Ranking,
  ranked: [Routine],
  target: Target,
  allowed: Int,
) -> Bool {
  unsegmented.winning_offer(ranking, target)?.routine == routine
    or (ranked.has(routine) and passes(routine, target, allowed))
}

// Loosening the tolerance or allowing more bytes never brings a refusal, or a costlier routine.
pub proof fn more_is_never_costlier(
  ranking: Ranking,
  ranked: [Routine],
  tight: Target,
  loose: Target,
  fewer: TableBytes,
  more: TableBytes,
) {
  require is_ranked(ranked), is_as_loose(loose, tight), fewer <= more
  claim if choice(ranking, ranked, tight, fewer) is some(before) {
    choice(ranking, ranked, loose, more) is some(after) and is_as_cheap(after, before)
  }

  before = choice(ranking, ranked, tight, fewer) else return

  // A segmented winner is still on offer.
  if unsegmented.winning_offer(ranking, tight)?.routine != before {
    choice_is_cheapest(ranking, ranked, loose, more, before)
    return
  }

  // An unsegmented one may not be, but then another is, and that's at least as cheap.
  unsegmented.looser_is_never_costlier(ranking, tight, loose)

  // And the choice is at least as cheap as that.
  if unsegmented.winning_offer(ranking, loose) is some(looser) {
    choice_is_cheapest(ranking, ranked, loose, more, looser.routine)
  }
}
