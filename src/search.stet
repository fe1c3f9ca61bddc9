// Looks for the cheapest unsegmented routine that's within a tolerance.
import parallel
import ./accuracy { Degrees, Worst, is_true_worst, is_within }
import ./agenda { Agenda, first_outcome }
import ./cost { exact_cycles }
import ./refine { Passed, outcome }
import ./routine { Routine }
import ./starts { Ranking, Start }

// Any that run beyond the one that passes are wasted, so more would seldom help.
const max_running = 8

pub data Found { routine: Routine, worst: Worst }

pub fn cheapest(ranking: Ranking, tolerance: Degrees) -> Found? {
  claim if result is some(found) {
    is_within(tolerance, found.routine, 0)
      and is_true_worst(found.worst, found.routine, 0)
      and found.worst.error <= tolerance
  }

  // The answer depends on the tolerance alone, and not on the order in which rounds end.
  claim result?.routine == choice(ranking, tolerance)?.routine

  Passed { routine, reading, .. } = try first_to_pass(ranking, tolerance)
  worst = accuracy.audit(routine, reading) else panic("the search chose a routine that overflows")
  if worst.error > tolerance { panic("the search chose a routine that's out of tolerance") }
  Found { routine, worst }
}

// Refines the starts in order of cost, several at once. Degrees are mixed, since a higher one wins
// if its spare accuracy lets it use narrower arithmetic.
fn first_to_pass(ranking: Ranking, tolerance: Degrees) -> Passed? {
  claim result == choice(ranking, tolerance)

  hopeful = ranking.cheapest_first.filter(start => refine.is_hopeful(start, tolerance))
  var agenda = Agenda.new(hopeful, tolerance)

  // The cheapest start often passes in its first round. If it does, there's no other to run, and
  // starting the threads would take longer than the search.
  while (agenda.begun == 0 or agenda.end == 1) and agenda.next() is some(job) {
    agenda.record(job.advanced())
  }

  if agenda.end > 1 {
    agenda = parallel.work_through(
      agenda,
      at_once: max_running,
      next: (edit shared) => shared.next(),
      run: (take job) => job.advanced(),
      finish: (edit shared, take job) => shared.record(job),
    )
  }

  // A proof can't see into `work_through`, so what it's trusted to do is checked.
  if agenda.starts != hopeful or agenda.tolerance != tolerance or not agenda.is_settled() {
    panic("the search stopped before it had finished")
  }

  proof hopeless_are_skipped(ranking.cheapest_first, tolerance)
  agenda.winner
}

// The rest of this file says what the search comes to, and proves the rules about that.

pub spec fn choice(ranking: Ranking, tolerance: Degrees) -> Passed? {
  first_offer(ranking.cheapest_first, tolerance)
}

// What the search gets from one start.
spec fn offer(start: Start, tolerance: Degrees) -> Passed? {
  if refine.is_hopeful(start, tolerance) { outcome(start, tolerance) } else { none }
}

spec fn first_offer(ranked: [Start], tolerance: Degrees) -> Passed? {
  start = ranked.first() else return none
  offer(start, tolerance) else first_offer(ranked[1..], tolerance)
}

// A tolerance is refused exactly when no start offers a routine.
pub proof fn refuses_if_nothing_passes(ranking: Ranking, tolerance: Degrees) {
  claim (choice(ranking, tolerance) is none)
    == every start in ranking.cheapest_first { offer(start, tolerance) is none }

  first_offer_is_found(ranking.cheapest_first, tolerance)
}

pub proof fn choice_has_no_tables(ranking: Ranking, tolerance: Degrees) {
  claim if choice(ranking, tolerance) is some(chosen) { chosen.routine.segment_bits == 0 }

  first_offer_is_found(ranking.cheapest_first, tolerance)
  if ranking.cheapest_first.first_where(start => offer(start, tolerance) is not none)
      is some(start) {
    refine.cost_is_kept(start, tolerance)
  }
}

// No start offers a cheaper routine, or one as cheap with a lower degree.
pub proof fn choice_is_cheapest(ranking: Ranking, tolerance: Degrees) {
  claim every start in ranking.cheapest_first {
    if offer(start, tolerance) is some(other) {
      choice(ranking, tolerance) is some(chosen) and is_as_cheap(chosen.routine, other.routine)
    }
  }

  first_offer_is_found(ranking.cheapest_first, tolerance)
  prove every start in ranking.cheapest_first {
    if outcome(start, tolerance) is some(passed) { starts.is_priced_as(passed.routine, start) }
  } by {
    refine.cost_is_kept(start, tolerance)
  }
}

// Whatever nudging does, the answer is as cheap as any hopeful start that passes without it.
pub proof fn choice_is_as_cheap_as_rounding(ranking: Ranking, tolerance: Degrees, start: Start) {
  require ranking.cheapest_first.has(start), refine.is_hopeful(start, tolerance)
  claim if is_within(tolerance, start.routine(), 0) {
    choice(ranking, tolerance) is some(chosen) and is_as_cheap(chosen.routine, start.routine())
  }

  // Such a start has an outcome, at its own cost, and the choice is as cheap as any outcome.
  refine.rounding_is_enough(start, tolerance)
  refine.cost_is_kept(start, tolerance)
  choice_is_cheapest(ranking, tolerance)
}

// Loosening the tolerance never brings a refusal, or a costlier routine.
pub proof fn looser_is_never_costlier(ranking: Ranking, tight: Degrees, loose: Degrees) {
  require tight <= loose
  claim if choice(ranking, tight) is some(before) {
    choice(ranking, loose) is some(after) and is_as_cheap(after.routine, before.routine)
  }

  first_offer_is_found(ranking.cheapest_first, tight)
  if ranking.cheapest_first.first_where(start => offer(start, tight) is not none) is some(start) {
    refine.looser_still_passes(start, tight, loose)
    refine.cost_is_kept(start, tight)
    refine.cost_is_kept(start, loose)
    choice_is_cheapest(ranking, loose)
  }
}

spec fn is_as_cheap(a: Routine, b: Routine) -> Bool {
  exact_cycles(a) < exact_cycles(b)
    or (exact_cycles(a) == exact_cycles(b) and a.stages.size <= b.stages.size)
}

proof fn hopeless_are_skipped(ranked: [Start], tolerance: Degrees) {
  claim first_offer(ranked, tolerance)
    == first_outcome(ranked.filter(start => refine.is_hopeful(start, tolerance)), tolerance)
}

proof fn first_offer_is_found(ranked: [Start], tolerance: Degrees) {
  claim if ranked.find_where(start => offer(start, tolerance) is not none) is some(rank) {
    first_offer(ranked, tolerance) == offer(ranked[rank], tolerance)
  } else {
    first_offer(ranked, tolerance) is none
  }
}
