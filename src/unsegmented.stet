// The first half of the search: finds the cheapest routine with no tables that's within a
// tolerance.
import parallel
import ./agenda { Agenda, first_outcome }
import ./cost { is_as_cheap }
import ./refine { Passed, outcome }
import ./routine { Routine }
import ./sensor { Reading }
import ./starts { Ranking, Start }
import ./target { Found, Target, is_as_loose, is_made_from }

// Any that run beyond the one that passes are wasted, so more would seldom help.
const max_running = 8

pub fn winner(ranking: Ranking, target: Target) -> Found? {
  claim if result is some(found) { target.accepts(found) }

  // The answer depends on the target alone, and not on the order in which rounds end.
  claim is_made_from(result, winning_offer(ranking, target)?.routine, target.trim)

  passed = try first_to_pass(ranking, target)
  var suspects: List<Reading> = [passed.reading]
  found = target.judge(passed.routine, edit suspects)
    else panic("the search chose a routine that overflows or is out of tolerance")
  found
}

// Refines the starts in order of cost, several at once. Degrees are mixed, since a higher one wins
// if its spare accuracy lets it use narrower arithmetic.
pub fn first_to_pass(ranking: Ranking, target: Target) -> Passed? {
  claim result == winning_offer(ranking, target)

  hopeful = ranking.cheapest_first.filter(start => refine.is_hopeful(start, target.tolerance))
  var agenda = Agenda.new(hopeful, target)

  // The cheapest start often passes in its first round. If it does, there's no other to run, and
  // starting the threads would take longer than the search.
  while (agenda.begun == 0 or agenda.end == 1) and agenda.next() is some(job) {
    agenda.record(job.advanced())
  }

  if agenda.end > 1 {
    agenda = parallel.work_through(
      agenda,
      at_once: max_running,
      next: (edit shared) => shared.next(),
      run: (take job) => job.advanced(),
      finish: (edit shared, take job) => shared.record(job),
    )
  }

  // A proof can't see into `work_through`, so what it's trusted to do is checked.
  if agenda.starts != hopeful or agenda.target != target or not agenda.is_settled() {
    panic("the search stopped before it had finished")
  }

  proof hopeless_are_skipped(ranking.cheapest_first, target)
  agenda.winner
}

// The rest of this file says what this half comes to, and proves the rules about that.

// The routine that wins, before it's trimmed.
pub spec fn winning_offer(ranking: Ranking, target: Target) -> Passed? {
  first_offer(ranking.cheapest_first, target)
}

// What the search gets from one start.
spec fn offer(start: Start, target: Target) -> Passed? {
  if refine.is_hopeful(start, target.tolerance) { outcome(start, target) } else { none }
}

spec fn first_offer(ranked: [Start], target: Target) -> Passed? {
  start = ranked.first() else return none
  offer(start, target) else first_offer(ranked[1..], target)
}

// A tolerance is refused exactly when no start offers a routine.
pub proof fn refuses_if_nothing_passes(ranking: Ranking, target: Target) {
  claim (winning_offer(ranking, target) is none)
    == every start in ranking.cheapest_first { offer(start, target) is none }

  first_offer_is_found(ranking.cheapest_first, target)
}

pub proof fn winner_has_no_tables(ranking: Ranking, target: Target) {
  claim if winning_offer(ranking, target) is some(chosen) { chosen.routine.segment_bits == 0 }

  first_offer_is_found(ranking.cheapest_first, target)
  if ranking.cheapest_first.first_where(start => offer(start, target) is not none) is some(start) {
    refine.cost_is_kept(start, target)
  }
}

// No start offers a cheaper routine, or one as cheap with a lower degree.
pub proof fn no_offer_is_cheaper(ranking: Ranking, target: Target) {
  claim every start in ranking.cheapest_first {
    if offer(start, target) is some(other) {
      winning_offer(ranking, target) is some(chosen) and is_as_cheap(chosen.routine, other.routine)
    }
  }

  first_offer_is_found(ranking.cheapest_first, target)
  best = ranking.cheapest_first.first_where(start => offer(start, target) is not none) else return
  prove every start in ranking.cheapest_first {
    if offer(start, target) is some(other) {
      offer(best, target) is some(chosen) and is_as_cheap(chosen.routine, other.routine)
    }
  } by {
    offers_keep_rank(best, start, target)
  }
}

// Whatever nudging does, the answer is as cheap as any hopeful start that passes without it.
pub proof fn winner_is_as_cheap_as_rounding(ranking: Ranking, target: Target, start: Start) {
  require ranking.cheapest_first.has(start), refine.is_hopeful(start, target.tolerance)
  claim if target.is_met_by(start.routine()) {
    winning_offer(ranking, target) is some(chosen) and is_as_cheap(chosen.routine, start.routine())
  }

  // Such a start has an outcome, at its own cost, and the winner is as cheap as any outcome.
  refine.rounding_is_enough(start, target)
  refine.cost_is_kept(start, target)
  no_offer_is_cheaper(ranking, target)
}

// Loosening the tolerance never brings a refusal, or a costlier routine.
pub proof fn looser_is_never_costlier(ranking: Ranking, tight: Target, loose: Target) {
  require is_as_loose(loose, tight)
  claim if winning_offer(ranking, tight) is some(before) {
    winning_offer(ranking, loose) is some(after) and is_as_cheap(after.routine, before.routine)
  }

  first_offer_is_found(ranking.cheapest_first, tight)
  if ranking.cheapest_first.first_where(start => offer(start, tight) is not none) is some(start) {
    refine.looser_still_passes(start, tight, loose)
    refine.cost_is_kept(start, tight)
    refine.cost_is_kept(start, loose)
    no_offer_is_cheaper(ranking, loose)
  }
}

proof fn offers_keep_rank(earlier: Start, later: Start, target: Target) {
  require (earlier.cycles, earlier.degree) <= (later.cycles, later.degree)
  claim if offer(earlier, target) is some(a) and offer(later, target) is some(b) {
    is_as_cheap(a.routine, b.routine)
  }

  // Each offer costs what its start is listed at.
  refine.cost_is_kept(earlier, target)
  refine.cost_is_kept(later, target)
}

proof fn hopeless_are_skipped(ranked: [Start], target: Target) {
  claim first_offer(ranked, target)
    == first_outcome(ranked.filter(start => refine.is_hopeful(start, target.tolerance)), target)
}

proof fn first_offer_is_found(ranked: [Start], target: Target) {
  claim if ranked.find_where(start => offer(start, target) is not none) is some(rank) {
    first_offer(ranked, target) == offer(ranked[rank], target)
  } else {
    first_offer(ranked, target) is none
  }
}
