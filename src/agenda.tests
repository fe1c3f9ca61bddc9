// In a test, `work_through` finishes each job before it takes the next. So this plays its part,
// with rounds that overlap. The proof says who wins a settled agenda, but not that one ever
// settles.
import random
import ./accuracy { Degrees, Trim }
import ./prices
import ./unsegmented

// Which of the running rounds ends next.
type Order = oldest | newest | cheapest | costliest | shuffled(u64)

// A round always comes to the same thing, so each is run once and then replayed in every order.
type Rounds { by_rank: Map<Int, List<Job>> = Map() }

fn Rounds.result_of(edit self, job: Job, round: Int) -> Job {
  edit results = @by_rank.get_or_insert(job.rank, [])
  if round == results.size { results.push(job.advanced()) }
  results[round]
}

fn work_through(take agenda: Agenda, at_once: Int, order: Order, edit rounds: Rounds) -> Agenda {
  var running = List<Job>(), rounds_run = List.filled(agenda.starts.size, 0)
  var rng = random.new(if order is :shuffled(seed) { seed } else { 0 })
  loop {
    while running.size < at_once and agenda.next() is some(job) { running.push(job) }
    if running.is_empty() { return agenda }
    at = match order {
      :oldest => 0
      :newest => running.size - 1
      :cheapest => running.find_min_by(job => job.rank) else panic("a job is running")
      :costliest => running.find_max_by(job => job.rank) else panic("a job is running")
      :shuffled(_) => rng.below(running.size)
    }

    job = running.remove(at)
    agenda.record(rounds.result_of(job, rounds_run[job.rank]))
    rounds_run[job.rank] += 1
  }
}

fn first_in_turn(starts: [Start], target: Target, edit rounds: Rounds) -> Passed? {
  for rank, start in starts {
    var job = Job { rank, start, target }, round = 0
    while job.refinement?.is_finished != true {
      job = rounds.result_of(job, round)
      round += 1
    }

    if job.refinement is some(refinement) and refinement.best is some(passed) { return passed }
  }

  none
}

// Just below a step in cost, cheaper starts narrowly miss, so they're still running when a costlier
// one passes.
test "rounds may end in any order, just below every step in cost" {
  set_time_limit(120s)
  _ = check_orders(prices.all[each(0..prices.all.size)].just_missed())
}

test "rounds may end in any order, where the winner only just passes" {
  set_time_limit(120s)
  _ = check_orders(prices.all[each(7, 11, 14, 16, 23, 32, 46, 61)].tightest)
}

test "rounds may end in any order, where a trim fails some of the starts" {
  set_time_limit(120s)
  _ = check_orders(prices.all[each(1, 11, 14)].tightest, 0.03125)
}

// Degree 8 narrowly misses this tolerance, so its starts are still running when degree 9's passes.
test "rounds that end in any order give the search's own winner" {
  winner = check_orders(0.73)
  expect winner is not none
  expect winner == unsegmented.first_to_pass(starts.ranking, Target { tolerance: 0.73 })
}

// Returns the winner that every order has to give.
fn check_orders(tolerance: Degrees, trim: Trim = 0) -> Passed? {
  hopeful = starts.ranking.cheapest_first.filter(start => refine.is_hopeful(start, tolerance))
  target = Target { tolerance, trim }
  var rounds = Rounds {}
  expected = first_in_turn(hopeful, target, edit rounds)
  var orders: List<Order> = [:oldest, :newest, :cheapest, :costliest]
  for seed in 0..6 { orders.push(:shuffled(u64(tolerance.units + seed))) }
  for order in orders {
    for at_once in [2, 3, 8] {
      agenda = work_through(Agenda.new(hopeful, target), at_once, order, edit rounds)
      expect agenda.is_settled() and agenda.winner == expected
    }
  }

  expected
}
