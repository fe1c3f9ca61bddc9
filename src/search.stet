// Looks for the cheapest routine that's within a tolerance.
import parallel
import ./accuracy { Degrees, Worst, is_true_worst, is_within }
import ./refine { Passed, Refinement }
import ./routine { Routine }
import ./starts { Start }

// Any that run beyond the one that passes are wasted, so more would seldom help.
const max_running = 8

pub data Found { routine: Routine, worst: Worst }

pub fn cheapest(tolerance: Degrees) -> Found? {
  claim if result is some(found) {
    is_within(tolerance, found.routine)
      and is_true_worst(found.worst, found.routine)
      and found.worst.error <= tolerance
  }

  Passed { routine, reading, .. } = try first_to_pass(tolerance)
  worst = accuracy.audit(routine, reading) else panic("the search chose a routine that overflows")
  if worst.error > tolerance { panic("the search chose a routine that's out of tolerance") }
  Found { routine, worst }
}

// Refines the starts in order of cost, several at once. Degrees are mixed, since a higher one wins
// if its spare accuracy lets it use narrower arithmetic.
fn first_to_pass(tolerance: Degrees) -> Passed? {
  hopeful = starts.cheapest_first.filter(start => refine.is_hopeful(start, tolerance))
  var agenda = Agenda { end: hopeful.size }

  // The cheapest start often passes in its first round. If it does, there's no other to run, and
  // starting the threads would take longer than the search.
  while (agenda.begun == 0 or agenda.end == 1) and agenda.next() is some(job) {
    start = hopeful[job.rank]
    agenda.record(job.advanced(start, tolerance))
  }

  if agenda.end <= 1 { return agenda.winner }
  finished = parallel.work_through(
    agenda,
    at_once: max_running,
    next: (edit shared) => shared.next(),
    run: (take job) => job.advanced(hopeful[job.rank], tolerance),
    finish: (edit shared, take job) => shared.record(job),
  )

  finished.winner
}

// One start's next round. Its rank is its place in order of cost.
data Job { rank: Size, refinement: Refinement? = none }

fn Job.advanced(take self, start: Start, tolerance: Degrees) -> Job {
  var refinement = take @refinement else Refinement.new(start, tolerance)
  refinement.advance()
  Job { rank: @rank, refinement }
}

// Rounds may end in any order. Every rank below `end` is refined to its finish, so the winner is
// the one that taking them in turn would find.
type Agenda {
  begun: Size = 0,
  end: Size,  // No rank from here on can win.
  paused: List<Job> = [],
  winner: Passed? = none,
}

fn Agenda.next(edit self) -> Job? {
  if @paused.find_min_by(job => job.rank) is some(at) { return @paused.swap_remove(at) }
  if @begun >= @end { return none }
  @begun += 1
  Job { rank: @begun - 1 }
}

fn Agenda.record(edit self, take job: Job) {
  if job.rank >= @end { return }
  refinement = job.refinement else panic("a job that has run has a refinement")
  if refinement.best is some(passed) {
    (@winner, @end) = (passed, job.rank + 1)
    @paused.retain(other => other.rank < job.rank)
  }

  if not refinement.is_finished { @paused.push(job) }
}
