// Shares out the rounds of a search, and keeps track of which start has won.
import ./refine { Passed, Refinement, outcome }
import ./starts { Start }
import ./target { Target }

// One start's next round. Its rank is its place in order of cost.
pub type Job { rank: Size, start: Start, target: Target, refinement: Refinement? = none }

pub fn Job.advanced(take self) -> Job {
  var refinement = take @refinement else Refinement.new(@start, @target)
  refinement.advance()
  Job { rank: @rank, start: @start, target: @target, refinement }
}

// Rounds may end in any order. Every rank below `end` is refined to its finish, so the winner is
// the one that taking them in turn would find.
pub type Agenda {
  pub readonly starts: List<Start>,
  pub readonly target: Target,
  pub readonly begun: Size = 0,
  pub readonly end: Size,  // No rank from here on can win.
  pub readonly winner: Passed? = none,
  is_finished: List<Bool>,  // by rank
  paused: List<Job> = [],
}
  claim @end <= @starts.size and @is_finished.size == @starts.size
  // Ranks are only dropped for a cheaper one that passes.
  claim if @winner is none {
    @end == @starts.size
  } else {
    @end > 0 and outcome(@starts[@end - 1], @target) is not none
  }
  // A finished rank has either failed, or is the winner.
  claim every rank in 0..@end {
    if @is_finished[rank] {
      outcome(@starts[rank], @target) == if rank == @end - 1 { @winner } else { none }
    }
  }

pub fn Agenda.new(starts: [Start], target: Target) -> Agenda {
  Agenda { starts, target, end: starts.size, is_finished: List.filled(starts.size, false) }
}

pub fn Agenda.next(edit self) -> Job? {
  if @paused.find_min_by(job => job.rank) is some(at) { return @paused.swap_remove(at) }
  if @begun >= @end { return none }
  @begun += 1
  Job { rank: @begun - 1, start: @starts[@begun - 1], target: @target }
}

pub fn Agenda.record(edit self, take job: Job) {
  if job.rank >= @end { return }
  refinement = job.refinement else panic("a job that has run has a refinement")
  if refinement.start != @starts[job.rank] or refinement.target != @target {
    panic("a job comes back to the agenda that gave it out")
  }

  if refinement.best is some(passed) {
    (@winner, @end) = (passed, job.rank + 1)
    @paused.retain(other => other.rank < job.rank)
  }

  @is_finished[job.rank] = refinement.is_finished
  if not refinement.is_finished { @paused.push(job) }
}

pub fn Agenda.is_settled(self) -> Bool {
  claim if result { @winner == first_outcome(@starts, @target) }

  @is_finished[..@end].all(is_finished => is_finished)
}

// What taking the starts in turn would find.
pub spec fn first_outcome(starts: [Start], target: Target) -> Passed? {
  start = starts.first() else return none
  outcome(start, target) else first_outcome(starts[1..], target)
}
