// Nudges a routine to do better on the troublesome readings, scans it to find more of those, and
// repeats. It goes a round at a time, so that the search can drop it once a cheaper one has passed.
//
// The tolerance only decides when this gives up, and never which candidate comes next. That's why a
// layout that passes one tolerance also passes every looser one.
//
// The trim only decides which candidates pass. They're nudged, scanned and compared without it, so
// that it changes the other coefficients no more than it has to.
import ./accuracy { Degrees, ErrorTicks }
import ./calibration
import ./cost { exact_cycles }
import ./nudge
import ./routine { Routine }
import ./scan { Peak }
import ./sensor { Reading, max_ticks, tick_bits }
import ./starts { Start, is_priced_as }
import ./target { Target, is_as_loose }
import ./trouble { Trouble }

// Nudging doesn't win back half of an error, so a routine that's further out isn't worth the time.
const hopeless_ratio = 2

// A candidate that's out by less than this share of its error is scanned anyway. What the scan
// finds often jolts the next nudges out of a local minimum.
const near_miss_share = 10

// How many times one layout may be tried on every reading.
const max_scans = 16

// The first 16 readings share a narrow x, so its result is at least this far from one of them.
const least_narrow_error = (sensor.ticks_at(15) - sensor.ticks_at(0)) / 2

// The routine passes once it's trimmed. All three fields are from before that.
pub data Passed { routine: Routine, error: ErrorTicks, reading: Reading }

pub fn is_hopeful(start: Start, tolerance: Degrees) -> Bool {
  is_tolerable(least_error(start), tolerance)
}

// No refinement of this start is expected to do better.
fn least_error(start: Start) -> ErrorTicks {
  fitted = (start.fit().error * F64(1 << tick_bits)).to_int_clamped(0, max_ticks)
  shared = if start.layout.input is :narrow { least_narrow_error } else { 0 }
  max(max(fitted, shared), start.error / hopeless_ratio)
}

// Returns the start's own routine, if it's within the tolerance. Nudges only see the troublesome
// readings, so they can make a routine worse on the others, or make it overflow there.
fn unnudged(start: Start, target: Target) -> Passed? {
  claim result == if_passing(start.routine(), target)

  routine = start.routine()

  // The scan is much quicker than the audit, and one reading is enough to rule a routine out.
  suspect = if scan.peaks(routine) is some(peaks) { highest(peaks).reading } else { 0 }
  var suspects: List<Reading> = [suspect]
  found = try target.judge(routine, edit suspects)

  // Candidates are compared without the trim. That takes a second audit, unless there's no trim and
  // it would only repeat the first.
  worst = if target.trim == 0 {
    found.worst
  } else {
    accuracy.audit(routine, suspect) else panic("no start is close to overflowing its result")
  }

  error = accuracy.error_at(routine, worst.reading) else panic("the audit found no overflow")
  proof accuracy.first_worst_is_unique(routine, worst.reading, sensor.reading_count - 1)
  Passed { routine, error, reading: worst.reading }
}

// The error is the worst on the troublesome readings.
data Candidate { routine: Routine, trouble: Trouble, error: ErrorTicks }

fn Candidate.of(start: Start) -> Candidate {
  claim is_priced_as(result.routine, start)

  trouble = Trouble.new(start.layout.input, start.fit().peaks)
  Candidate { routine: start.routine(), trouble, error: start.error }
}

fn Candidate.nudge(edit self) {
  claim are_alike(@routine, old @routine)

  @error = nudge.improve(edit @routine, @error, edit @trouble)
}

// Returns the worst reading, or none if any overflows. The troublesome readings then include the
// worst of all, so the error is the true one.
fn Candidate.scan(edit self) -> Reading? {
  claim @routine == old @routine

  peaks = try scan.peaks(@routine)
  for peak in peaks { @trouble.learn(peak.reading, peak.reference) }
  worst = highest(peaks)
  @error = worst.error
  worst.reading
}

// Judges a candidate that's just been scanned. With no trim, the scan has found its error already,
// so the slower audit is left for the winner. But a trim seldom comes to a whole number of the
// result's units, so it can raise or lower that error.
fn Candidate.passes(self, suspect: Reading, target: Target) -> Bool {
  claim result == is_passing(self, target)

  if target.trim == 0 { return is_tolerable(@error, target.tolerance) }
  var suspects: List<Reading> = [suspect]
  target.judge(@routine, edit suspects) is not none
}

fn highest(peaks: [Peak]) -> Peak {
  peaks.max_by(peak => peak.error) else panic("a scan finds a peak in each stretch")
}

pub type Refinement {
  pub readonly start: Start,
  pub readonly target: Target,
  candidate: Candidate,
  scans: Size = 0,
  pub readonly is_finished: Bool = false,
  pub readonly best: Passed?,  // the most accurate routine that has passed, nudged or not
}
  // However it's paused and resumed, it ends with the start's outcome.
  claim outcome(@start, @target)
    == if @is_finished { @best } else { best_after(@candidate, @best, max_scans - @scans, @target) }
  claim @is_finished or @scans < max_scans
  claim @best is none or outcome(@start, @target) is not none

pub fn Refinement.new(start: Start, target: Target) -> Refinement {
  claim result.start == start and result.target == target

  candidate = Candidate.of(start)
  Refinement { start, target, candidate, best: unnudged(start, target) }
}

// Runs one round.
pub fn Refinement.advance(edit self) {
  claim @start == old @start and @target == old @target

  if @is_finished { return }
  @candidate.nudge()
  prove identical(nudged(old @candidate), some(@candidate))
  hoped_for = @candidate.error
  spec before = @candidate
  if not is_worth_scanning(hoped_for, @target.tolerance) {
    @is_finished = true
    return
  }

  reading = @candidate.scan() else {
    @is_finished = true
    return
  }

  prove identical(scanned(before), some((@candidate, reading)))
  error = @candidate.error
  if error < (@best?.error else Int.max_value()) and @candidate.passes(reading, @target) {
    @best = Passed { routine: @candidate.routine, error, reading }
  }

  @scans += 1
  @is_finished = error == hoped_for or @scans == max_scans
}

fn is_worth_scanning(error: ErrorTicks, tolerance: Degrees) -> Bool {
  is_tolerable(error - error / near_miss_share, tolerance)
}

fn is_tolerable(error: ErrorTicks, tolerance: Degrees) -> Bool {
  accuracy.rounded_up(error) <= tolerance
}

// The rest of this file says what refining a start comes to, if it's run to its end. It takes the
// nudges and the scans as they are, and relies only on their not being told the tolerance.

pub spec fn outcome(start: Start, target: Target) -> Passed? {
  opaque

  rounded = if_passing(start.routine(), target)
  first = first_candidate(start) else return rounded
  best_after(first, rounded, max_scans, target)
}

spec fn if_passing(routine: Routine, target: Target) -> Passed? {
  if not target.is_met_by(routine) { return none }
  reading = accuracy.first_worst(routine, sensor.reading_count - 1)
  proof calibration.untrimmed_error_fits(target.tolerance, routine, target.trim, reading)
  Passed { routine, error: accuracy.exact_error(routine, 0, reading) / 1_000_000, reading }
}

// With no trim, this takes the scan's word for the error, as `Candidate.passes` does.
spec fn is_passing(candidate: Candidate, target: Target) -> Bool {
  if target.trim == 0 { return is_tolerable(candidate.error, target.tolerance) }
  target.is_met_by(candidate.routine)
}

spec fn best_after(candidate: Candidate, best: Passed?, rounds: Int, target: Target) -> Passed? {
  decreases rounds
  claim best is none or result is not none

  if rounds <= 0 { return best }
  hope = nudged(candidate) else return best
  if not is_worth_scanning(hope.error, target.tolerance) { return best }
  (next, reading) = scanned(hope) else return best
  is_better = is_passing(next, target) and (best is not some(known) or next.error < known.error)
  kept = if is_better {
    some(Passed { routine: next.routine, error: next.error, reading })
  } else {
    best
  }

  if next.error == hope.error { kept } else { best_after(next, kept, rounds - 1, target) }
}

// These three only put the steps in a form that a claim can call. To a proof, each is also none if
// its step panics.
fn first_candidate(start: Start) -> Candidate? { Candidate.of(start) }

fn nudged(candidate: Candidate) -> Candidate? {
  var next = copy candidate
  next.nudge()
  next
}

fn scanned(candidate: Candidate) -> (Candidate, Reading)? {
  var next = copy candidate
  reading = try next.scan()
  (next, reading)
}

spec fn are_alike(a: Routine, b: Routine) -> Bool {
  exact_cycles(a) == exact_cycles(b)
    and a.stages.size == b.stages.size
    and a.segment_bits == b.segment_bits
}

pub proof fn cost_is_kept(start: Start, target: Target) {
  claim if outcome(start, target) is some(passed) { is_priced_as(passed.routine, start) }

  if first_candidate(start) is some(first) {
    rounds_keep_cost(first, if_passing(start.routine(), target), max_scans, target)
  }
}

proof fn rounds_keep_cost(candidate: Candidate, best: Passed?, rounds: Int, target: Target) {
  require if best is some(known) { are_alike(known.routine, candidate.routine) }
  claim if best_after(candidate, best, rounds, target) is some(passed) {
    are_alike(passed.routine, candidate.routine)
  }
}

pub proof fn rounding_is_enough(start: Start, target: Target) {
  claim if target.is_met_by(start.routine()) { outcome(start, target) is not none }
}

pub proof fn looser_still_passes(start: Start, tight: Target, loose: Target) {
  require is_as_loose(loose, tight)
  claim if is_hopeful(start, tight.tolerance) { is_hopeful(start, loose.tolerance) }
  claim outcome(start, tight) is none or outcome(start, loose) is not none

  if first_candidate(start) is some(first) { looser_goes_as_far(first, max_scans, tight, loose) }
}

proof fn looser_goes_as_far(candidate: Candidate, rounds: Int, tight: Target, loose: Target) {
  require is_as_loose(loose, tight)
  claim best_after(candidate, none, rounds, tight) is none
    or best_after(candidate, none, rounds, loose) is not none
}
