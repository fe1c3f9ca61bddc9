// Nudges a routine to do better on the troublesome readings, scans it to find more of those, and
// repeats. It goes a round at a time, so that the search can drop it once a cheaper one has passed.
//
// The tolerance only decides when this gives up, and never which candidate comes next. That's why a
// layout that passes one tolerance also passes every looser one.
import ./accuracy { Degrees, ErrorTicks }
import ./nudge
import ./routine { Routine }
import ./scan
import ./sensor { Reading }
import ./starts { Start }
import ./trouble { Trouble }

// Nudging doesn't win back half of an error, so a routine that's further out isn't worth the time.
const hopeless_ratio = 2

// A candidate that's out by less than this share of its error is scanned anyway. What the scan
// finds often jolts the next nudges out of a local minimum.
const near_miss_share = 10

// How many times one layout may be tried on every reading.
const max_scans = 16

// The first 16 readings share a narrow x, so its result is at least this far from one of them.
const least_narrow_error = (sensor.ticks_at(15) - sensor.ticks_at(0)) / 2

pub data Passed { routine: Routine, error: ErrorTicks, reading: Reading }

pub type Refinement {
  routine: Routine,
  trouble: Trouble,
  error: ErrorTicks,  // on the troublesome readings
  scans: Int = 0,
  pub readonly is_finished: Bool = false,
  pub readonly best: Passed? = none,  // the most accurate candidate that has passed a scan
}

pub fn is_hopeful(start: Start, tolerance: Degrees) -> Bool {
  start.fit().error <= F64(tolerance)
    and is_tolerable(start.error / hopeless_ratio, tolerance)
    and (start.layout.input is :wide or is_tolerable(least_narrow_error, tolerance))
}

pub fn Refinement.new(start: Start) -> Refinement {
  trouble = Trouble.new(start.layout.input, start.fit().peaks)
  Refinement { routine: start.routine(), trouble, error: start.error }
}

pub fn Refinement.advance(edit self, tolerance: Degrees) { @is_finished = not @round(tolerance) }

// Returns whether another round is worth running.
fn Refinement.round(edit self, tolerance: Degrees) -> Bool {
  hoped_for = nudge.improve(edit @routine, @error, edit @trouble)
  if not is_tolerable(hoped_for - hoped_for / near_miss_share, tolerance) { return false }

  // The troublesome readings now include the worst of all, so this error is the true one.
  peaks = scan.peaks(@routine) else return false
  for peak in peaks { @trouble.learn(peak.reading, peak.reference) }
  @scans += 1
  worst = peaks.max_by(peak => peak.error) else panic("a scan finds a peak in each stretch")
  @error = worst.error
  if is_tolerable(@error, tolerance) and @error < (@best?.error else Int.max_value()) {
    @best = Passed { routine: @routine, error: @error, reading: worst.reading }
  }

  @error != hoped_for and @scans < max_scans
}

fn is_tolerable(error: ErrorTicks, tolerance: Degrees) -> Bool {
  accuracy.rounded_up(error) <= tolerance
}
