// The readings that are known to be troublesome. Trying these first drops nearly every bad
// candidate after a few readings, instead of a million.
import ./accuracy { ErrorTicks }
import ./routine { Routine, dropped_bits }
import ./sensor { Curve, Reading }

// The order only affects speed. The reading that last sank a candidate is tried first.
pub type Trouble { readings: List<Reading> }

// Starts with a fit's peaks. A narrow x is furthest out at the first and last of the readings that
// share it, so those are added too.
pub fn Trouble.new(peaks: [Reading]) -> Trouble {
  sharing = 1 << dropped_bits(:narrow)
  var trouble = Trouble { readings: [] }
  for peak in peaks {
    first = peak.round_down(sharing)
    trouble.learn([peak, Reading(first), Reading(first + sharing - 1)])
  }

  trouble
}

pub fn Trouble.learn(edit self, readings: [Reading]) {
  for reading in readings { @readings.push_unique(reading) }
}

// Returns the routine's worst error on these readings, or none at the first one that overflows or
// whose error reaches the bound.
pub fn Trouble.worst_below(edit self, bound: Int, routine: Routine, curve: Curve) -> ErrorTicks? {
  var worst: ErrorTicks = 0
  for i in 0..@readings.size {
    if accuracy.error_at(routine, curve, @readings[i]) is some(error) and error < bound {
      worst = max(worst, error)
    } else {
      for later in reverse 1..=i { @readings.swap(later - 1, later) }
      return none
    }
  }

  worst
}
