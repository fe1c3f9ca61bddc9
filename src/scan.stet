// Runs a routine on every reading, to learn which ones trouble it.
import parallel
import ./accuracy
import ./routine { Routine }
import ./sensor { Curve, Reading, reading_count }

// One scan teaches the search about every peak of the error, and not just the highest.
const stretch_count = 64
const stretch_size = reading_count / stretch_count

// Returns the first of the worst readings in each stretch. An overflow is worse than any error.
pub fn worst_readings(routine: Routine, curve: Curve) -> List<Reading> {
  parallel.filled_by(stretch_count, stretch => worst_in(routine, curve, stretch * stretch_size))
}

fn worst_in(routine: Routine, curve: Curve, start: Reading) -> Reading {
  var worst = start, largest = 0
  for reading in start..start + stretch_size {
    error = accuracy.error_at(routine, curve, reading) else return reading
    if error > largest { (worst, largest) = (reading, error) }
  }

  worst
}
