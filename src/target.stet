// What a routine has to meet, and the one check that it does.
import ./accuracy { Degrees, Trim, Worst, is_true_worst, is_within }
import ./calibration { is_trimmed, is_within_once_trimmed, trimmed }
import ./routine { Routine }
import ./sensor { Reading }

// The most that a result may differ from the reference curve, once the trim is added to that.
pub data Target { tolerance: Degrees, trim: Trim = 0 }

// The routine has the trim folded in.
pub data Found { routine: Routine, worst: Worst }

// Folds the trim into a candidate, and returns that if it's within the tolerance on every reading.
//
// The suspects only affect speed. They're tried first, since one reading is enough to rule a
// candidate out, and a reading that fails the audit joins them for next time.
pub fn Target.judge(self, take candidate: Routine, edit suspects: List<Reading>) -> Found? {
  claim (result is not none) == @is_met_by(old candidate)
  claim if result is some(found) {
    is_trimmed(found.routine, old candidate, @trim) and @accepts(found)
  }

  routine = try trimmed(candidate, @trim)
  for reading in suspects {
    if not accuracy.is_within_at(@tolerance, routine, @trim, reading) { return none }
  }

  worst = try accuracy.audit(routine, suspects.first() else 0, @trim)
  if worst.error <= @tolerance { return Found { routine, worst } }
  suspects.insert(0, worst.reading)
  none
}

// The rest of this file says what meeting a target means.

// The candidate doesn't have the trim yet.
pub spec fn Target.is_met_by(self, candidate: Routine) -> Bool {
  is_within_once_trimmed(@tolerance, candidate, @trim)
}

// The routine is within the tolerance on every reading, and comes with its true worst error.
pub spec fn Target.accepts(self, found: Found) -> Bool {
  is_within(@tolerance, found.routine, @trim)
    and is_true_worst(found.worst, found.routine, @trim)
    and found.worst.error <= @tolerance
}

// What's found is the chosen routine with the trim folded in, or nothing if none was chosen.
pub spec fn is_made_from(found: Found?, chosen: Routine?, trim: Trim) -> Bool {
  before = chosen else return found is none
  found is some(after) and is_trimmed(after.routine, before, trim)
}

pub spec fn is_as_loose(loose: Target, tight: Target) -> Bool {
  loose.tolerance >= tight.tolerance and loose.trim == tight.trim
}
