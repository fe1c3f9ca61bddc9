// What a routine has to meet: a tolerance, around a reference curve that a trim may move.
import ./accuracy { Degrees, Trim }
import ./calibration { is_within_once_trimmed }
import ./routine { Routine }

pub data Target { tolerance: Degrees, trim: Trim = 0 }

// The rest of this file says what meeting a target means.

// The candidate is within the tolerance on every reading, once the trim is folded into it.
pub spec fn Target.is_met_by(self, candidate: Routine) -> Bool {
  is_within_once_trimmed(@tolerance, candidate, @trim)
}

pub spec fn is_as_loose(loose: Target, tight: Target) -> Bool {
  loose.tolerance >= tight.tolerance and loose.trim == tight.trim
}
