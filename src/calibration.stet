// Folds a calibration offset into a routine's constant term.
import ./accuracy { Degrees, Trim, is_within }
import ./cost { have_same_shape }
import ./routine { Routine, Width, fits }

// Returns none if the constant term would overflow 32 bits. A narrow one that overflows its own
// width is left for the audit to refuse, like any other coefficient.
pub fn trimmed(take routine: Routine, trim: Trim) -> Routine? {
  claim never panics
  claim if result is some(after) { is_trimmed(after, old routine, trim) }
  claim (result is not none) == has_room(old routine, trim)

  added = in_units(trim, routine.result_width())
  if routine.is_segmented() {
    for edit entry in routine.tables[0] { entry = try i32.of(entry + added) }
  } else {
    routine.stages[0].coefficient = try i32.of(routine.stages[0].coefficient + added)
  }

  routine
}

// The nearest whole number of a result's units, with a half going away from zero.
fn in_units(trim: Trim, width: Width) -> Int {
  claim result == exact_units(trim, width)

  scaled = trim.units << width.result_fraction_bits()
  (scaled + scaled.sign() * 500_000) / 1_000_000
}

// The rest of this file says what trimming a routine means.

// The constant term has gained the trim, or every entry of its table has. Nothing else has changed,
// so the processor runs the same steps.
pub spec fn is_trimmed(after: Routine, before: Routine, trim: Trim) -> Bool {
  added = exact_units(trim, before.stages[0].width)
  have_same_shape(after, before)
    and every k, stage in before.stages {
      after.stages[k].coefficient
        == stage.coefficient + if k == 0 and before.segment_bits == 0 { added } else { 0 }
    }
    and every k, entries in before.tables {
      every i, entry in entries {
        after.tables[k][i] == entry + if k == 0 { added } else { 0 }
      }
    }
}

pub spec fn is_within_once_trimmed(tolerance: Degrees, routine: Routine, trim: Trim) -> Bool {
  trimmed(routine, trim) is some(after) and is_within(tolerance, after, trim)
}

spec fn has_room(routine: Routine, trim: Trim) -> Bool {
  added = exact_units(trim, routine.stages[0].width)
  constants = routine.tables.first() else return fits(routine.stages[0].coefficient + added, 32)
  every constant in constants { fits(constant + added, 32) }
}

// A narrow result counts sixteenths of a degree, and a wide one 2^-20 °C.
spec fn exact_units(trim: Trim, width: Width) -> Int {
  millionths = max(trim.units, -trim.units) * if width is :narrow { 16 } else { 1_048_576 }
  count = millionths / 1_000_000 + if millionths % 1_000_000 >= 500_000 { 1 } else { 0 }
  if trim < 0 { -count } else { count }
}
