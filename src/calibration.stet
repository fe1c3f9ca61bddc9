// Folds a calibration offset into a routine's constant term.
import ./accuracy { Degrees, Trim, exact_error, is_within }
import ./cost { exact_cycles, exact_table_bytes, have_same_shape }
import ./routine { Routine, Width, exact_result, fits }
import ./sensor { Reading }

// Returns none if the constant term would overflow 32 bits. A narrow one that overflows its own
// width is left for the audit to refuse, like any other coefficient.
pub fn trimmed(take routine: Routine, trim: Trim) -> Routine? {
  claim never panics
  claim if result is some(after) { is_trimmed(after, old routine, trim) }
  claim (result is not none) == has_room(old routine, trim)

  added = i32(in_units(trim, routine.result_width()))
  routine.stages[0].coefficients = try raised(routine.stages[0].coefficients, added)
  routine
}

fn raised(entries: [i32], added: i32) -> List<i32>? {
  claim never panics
  claim (result is not none) == every entry in entries { fits(entry + added, 32) }
  claim if result is some(sums) {
    sums.size == entries.size and every i, entry in entries { sums[i] == entry + added }
  }

  var sums = List<i32>()
  for entry in entries { sums.push(try entry.checked_add(added)) }
  sums
}

// The nearest whole number of a result's units, with a half going away from zero.
fn in_units(trim: Trim, width: Width) -> Int {
  claim result == exact_units(trim, width)

  scaled = trim.units << width.result_fraction_bits()
  (scaled + scaled.sign() * 500_000) / 1_000_000
}

// The rest of this file says what trimming a routine means.

// The constant term has gained the trim, in every segment. Nothing else has changed, so the
// processor runs the same steps.
pub spec fn is_trimmed(after: Routine, before: Routine, trim: Trim) -> Bool {
  added = exact_units(trim, before.stages[0].width)
  have_same_shape(after, before) and every k, stage in before.stages {
    every i, coefficient in stage.coefficients {
      after.stages[k].coefficients[i] == coefficient + if k == 0 { added } else { 0 }
    }
  }
}

pub spec fn is_within_once_trimmed(tolerance: Degrees, routine: Routine, trim: Trim) -> Bool {
  trimmed(routine, trim) is some(after) and is_within(tolerance, after, trim)
}

spec fn has_room(routine: Routine, trim: Trim) -> Bool {
  added = exact_units(trim, routine.stages[0].width)
  every constant in routine.stages[0].coefficients { fits(constant + added, 32) }
}

// A narrow result counts sixteenths of a degree, and a wide one 2^-20 °C.
spec fn exact_units(trim: Trim, width: Width) -> Int {
  millionths = max(trim.units, -trim.units) * if width is :narrow { 16 } else { 1_048_576 }
  count = millionths / 1_000_000 + if millionths % 1_000_000 >= 500_000 { 1 } else { 0 }
  if trim < 0 { -count } else { count }
}

pub proof fn trim_costs_nothing(after: Routine, before: Routine, trim: Trim) {
  require is_trimmed(after, before, trim)
  claim exact_cycles(after) == exact_cycles(before)
  claim exact_table_bytes(after) == exact_table_bytes(before)

  cost.coefficients_cost_nothing(after, before)
}

pub proof fn trim_moves_every_result(
  after: Routine,
  before: Routine,
  trim: Trim,
  reading: Reading,
) {
  require is_trimmed(after, before, trim)
  claim exact_result(after, reading)
    == exact_result(before, reading) + exact_units(trim, before.stages[0].width)

  // Only the last stage to run has changed.
  prove after.stages[1..] == before.stages[1..]
}

// A routine that passes once it's trimmed can't have been far outside its width before.
pub proof fn untrimmed_error_fits(
  tolerance: Degrees,
  before: Routine,
  trim: Trim,
  reading: Reading,
) {
  require is_within_once_trimmed(tolerance, before, trim)
  claim 0 <= exact_error(before, 0, reading) / 1_000_000 < 1 << 56

  after = trimmed(before, trim) else return
  trim_moves_every_result(after, before, trim, reading)
}
