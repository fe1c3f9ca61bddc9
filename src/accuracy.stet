// Measures a routine against the reference curve. Whatever the search does to be quick, the figure
// that's reported comes from here.
import ./routine { Routine, Width, exact_result, stays_in_width }
import ./sensor { Curve, Reading, Ticks, reading_count, tick_bits }

pub type Degrees = Decimal(6)

// The distance between a result and the reference curve, in ticks.
pub type ErrorTicks = Size

pub data Worst { error: Degrees, reading: Reading }

// Returns the routine's worst error and a reading that has it, or none if any reading overflows.
pub fn audit(routine: Routine, curve: Curve) -> Worst? {
  claim (result is not none) == every r in 0..reading_count { stays_in_width(routine, r) }
  claim if result is some(worst) { is_true_worst(worst, routine, curve) }

  var largest: ErrorTicks = 0, worst_reading: Reading = 0
  for reading in 0..reading_count {
    invariant every r in 0..reading {
      stays_in_width(routine, r) and exact_error(routine, curve, r) <= largest
    }

    error = try error_at(routine, curve, reading)
    if reading == 0 or error > largest { (largest, worst_reading) = (error, reading) }
  }

  Worst { error: rounded_up(largest), reading: worst_reading }
}

// Returns none if the routine overflows on this reading.
pub fn error_at(routine: Routine, curve: Curve, reading: Reading) -> ErrorTicks? {
  claim (result is not none) == stays_in_width(routine, reading)
  claim if result is some(error) { error == exact_error(routine, curve, reading) }

  value = try routine.run(reading)
  (value * ticks_per_unit(routine.result_width()) - curve.ticks[reading]).abs()
}

pub fn ticks_per_unit(width: Width) -> Int { 1 << (tick_bits - width.result_fraction_bits()) }

// Rounding up means that an error is never understated. And since a tolerance has the same number
// of places, it doesn't change whether the error is within one.
pub fn rounded_up(error: ErrorTicks) -> Degrees {
  claim is_at_most(error, result.units) and not is_at_most(error, result.units - 1)

  Degrees.units(Int((i128(error) * 1_000_000 + (1 << tick_bits) - 1) / (1 << tick_bits)))
}

// No reading is worse than the stated error, and the stated reading is worse than one millionth of
// a degree less.
pub spec fn is_true_worst(worst: Worst, routine: Routine, curve: Curve) -> Bool {
  is_within(worst.error, routine, curve)
    and not is_at_most(exact_error(routine, curve, worst.reading), worst.error.units - 1)
}

pub spec fn is_within(limit: Degrees, routine: Routine, curve: Curve) -> Bool {
  every r in 0..reading_count {
    stays_in_width(routine, r) and is_at_most(exact_error(routine, curve, r), limit.units)
  }
}

// A narrow result counts 2^-4 °C, a wide one 2^-20 °C, and a tick is 2^-43 °C.
spec fn exact_error(routine: Routine, curve: Curve, reading: Int) -> Int {
  value = exact_result(routine, reading)
  ticks = if routine.stages[0].width is :narrow { value * (1 << 39) } else { value * (1 << 23) }
  max(ticks - curve.ticks[reading], curve.ticks[reading] - ticks)
}

spec fn is_at_most(ticks: Int, millionths: Int) -> Bool {
  ticks * 1_000_000 <= millionths * (1 << 43)
}
