// Measures a routine against the reference curve. Whatever the search does to be quick, the figure
// that's reported comes from here.
//
// Every x runs on vectors, with every overflow checked, and each result is compared with the sketch
// of the curve. A reading that could be the worst is then measured exactly.
import masks
import parallel
import ./lanes { Step, lane_count }
import ./routine { Routine, Width, dropped_bits, exact_result, stays_in_width }
import ./sensor { Reading, exact_ticks, reading_count, tick_bits }
import ./sketch { piece_size }

const part_count = 32
const part_size = reading_count / part_count

// This many values of x go through each stage together.
const block_rows = 8
const block_size = block_rows * lane_count

pub type Degrees = Decimal(6)

// The distance between a result and the reference curve, in ticks.
pub type ErrorTicks = Size

pub data Worst { error: Degrees, reading: Reading }

// Returns the routine's worst error and the first reading that has it, or none if any reading
// overflows. Any suspect gives the same answer, but it's much quicker if that's one of the worst.
pub fn audit(routine: Routine, suspect: Reading) -> Worst? {
  tested claim (result is not none) == every r in 0..reading_count { stays_in_width(routine, r) }
  tested claim if result is some(worst) { is_true_worst(worst, routine) }

  suspected = Measured { reading: suspect, error: try error_at(routine, suspect) }

  // A narrow x has so few values that it isn't worth waking the other cores.
  parts = match routine.input {
    :narrow => List.filled_by(part_count, part => worst_in_part(routine, part, suspected))
    :wide => parallel.filled_by(part_count, part => worst_in_part(routine, part, suspected))
  }

  var worst = suspected
  for part in parts { worst = worse(worst, try part) }
  Worst { error: rounded_up(worst.error), reading: worst.reading }
}

data Measured { reading: Reading, error: ErrorTicks }

// Of two that are as bad, this is the earlier reading.
fn worse(a: Measured, b: Measured) -> Measured {
  if b.error > a.error or (b.error == a.error and b.reading < a.reading) { b } else { a }
}

// Returns the worst of `known` and a part's readings, or none if one of them overflows.
fn worst_in_part(routine: Routine, part: Int, known: Measured) -> Measured? {
  require 0 <= part < part_count

  steps = try lanes.steps_of(routine)
  sharing = 1 << dropped_bits(routine.input)
  var worst = known
  for first in part * part_size..(part + 1) * part_size by block_size * sharing {
    var doubts = match routine.input {
      :narrow => doubtful<16>(steps, routine.result_width(), first, worst.error)
      :wide => doubtful<1>(steps, routine.result_width(), first, worst.error)
    }

    while doubts != 0 {
      start = first + masks.first_set_bit(doubts) * sharing
      for reading in start..start + sharing {
        worst = worse(worst, Measured { reading, error: try error_at(routine, reading) })
      }

      doubts = masks.clear_first_set_bit(doubts)
    }
  }

  worst
}

// Runs a block of xs, each shared by `sharing` readings. Returns a bit for each, which is set
// unless it's sure not to overflow, and its readings' errors are all sure to be below the bound.
simd fn doubtful<sharing>(steps: [Step], width: Width, first: Reading, bound: ErrorTicks) -> u64 {
  xs = lanes.counting<block_rows>((first - reading_count / 2) / sharing)
  (values, strain) = lanes.run_checked(steps, xs)
  if lanes.any_negative(strain) { return u64.max_value() }

  piece = sketch.curve.piece(first / piece_size)
  offset = i32(first % piece_size)
  var ceilings = [0; block_size]
  for row in 0..block_rows {
    for lane in 0..lane_count {
      i = row * lane_count + lane
      (ticks, start) = (lanes.ticks_of(values[row][lane], width), offset + i32(i * sharing))
      ceilings[i] = max(ticks -% piece.below(start), piece.above(start + i32(sharing - 1)) -% ticks)
    }
  }

  masks.bitmask_x64(i => ceilings[i] >= bound)
}

// Returns none if the routine overflows on this reading.
pub fn error_at(routine: Routine, reading: Reading) -> ErrorTicks? {
  claim (result is not none) == stays_in_width(routine, reading)
  claim if result is some(error) { error == exact_error(routine, reading) }

  value = try routine.run(reading)
  (value * ticks_per_unit(routine.result_width()) - sensor.ticks_at(reading)).abs()
}

pub fn ticks_per_unit(width: Width) -> Int { 1 << (tick_bits - width.result_fraction_bits()) }

// Rounding up means that an error is never understated. And since a tolerance has the same number
// of places, it doesn't change whether the error is within one.
pub fn rounded_up(error: ErrorTicks) -> Degrees {
  claim is_at_most(error, result.units) and not is_at_most(error, result.units - 1)

  Degrees.units(Int((i128(error) * 1_000_000 + (1 << tick_bits) - 1) / (1 << tick_bits)))
}

// No reading is worse than the stated error, and the stated reading is worse than one millionth of
// a degree less.
pub spec fn is_true_worst(worst: Worst, routine: Routine) -> Bool {
  is_within(worst.error, routine)
    and not is_at_most(exact_error(routine, worst.reading), worst.error.units - 1)
}

pub spec fn is_within(limit: Degrees, routine: Routine) -> Bool {
  every r in 0..reading_count {
    stays_in_width(routine, r) and is_at_most(exact_error(routine, r), limit.units)
  }
}

// A narrow result counts 2^-4 °C, a wide one 2^-20 °C, and a tick is 2^-43 °C.
spec fn exact_error(routine: Routine, reading: Int) -> Int {
  value = exact_result(routine, reading)
  ticks = if routine.stages[0].width is :narrow { value * (1 << 39) } else { value * (1 << 23) }
  max(ticks - exact_ticks(reading), exact_ticks(reading) - ticks)
}

spec fn is_at_most(ticks: Int, millionths: Int) -> Bool {
  ticks * 1_000_000 <= millionths * (1 << 43)
}
