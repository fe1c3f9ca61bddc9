// Measures a routine against the reference curve, which a trim may move. Whatever the search does
// to be quick, the figure that's reported comes from here.
//
// Every x runs on vectors, with every overflow checked, and each result is compared with the sketch
// of the curve. A reading that could be the worst is then measured exactly. A segmented routine is
// simply measured exactly on every reading.
import masks
import parallel
import ./lanes { Row, Step, are_steps_of, lane_after, lane_count, stays_in_range }
import ./routine { Routine, Width, exact_result, exact_x, stays_in_width }
import ./sensor { Reading, exact_ticks, reading_count, tick_bits }
import ./sketch { Piece, Sketch, piece_size }

const part_count = 32
const part_size = reading_count / part_count

// This many values of x go through each stage together.
const block_rows = 8
const block_size = block_rows * lane_count

pub type Degrees = Decimal(6)

// What's added to the sensor's curve at every reading.
pub type Trim = Degrees where -100 <= it <= 100

// The distance between a result and the sensor's curve, in ticks.
pub type ErrorTicks = Size

// The distance between a result and the trimmed curve, in millionths of a tick. A trim is a whole
// number of those, so measuring an error still rounds nothing.
type FineError = i128 where 0 <= it < 1 << 77
const fine_per_tick = 1_000_000

pub data Worst { error: Degrees, reading: Reading }

// Returns the routine's worst error and the first reading that has it, or none if any reading
// overflows. Any suspect gives the same answer, but it's much quicker if that's one of the worst.
pub fn audit(routine: Routine, suspect: Reading, trim: Trim = 0) -> Worst? {
  claim (result is not none) == every r in 0..reading_count { stays_in_width(routine, r) }
  claim if result is some(worst) { is_true_worst(worst, routine, trim) }

  suspected = Measured { reading: suspect, error: try fine_error_at(routine, suspect, trim) }
  parts = worst_by_part(routine, trim, suspected)
  var worst = suspected
  for part, found in parts {
    invariant is_measured(worst, routine, trim)
      and are_outranked(routine, trim, 0, part * part_size, worst)

    worst = worse(worst, try found)
  }

  Worst { error: in_degrees(worst.error), reading: worst.reading }
}

data Measured { reading: Reading, error: FineError }

// Of two that are as bad, this is the earlier reading.
fn worse(a: Measured, b: Measured) -> Measured {
  if b.error > a.error or (b.error == a.error and b.reading < a.reading) { b } else { a }
}

// Each item is the worst of `known` and a part's readings, or none if one of them overflows.
fn worst_by_part(routine: Routine, trim: Trim, known: Measured) -> List<Measured?> {
  proved require is_measured(known, routine, trim)
  claim result.size == part_count
  claim every part, found in result { is_worst_in_part(found, routine, trim, part) }

  if routine.is_segmented() {
    return parallel.filled_by(part_count, part => worst_one_by_one(routine, trim, part, known))
  }

  steps = lanes.steps_of(routine) else panic("a coefficient that overflows does so on any reading")

  // A narrow x has so few values that it isn't worth waking the other cores.
  match routine.input {
    :narrow => List.filled_by(part_count, part => worst_in_part(routine, trim, steps, part, known))
    :wide =>
      parallel.filled_by(part_count, part => worst_in_part(routine, trim, steps, part, known))
  }
}

fn worst_one_by_one(routine: Routine, trim: Trim, part: Int, known: Measured) -> Measured? {
  require 0 <= part < part_count
  proved require is_measured(known, routine, trim)
  claim is_worst_in_part(result, routine, trim, part)

  var worst = known
  for reading in part * part_size..(part + 1) * part_size {
    worst = worse(worst, Measured { reading, error: try fine_error_at(routine, reading, trim) })
  }

  worst
}

fn worst_in_part(
  routine: Routine,
  trim: Trim,
  steps: [Step],
  part: Int,
  known: Measured,
) -> Measured? {
  require 0 <= part < part_count
  proved require routine.segment_bits == 0,
    are_steps_of(steps, routine.stages),
    is_measured(known, routine, trim)
  claim is_worst_in_part(result, routine, trim, part)

  match routine.input {
    :narrow => worst_in_blocks<16>(routine, trim, steps, part, known)
    :wide => worst_in_blocks<1>(routine, trim, steps, part, known)
  }
}

// `sharing` readings share each value of x.
fn worst_in_blocks<sharing>(
  routine: Routine,
  trim: Trim,
  steps: [Step],
  part: Int,
  known: Measured,
) -> Measured? {
  require 0 <= part < part_count
  proved require are_steps_of(steps, routine.stages),
    is_measured(known, routine, trim),
    is_sharing(routine, sharing)
  claim is_worst_in_part(result, routine, trim, part)

  var worst = known, bound = whole_ticks(known.error)
  for block in 0..part_size / (block_size * sharing) {
    invariant bound * fine_per_tick <= worst.error
    invariant are_outranked(
      routine,
      trim,
      part * part_size,
      part * part_size + block * (block_size * sharing),
      worst,
    )

    first = part * part_size + block * (block_size * sharing)
    doubts = doubtful<sharing>(routine, trim, steps, first, bound)
    if doubts == 0 { continue }
    worst = try settle<sharing>(routine, trim, first, doubts, worst)
    bound = whole_ticks(worst.error)
  }

  worst
}

// Measures the readings of a block's doubtful xs, one at a time.
fn settle<sharing>(
  routine: Routine,
  trim: Trim,
  first: Reading,
  doubts: u64,
  known: Measured,
) -> Measured? {
  require first + block_size * sharing <= reading_count
  proved require is_measured(known, routine, trim),
    are_cleared(routine, trim, first, sharing, doubts, known.error)
  claim if result is some(worst) {
    is_measured(worst, routine, trim)
      and outranks(worst, known.reading, known.error)
      and are_outranked(routine, trim, first, first + block_size * sharing, worst)
  } else {
    any r in 0..reading_count { not stays_in_width(routine, r) }
  }

  var worst = known
  for reading in first..first + block_size * sharing {
    if ((doubts >> ((reading - first) / sharing)) & 1) == 0 { continue }
    worst = worse(worst, Measured { reading, error: try fine_error_at(routine, reading, trim) })
  }

  worst
}

// Runs a block of xs. Returns a bit for each, which is set unless it's sure not to overflow, and
// its readings' errors are all sure to be below the bound.
simd fn doubtful<sharing>(
  routine: Routine,
  trim: Trim,
  steps: [Step],
  first: Reading,
  bound: ErrorTicks,
) -> u64 {
  require first % (block_size * sharing) == 0
  proved require are_steps_of(steps, routine.stages), is_sharing(routine, sharing)
  claim are_cleared(routine, trim, first, sharing, result, bound * fine_per_tick)

  xs = lanes.counting<block_rows>(i32(first / sharing - reading_count / sharing / 2))
  (values, strain) = lanes.run_checked(steps, xs)
  if lanes.any_negative(strain) { return u64.max_value() }

  width = routine.result_width()
  piece = sketch.curve.piece(first / piece_size)
  ceilings = ceilings_of<sharing>(values, width, trim_ticks(trim), piece, first % piece_size)
  doubts = masks.bitmask_x64(i => ceilings[i] >= bound)
  prove every r in first..first + block_size * sharing {
    is_cleared(routine, trim, r, (r - first) / sharing, doubts, bound * fine_per_tick)
  } by {
    i = (r - first) / sharing
    x = xs[i / lane_count][i % lane_count]
    prove x == exact_x(routine.input, r, 0)
    prove has_bit(doubts, i) == (ceilings[i] >= bound)
    ceiling_is_above(routine, trim, steps, sketch.curve, r, sharing)
  }

  doubts
}

inline fn ceilings_of<sharing>(
  values: [Row; block_rows],
  width: Width,
  rise: Int,
  piece: Piece,
  offset: Size,
) -> [Int; block_size] {
  require offset + block_size * sharing <= piece_size
  claim every i in 0..block_size {
    result[i] == ceiling(
      values[i / lane_count][i % lane_count],
      width,
      rise,
      piece,
      i32(offset + i * sharing),
      i32(offset + i * sharing + sharing - 1),
    )
  }

  var ceilings = [0; block_size]
  for row in 0..block_rows {
    for lane in 0..lane_count {
      i = row * lane_count + lane
      start = i32(offset) + i32(i * sharing)
      ceilings[i] = ceiling(values[row][lane], width, rise, piece, start, start + i32(sharing - 1))
    }
  }

  ceilings
}

// No reading from one offset to the other has a larger error than this, if the lane is its result,
// and the trim is from `rise` ticks to one more.
inline fn ceiling(lane: Int, width: Width, rise: Int, piece: Piece, from: i32, to: i32) -> Int {
  ticks = lanes.ticks_of(lane, width) -% rise
  max(ticks -% piece.below(from), piece.above(to) +% 1 -% ticks)
}

// Rounds down. A million is 2^6 * 15,625, and dividing in two steps keeps this within 64 bits.
inline fn trim_ticks(trim: Trim) -> Int {
  claim 0 <= trim.units * (1 << 43) - result * 1_000_000 < 1_000_000

  (whole, rest) = (trim.units.floor_div(15_625), trim.units.floor_mod(15_625))
  whole * (1 << (tick_bits - 6)) + rest * (1 << (tick_bits - 6)) / 15_625
}

fn whole_ticks(error: FineError) -> Int { Int(error / fine_per_tick) }

// The error with no trim. Returns none if the routine overflows on this reading.
pub fn error_at(routine: Routine, reading: Reading) -> ErrorTicks? {
  claim (result is not none) == stays_in_width(routine, reading)
  claim if result is some(error) { error * 1_000_000 == exact_error(routine, 0, reading) }

  (try excess_at(routine, reading)).abs()
}

// Whether the routine takes this reading with no overflow, and comes within the tolerance there.
pub fn is_within_at(tolerance: Degrees, routine: Routine, trim: Trim, reading: Reading) -> Bool {
  claim result
    == (stays_in_width(routine, reading)
      and is_at_most(exact_error(routine, trim, reading), tolerance.units))

  fine_error_at(routine, reading, trim) is some(error) and in_degrees(error) <= tolerance
}

fn fine_error_at(routine: Routine, reading: Reading, trim: Trim) -> FineError? {
  claim (result is not none) == stays_in_width(routine, reading)
  claim if result is some(error) { error == exact_error(routine, trim, reading) }

  excess = i128(try excess_at(routine, reading)) * fine_per_tick
  (excess - i128(trim.units) * (1 << tick_bits)).abs()
}

// How far the result is above the sensor's curve, in ticks.
fn excess_at(routine: Routine, reading: Reading) -> Int? {
  value = try routine.run(reading)
  value * ticks_per_unit(routine.result_width()) - sensor.ticks_at(reading)
}

pub fn ticks_per_unit(width: Width) -> Int { 1 << (tick_bits - width.result_fraction_bits()) }

pub fn rounded_up(error: ErrorTicks) -> Degrees {
  claim is_at_most(error * 1_000_000, result.units)
    and not is_at_most(error * 1_000_000, result.units - 1)

  in_degrees(i128(error) * fine_per_tick)
}

// Rounding up means that an error is never understated. And since a tolerance has the same number
// of places, it doesn't change whether the error is within one.
fn in_degrees(error: FineError) -> Degrees {
  claim is_at_most(error, result.units) and not is_at_most(error, result.units - 1)

  Degrees.units(Int((error + (1 << tick_bits) - 1) / (1 << tick_bits)))
}

// No reading is worse than the stated error, and the stated reading is worse than one millionth of
// a degree less. Before any rounding, it's the worst reading, and the lowest of those that tie.
pub spec fn is_true_worst(worst: Worst, routine: Routine, trim: Trim) -> Bool {
  is_within(worst.error, routine, trim)
    and not is_at_most(exact_error(routine, trim, worst.reading), worst.error.units - 1)
    and is_first_worst(worst.reading, routine, trim)
}

spec fn is_first_worst(reading: Reading, routine: Routine, trim: Trim) -> Bool {
  every r in 0..reading_count {
    if r < reading {
      exact_error(routine, trim, r) < exact_error(routine, trim, reading)
    } else {
      exact_error(routine, trim, r) <= exact_error(routine, trim, reading)
    }
  }
}

// The lowest of the worst readings with no trim, up to the last one.
pub spec fn first_worst(routine: Routine, last: Reading) -> Reading {
  claim result <= last

  if last == 0 { return 0 }
  earlier = first_worst(routine, last - 1)
  if exact_error(routine, 0, last) > exact_error(routine, 0, earlier) { last } else { earlier }
}

pub proof fn first_worst_is_unique(routine: Routine, reading: Reading, last: Reading) {
  require is_first_worst(reading, routine, 0), reading <= last
  claim first_worst(routine, last) == reading

  if reading < last { first_worst_is_unique(routine, reading, last - 1) }
}

pub spec fn is_within(limit: Degrees, routine: Routine, trim: Trim) -> Bool {
  every r in 0..reading_count {
    stays_in_width(routine, r) and is_at_most(exact_error(routine, trim, r), limit.units)
  }
}

// In millionths of a tick. A narrow result counts 2^-4 °C, a wide one 2^-20 °C, and a tick is
// 2^-43 °C. A trim's units are millionths of a degree.
pub spec fn exact_error(routine: Routine, trim: Trim, reading: Reading) -> Int {
  value = exact_result(routine, reading)
  ticks = if routine.stages[0].width is :narrow { value * (1 << 39) } else { value * (1 << 23) }
  right = exact_ticks(reading) * 1_000_000 + trim.units * (1 << 43)
  max(ticks * 1_000_000 - right, right - ticks * 1_000_000)
}

spec fn is_at_most(error: Int, millionths: Int) -> Bool { error <= millionths * (1 << 43) }

spec fn is_measured(measured: Measured, routine: Routine, trim: Trim) -> Bool {
  measured.error == exact_error(routine, trim, measured.reading)
}

spec fn outranks(worst: Measured, reading: Int, error: Int) -> Bool {
  error < worst.error or (error == worst.error and worst.reading <= reading)
}

spec fn are_outranked(routine: Routine, trim: Trim, start: Int, end: Int, worst: Measured) -> Bool {
  every r in 0..reading_count {
    if start <= r < end {
      stays_in_width(routine, r) and outranks(worst, r, exact_error(routine, trim, r))
    }
  }
}

spec fn is_worst_in_part(found: Measured?, routine: Routine, trim: Trim, part: Int) -> Bool {
  worst = found else return any r in 0..reading_count { not stays_in_width(routine, r) }
  is_measured(worst, routine, trim)
    and are_outranked(routine, trim, part * part_size, (part + 1) * part_size, worst)
}

spec fn is_sharing(routine: Routine, sharing: Int) -> Bool {
  routine.segment_bits == 0 and sharing == if routine.input is :narrow { 16 } else { 1 }
}

spec fn are_cleared(
  routine: Routine,
  trim: Trim,
  first: Int,
  sharing: Int,
  doubts: u64,
  bound: Int,
) -> Bool {
  every r in first..first + block_size * sharing {
    is_cleared(routine, trim, r, (r - first) / sharing, doubts, bound)
  }
}

spec fn is_cleared(
  routine: Routine,
  trim: Trim,
  reading: Int,
  bit: Int,
  doubts: u64,
  bound: Int,
) -> Bool {
  has_bit(doubts, bit)
    or (stays_in_width(routine, reading) and exact_error(routine, trim, reading) < bound)
}

proof fn ceiling_is_above(
  routine: Routine,
  trim: Trim,
  steps: [Step],
  curve: Sketch,
  reading: Reading,
  sharing: Int,
) {
  require are_steps_of(steps, routine.stages), is_sharing(routine, sharing)
  require stays_in_range(steps, exact_x(routine.input, reading, 0))
  claim stays_in_width(routine, reading)
  claim exact_error(routine, trim, reading)
    <= 1_000_000 * ceiling(
      lane_after(steps, exact_x(routine.input, reading, 0)),
      routine.result_width(),
      trim_ticks(trim),
      curve.piece(reading / piece_size),
      i32(reading % piece_size / sharing * sharing),
      i32(reading % piece_size / sharing * sharing + sharing - 1),
    )

  lanes.lane_is_exact(steps, routine.stages, routine.input, exact_x(routine.input, reading, 0))
  sketch.brackets(curve, reading, sharing)
}
