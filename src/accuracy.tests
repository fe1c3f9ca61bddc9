import ./calibration
import ./grids { Layout }
import ./plain
import ./routine { Stage, dropped_bits }
import ./samples { NearStart, RoutineSeed, rounded_fit }

const one_degree = 1 << tick_bits

fn constant(width: Width, coefficient: i32) -> Routine {
  Routine { input: :wide, stages: [Stage { width, coefficients: [coefficient] }] }
}

test "a constant is worst at the farther end of the range" {
  cold = audit(constant(:narrow, 1000 * 16), 0) else panic("a constant can't overflow")
  expect cold.reading == reading_count - 1 and (cold.error - 600).abs() <= 0.000001
  hot = audit(constant(:wide, 1500 << 20), reading_count - 1) else panic("it can't overflow")
  expect hot.reading == 0 and (hot.error - 800).abs() <= 0.000001
}

test "it finds what the plain audit does, whichever reading is suspected" {
  (degree, input, narrow_stages) = each((2, Width.wide, 0), (9, :narrow, 9), (12, :wide, 3))
  layout = Layout { input, narrow_stages, last_rounding: :nearest }
  routine = rounded_fit(degree, layout)
  expected = plain.audit(routine) else panic("the routine overflows")
  for suspect in [expected.reading, Reading(654_321)] { expect audit(routine, suspect) == expected }
}

test "it finds what the plain audit does, against a trimmed curve" {
  cases: List<(Size, Width, Size, Trim)> = [
    (2, :wide, 0, 99.999999),
    (9, :narrow, 10, -0.03125),
    (12, :wide, 3, -12.345678),
  ]
  (degree, input, narrow_stages, trim) = each(cases)
  layout = Layout { input, narrow_stages, last_rounding: :nearest }
  rounded = rounded_fit(degree, layout)
  routine = calibration.trimmed(rounded, trim) else panic("there's room for a trim")
  expected = plain.audit(routine, trim) else panic("the routine overflows")
  expect audit(routine, 654_321, trim) == expected
}

// The curve's ends are whole degrees, so a trim that was rounded to ticks would show here.
test "a trim is added to the curve with no rounding" {
  halfway = constant(:narrow, 1150 * 16)
  trim = Trim(Degrees.units(each(1, 2, 3, 10_000, 99_999_999)))
  expect audit(halfway, 0, trim) == Worst { error: 450 + trim, reading: reading_count - 1 }
  expect audit(halfway, reading_count - 1, -trim) == Worst { error: 450 + trim, reading: 0 }
  expect is_within_at(450 + trim, halfway, -trim, 0)
  expect not is_within_at(449.999999 + trim, halfway, -trim, 0)
}

fn check_block(routine: Routine, trim: Trim, reading: Reading) {
  error = fine_error_at(routine, reading, trim).map(fine => whole_ticks(fine))
  steps = lanes.steps_of(routine) else {
    expect error is none
    return
  }

  sharing = 1 << dropped_bits(routine.input)
  first = reading.round_down(block_size * sharing)
  doubts = match routine.input {
    :narrow => doubtful<16>(routine, trim, steps, first, error else (1 << 55))
    :wide => doubtful<1>(routine, trim, steps, first, error else (1 << 55))
  }

  expect ((doubts >> ((reading - first) / sharing)) & 1) == 1
}

test "a reading that overflows, or reaches the bound by one tick, is doubted" (
  seed: RoutineSeed,
  near: NearStart,
  reading: Reading,
  drawn: Trim,
) {
  for trim in [Trim(0), drawn] {
    check_block(near.routine(), trim, reading)
    check_block(seed.routine(), trim, reading)
    check_block(seed.routine(), trim, reading_count / 2 + reading % 64 - 32)
  }
}

test "of two readings that are as bad, the earlier is named" {
  (early, late) = (Measured { reading: 3, error: 7 }, Measured { reading: 4, error: 7 })
  expect worse(early, late) == early and worse(late, early) == early
}

test "a tie between the two ends goes to the cold one, whichever is suspected" {
  halfway = Routine { ..constant(:narrow, 1150 * 16), input: each(Width.all) }
  expect error_at(halfway, 0) == error_at(halfway, reading_count - 1)
  expect audit(halfway, each(0, 654_321, reading_count - 1)) == Worst { error: 450, reading: 0 }
}

test "a routine that overflows on only the last reading has no error to report" {
  stages: List<Stage> = [
    Stage { width: :wide, coefficients: [i32.max_value() - 524_286] },
    Stage { width: :narrow, coefficients: [1] },
  ]
  routine = Routine { input: :wide, stages }
  expect routine.run(reading_count - 2) is not none
  expect audit(routine, 0) is none
}

test "an overflow on only one end of one segment is seen" {
  (slope, excess) = (each(i32(1), -1), each(i32(0), 1))
  var stages = List.filled(2, Stage { width: :narrow, coefficients: List.filled(1024, i32(0)) })
  stages[0].coefficients[700] = 32_767 + excess - if slope > 0 { 511 } else { 512 }
  stages[1].coefficients[700] = slope
  routine = Routine { input: :narrow, stages, segment_bits: 10 }
  worst = audit(routine, 0)
  expect (worst is none) == (excess > 0) and worst == plain.audit(routine)
}

test "a table of constants is worst at the end of a segment" {
  stages = [Stage { width: :narrow, coefficients: [16_012, 23_212] }]
  halves = Routine { input: :wide, stages, segment_bits: 1 }
  expect audit(halves, each(0, 654_321)) == Worst { error: 300.788365, reading: 524_287 }
}

expect rounded_up(0) == 0 and rounded_up(one_degree) == 1 and rounded_up(one_degree + 1) == 1.000001
