import ./routine { SegmentBits, Stage }
import ./samples { RoutineSeed }
import ./sensor { Reading }

expect in_units(2.5, :narrow) == 40 and in_units(2.5, :wide) == 2_621_440
expect in_units(-100, :narrow) == -1600 and in_units(100, :wide) == 104_857_600

test "a trim goes to the nearest unit, and a half goes away from zero" {
  cases: List<(Trim, Width, Int)> = [
    (0, :narrow, 0),
    (0.031249, :narrow, 0),
    (0.03125, :narrow, 1),
    (0.09375, :narrow, 2),
    (0.15625, :narrow, 3),
    (0.000001, :wide, 1),
    (0.00001, :wide, 10),
    (0.000011, :wide, 12),
  ]
  (trim, width, units) = each(cases)
  expect in_units(trim, width) == units and in_units(-trim, width) == -units
}

test "a trim moves every result by the same amount, at no cost" (
  seed: RoutineSeed,
  segment_bits: SegmentBits,
  trim: Trim,
  reading: Reading,
) {
  before = seed.segmented(segment_bits)
  expect trimmed(before, 0) == before
  after = trimmed(before, trim) else return
  expect cost.price(after) == cost.price(before)
  if after.run(reading) is some(moved) and before.run(reading) is some(value) {
    expect Int(moved) - value == in_units(trim, before.result_width())
  }
}

test "a constant term may reach the limit of 32 bits, and no further" {
  stage = Stage { width: :wide, coefficients: [i32.max_value() - 1] }
  constant = Routine { input: :wide, stages: [stage] }
  stages = [Stage { ..stage, coefficients: [0, i32.max_value() - 1] }]
  halves = Routine { input: :wide, stages, segment_bits: 1 }
  for routine in [constant, halves] {
    expect trimmed(routine, 0.000001)?.run(sensor.reading_count - 1) == i32.max_value()
    expect trimmed(routine, 0.000002) is none
  }
}
