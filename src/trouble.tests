import ./routine { Stage }

const one_degree = 1 << sensor.tick_bits
const thousand = Routine { input: :wide, stages: [Stage { width: :narrow, coefficient: 16_000 }] }

// `thousand` is out by 1, 2, 3 and 4 degrees on the first four readings.
fn bumpy_curve() -> Curve {
  var ticks = List.filled(sensor.reading_count, sensor.Ticks(1000 * one_degree))
  for reading in 0..4 { ticks[reading] += (reading + 1) * one_degree }
  Curve { ticks }
}

expect Trouble.new([0, 37]).readings == [0, 15, 37, 32, 47]

test "a candidate has to stay strictly below the bound" {
  curve = bumpy_curve()
  var trouble = Trouble { readings: [0, 2, 1] }
  expect trouble.worst_below(3 * one_degree + 1, thousand, curve) == 3 * one_degree
  expect trouble.worst_below(3 * one_degree, thousand, curve) is none
}

test "the reading that sank a candidate is tried first next time" {
  var trouble = Trouble { readings: [0, 1, 2, 3] }
  expect trouble.worst_below(3 * one_degree, thousand, bumpy_curve()) is none
  expect trouble.readings == [2, 0, 1, 3]
}

test "an overflow sinks a candidate, whatever the bound" {
  too_large = Routine { input: :wide, stages: [Stage { width: :narrow, coefficient: 32_768 }] }
  var trouble = Trouble.new([0])
  expect trouble.worst_below(Int.max_value(), too_large, bumpy_curve()) is none
}
