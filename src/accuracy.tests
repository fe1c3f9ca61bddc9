import ./routine { Stage }

const one_degree = 1 << tick_bits

fn constant(width: Width, coefficient: i32) -> Routine {
  Routine { input: :wide, stages: [Stage { width, coefficient }] }
}

fn flat_curve(degrees: Int) -> Curve {
  Curve { ticks: List.filled(reading_count, Ticks(degrees * one_degree)) }
}

test "a constant is worst at the farther end of the range" {
  curve = sensor.reference_curve()
  cold = audit(constant(:narrow, 1000 * 16), curve) else panic("a constant can't overflow")
  expect cold.reading == reading_count - 1 and (cold.error - 600).abs() <= 0.000001
  hot = audit(constant(:wide, 1500 << 20), curve) else panic("a constant can't overflow")
  expect hot.reading == 0 and (hot.error - 800).abs() <= 0.000001
}

test "one reading that's off by one tick is found" {
  reading: Reading = each(0, 654_321, reading_count - 1)
  var curve = flat_curve(1000)
  curve.ticks[reading] += each(-1, 1)
  expect audit(constant(:narrow, 1000 * 16), curve) == Worst { error: 0.000001, reading }
}

test "a routine that overflows on only the last reading has no error to report" {
  stages: List<Stage> = [
    Stage { width: :wide, coefficient: i32.max_value() - 524_286 },
    Stage { width: :narrow, coefficient: 1 },
  ]
  routine = Routine { input: :wide, stages }
  expect routine.run(reading_count - 2) is not none
  expect audit(routine, flat_curve(1000)) is none
}

expect rounded_up(0) == 0 and rounded_up(one_degree) == 1 and rounded_up(one_degree + 1) == 1.000001
