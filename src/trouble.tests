import ./routine { Routine, Stage }

const one_degree = 1 << sensor.tick_bits

fn constant(coefficient: i32) -> List<Step> {
  routine = Routine {
    input: :wide,
    stages: [Stage { width: :narrow, coefficients: [coefficient] }],
  }

  lanes.steps_of(routine) else panic("the coefficient overflows")
}

// A constant 1,000 degrees is out by one more degree on each reading than on the one before.
fn bumpy(readings: [Reading]) -> Trouble {
  var trouble = Trouble { input: :wide }
  for reading in readings { trouble.learn(reading, (1001 + reading) * one_degree) }
  trouble
}

fn Trouble.readings(self) -> List<Int> { @xs[..@known.size].map(x => x + sensor.reading_count / 2) }

expect Trouble.new(:wide, [0, 37]).readings() == [0, 15, 37, 32, 47]

test "a candidate has to stay strictly below the bound" {
  var trouble = bumpy([0, 2, 1])
  expect trouble.worst_below(3 * one_degree + 1, constant(16_000), :narrow) == 3 * one_degree
  expect trouble.worst_below(3 * one_degree, constant(16_000), :narrow) is none
}

test "the reading that sank a candidate is tried first next time" {
  count = each(4, batch_size, batch_size + 1)
  readings = List.filled_by(count, i => Reading(i))
  var trouble = bumpy(readings)
  expect trouble.worst_below(count * one_degree, constant(16_000), :narrow) is none
  expect trouble.readings() == [count - 1] + List.filled_by(count - 1, i => i)
}

test "an overflow sinks a candidate, whatever the bound" {
  stages: List<Stage> = [
    Stage { width: :narrow, coefficients: [16_000] },
    Stage { width: :narrow, coefficients: [1] },
  ]
  steps = lanes.steps_of(Routine { input: :wide, stages }) else panic("the coefficients fit")
  var trouble = Trouble.new(:wide, [0])
  expect trouble.worst_below(Int.max_value(), steps, :narrow) is none
  expect Step.of(Stage { width: :narrow, coefficients: [32_768] }) is none
}
