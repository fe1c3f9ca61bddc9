import ./routine { Width, x_at }
import ./samples { RoutineSeed }
import ./sensor { Reading, reading_count }

test "vectors work out what the routine does, and see the same overflows" (
  seed: RoutineSeed,
  readings: [Reading; lane_count],
) {
  routine = seed.routine()
  var rows = [readings; 2], xs = [[0; lane_count]; 2]
  for edit reading in rows[1] { reading = reading_count / 2 + reading % 64 - 32 }
  for row in 0..2 {
    for lane, reading in rows[row] { xs[row][lane] = x_at(routine.input, reading) }
  }

  steps = steps_of(routine) else {
    expect routine.run(readings[0]) is none
    return
  }

  (values, strain) = run_checked(steps, xs)
  expect run(steps, xs) == values
  for lane in 0..lane_count {
    expected = rows.map(row => routine.run(row[lane]))
    expect (strain[lane] < 0) == expected.any(value => value is none)
    for row, result in expected {
      if result is some(value) { expect value_of(values[row][lane]) == value }
    }
  }
}

test "a block may end on a width's limit, but not one past it" {
  width = each(Width.all)
  (slope, edge) = each((1, width.limit() - 1), (-1, -width.limit()))
  excess = each(0, 1)
  stages: List<Stage> = [
    Stage { width, coefficients: [i32(edge + slope * (excess - 63))] },
    Stage { width: :narrow, coefficients: [i32(slope)] },
  ]
  steps = steps_of(Routine { input: :wide, stages }) else panic("the coefficients fit")
  expect any_negative(run_checked(steps, counting<8>(0)).1) == (excess > 0)
}
