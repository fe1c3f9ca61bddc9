import ./plain
import ./routine { Stage }

test "no narrow x does better than the least narrow error, which a constant all but reaches" {
  middle = (sensor.ticks_at(0) + sensor.ticks_at(15)) / 2
  var known: List<plain.Known> = [(0, sensor.ticks_at(0)), (15, sensor.ticks_at(15))]
  stage = Stage { width: :wide, coefficients: [i32((middle >> 23) + each(0, 1))] }
  constant = Routine { input: :narrow, stages: [stage] }
  expect plain.worst_below(Int.max_value(), constant, edit known) is some(error)
    and least_narrow_error <= error <= least_narrow_error + (1 << 23) + 1
}
