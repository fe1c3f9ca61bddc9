import ./plain
import ./remez
import ./samples { rounded }
import ./sensor

fn worst_error(routine: Routine) -> F64 {
  worst = plain.audit(routine) else panic("the routine overflowed")
  F64(worst.error)
}

test "each stage gets the finest grid that fits" {
  layout = Layout { input: :narrow, narrow_stages: 2, last_rounding: :nearest }
  routine = rounded([1300.0, 400.0, -100.0], layout)
  expect fraction_bits(routine) == [20, 6, 8]
  expect routine.stages.map(stage => (stage.width, stage.shift, stage.rounding))
    == [(:wide, 1, :nearest), (:narrow, 17, :down), (:narrow, 0, :down)]
  expect routine.stages[2].coefficients[0] == -25_600
}

test "a layout that would need a left shift is refused" {
  layout = Layout { input: :narrow, narrow_stages: 1, last_rounding: :down }
  expect round([0.0, 1500.0], layout) is none
}

test "lower coefficients make up for the rounding of a higher one" {
  expect snap([0.0, 0.0, 0.75], [3, 3, 0]) == [-1, 0, 1]
  expect snap([3e9], [0]) is none
}

test "wide arithmetic keeps nearly all of the fit's accuracy" {
  fitted = remez.fit(each(0, 1, 6, 14), sensor.celsius)
  layout = Layout { input: :wide, narrow_stages: 0, last_rounding: :down }
  expect worst_error(rounded(fitted.coefficients, layout)).is_near(fitted.error, 1e-5)
}

// The curve rises by 0.003 degrees a reading at its steepest, and x is at most 7.5 readings out.
test "a narrow x stands for the middle of its readings" {
  fitted = remez.fit(20, sensor.celsius)
  layout = Layout { input: :narrow, narrow_stages: 0, last_rounding: :down }
  expect worst_error(rounded(fitted.coefficients, layout)) < fitted.error + 0.024
}

test "no layout overflows, or loses much of a rough fit" {
  fitted = remez.fit(4, sensor.celsius)
  for layout in layouts(4) {
    expect worst_error(rounded(fitted.coefficients, layout)) < fitted.error + 0.1
  }
}
