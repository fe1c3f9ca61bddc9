fn find(tolerance: Degrees) -> Found {
  cheapest(tolerance, sensor.reference_curve()) else panic("nothing is within {tolerance}")
}

test "a loose tolerance needs only a constant" {
  expect find(451).routine.degree() == 0 and find(449).routine.degree() == 1
}

test "an error that equals the tolerance passes" {
  found = find(10)
  expect find(found.worst.error) == found
  expect find(found.worst.error - 0.000001) != found
}

test "nothing is within a tolerance of zero" {
  expect cheapest(0, sensor.reference_curve()) is none
}

test "nudging saves a degree" {
  curve = sensor.reference_curve()
  for start in rounded_routines(remez.fit(11, sensor.celsius), cheaper_than: 81) {
    expect accuracy.audit(start, curve) is some(worst) and worst.error > 0.2
  }

  found = find(0.2)
  expect found.routine.degree() == 11 and cost.cycles(found.routine) == 80
}

// The plain version tries every layout of every degree, and doesn't stop early.
test "no layout that passes is cheaper than the one chosen" {
  tolerance: Degrees = each(450, 85.85, 7.87, 4.2)
  curve = sensor.reference_curve()
  var costs = List<Int>()
  for degree in 0..=6 {
    fit = remez.fit(degree, sensor.celsius)
    for layout in grids.layouts(degree) {
      start = grids.round(fit.coefficients, layout) else continue
      if refine(start, fit, tolerance, curve) is some(passing) { costs.push(cost.cycles(passing)) }
    }
  }

  expect costs.min() == cost.cycles(find(tolerance).routine)
}

test "a higher degree wins if it can use narrower arithmetic" {
  curve = sensor.reference_curve()
  fit = remez.fit(8, sensor.celsius)
  dearest = rounded_routines(fit, cheaper_than: none).last() else panic("there are layouts")
  expect accuracy.audit(dearest, curve) is some(worst) and worst.error <= 0.73
  expect find(0.73).routine.degree() == 9
}

test "accuracy is already getting worse by the highest degree" {
  curve = sensor.reference_curve()
  layout = grids.Layout { input: :wide, narrow_stages: 0, last_rounding: :nearest }
  errors = [max_degree - 5, max_degree].map(degree => {
    routine =
      grids.round(remez.fit(degree, sensor.celsius).coefficients, layout) else panic("refused")
    (accuracy.audit(routine, curve) else panic("the routine overflows")).error
  })

  expect errors[1] > errors[0] * 2
}

// The nudges stall just above this error before they reach it, so a search that gave up at the
// first miss would answer with a costlier routine.
test "a near miss gets another try" {
  found = find(4)
  expect find(found.worst.error) == found
}
