fn find(tolerance: Degrees) -> Found {
  cheapest(tolerance, sensor.reference_curve()) else panic("nothing is within {tolerance}")
}

test "a loose tolerance needs only a constant" {
  expect find(451).routine.degree() == 0 and find(449).routine.degree() == 1
}

test "an error that equals the tolerance passes" {
  found = find(10)
  expect find(found.worst.error) == found
  expect find(found.worst.error - 0.000001) != found
}

test "nothing is within a tolerance of zero" {
  expect cheapest(0, sensor.reference_curve()) is none
}

test "nudging saves a degree" {
  curve = sensor.reference_curve()
  for start in rounded_routines(remez.fit(11, sensor.celsius), cheaper_than: 81) {
    expect accuracy.audit(start, curve) is some(worst) and worst.error > 0.2
  }

  found = find(0.2)
  expect found.routine.degree() == 11 and cost.cycles(found.routine) == 80
}
