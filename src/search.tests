fn find(tolerance: Degrees) -> Found {
  cheapest(tolerance, sensor.reference_curve()) else panic("nothing is within {tolerance}")
}

test "a loose tolerance needs only a constant" {
  expect find(451).routine.degree() == 0 and find(449).routine.degree() == 1
}

test "an error that equals the tolerance passes" {
  found = find(10)
  expect find(found.worst.error) == found
  expect find(found.worst.error - 0.000001) != found
}

test "nothing is within a tolerance of zero" {
  expect cheapest(0, sensor.reference_curve()) is none
}
