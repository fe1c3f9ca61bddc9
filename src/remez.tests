test "the best constant is halfway between the ends" {
  fitted = fit(0, sensor.celsius)
  expect fitted.coefficients[0].is_near(1150.0, 1e-9) and fitted.error.is_near(450.0, 1e-9)
}

// The textbook answer on -1..1. The readings stop just short of 1.
test "the best line through the exponential" {
  fitted = fit(1, reading => position(reading).exp())
  expect fitted.coefficients[0].is_near(1.264_279, 1e-5)
  expect fitted.coefficients[1].is_near(1.175_201, 1e-5)
  expect fitted.error.is_near(0.278_802, 1e-5)
}

// By Chebyshev's theorem, only the best fit has this shape.
test "the error alternates at its peaks, and no reading is worse" {
  degree = each(1, 2, 7, 16, 28)
  fitted = fit(degree, sensor.celsius)
  errors = fitted.peaks.map(peak => residual(fitted, peak, sensor.celsius, reading_count))
  expect errors.size == degree + 2 and fitted.peaks.is_sorted()
  for i in 1..errors.size { expect (errors[i] / errors[i - 1]).is_near(-1.0, 1e-4) }
  for reading in 0..reading_count {
    expect residual(fitted, reading, sensor.celsius, reading_count).abs() <= fitted.error * 1.0001
  }
}

test "on a part of the range, no reading is more than negligibly worse than the fit's error" {
  (count, degree) = (each(1024, 16_384), each(0..6))
  first = each(0, reading_count - count)
  fitted = fit(degree, place => sensor.celsius(first + place), count)
  for place in 0..count {
    error = residual(fitted, place, at => sensor.celsius(first + at), count)
    expect error.abs() <= fitted.error * 1.0001 + negligible_error / 10.0
  }
}

test "each degree fits better than the one before" {
  errors = List.filled_by(31, degree => fit(degree, sensor.celsius).error)
  for degree in 1..errors.size { expect errors[degree] < 0.7 * errors[degree - 1] }
}

test "elimination copes with a zero on the diagonal" {
  expect solve([[0.0, 2.0, 6.0], [4.0, 1.0, 11.0]]) == [2.0, 3.0]
}
