test "the readings span 700 to 1,600 degrees" {
  expect celsius(0).is_near(700.0, 1e-9)
  expect celsius(reading_count - 1).is_near(1600.0, 1e-9)
}

test "the curve undoes Planck's law" (reading: Reading) {
  radiance = 1.0 / ((14_387.77 / (2.3 * (celsius(reading) + 273.15))).exp() - 1.0)
  fraction = (radiance - weakest_signal) / (strongest_signal - weakest_signal)
  expect (fraction * 1_048_575.0).is_near(F64(reading), 1e-6)
}

test "the ticks rise, and hold the curve with no rounding" {
  for reading in 0..reading_count {
    expect F64(ticks_at(reading)).ldexp(-tick_bits) == celsius(reading)
    expect reading == 0 or ticks_at(reading) > ticks_at(reading - 1)
  }
}
