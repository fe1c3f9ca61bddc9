expect evaluate([1.0, 2.0, 3.0], 2.0) == 17.0
expect shifted([0.0, 0.0, 0.0, 1.0], 2.0) == [8.0, 12.0, 6.0, 1.0]
expect step_peaks([-3.0, 0.0, 2.0]) == [3.0, 2.0, 2.0] and step_peaks([1.0, -2.0]) == [3.0, 2.0]

fn plain_peak(coefficients: [F64]) -> F64 {
  var largest = 0.0
  for i in -128..=128 {
    largest = max(largest, evaluate(coefficients, F64(i) / 128.0).abs())
  }

  largest
}

test "one pass finds the peaks that sampling each step alone does" (counts: [i16; 7]) {
  coefficients = counts.map(count => F64(count) / 7.0)
  for k, peak in step_peaks(coefficients) {
    term = [0.0] + coefficients[k + 1..]
    expect peak == max(max(plain_peak(coefficients[k..]), plain_peak(term)), coefficients[k].abs())
  }
}

test "a Chebyshev polynomial turns cos(a) into cos(degree * a)" {
  degree = each(1..=12)
  scaled = evaluate(monic_chebyshev(degree), F64(0.7).cos()).ldexp(degree - 1)
  expect scaled.is_near((0.7 * F64(degree)).cos(), 1e-9)
}
