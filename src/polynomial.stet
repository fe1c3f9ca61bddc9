// Polynomials with real coefficients, for use on -1..1. Item k is the coefficient of u^k.

pub fn evaluate(coefficients: [F64], u: F64) -> F64 {
  var value = 0.0
  for coefficient in reverse coefficients { value = value * u + coefficient }
  value
}

// Returns the polynomial whose value at u is this one's at u + offset.
pub fn shifted(take coefficients: List<F64>, offset: F64) -> List<F64> {
  for done in 1..coefficients.size {
    for k in reverse done..coefficients.size { coefficients[k - 1] += offset * coefficients[k] }
  }

  coefficients
}

// Returns the Chebyshev polynomial, scaled so that its leading coefficient is 1. It stays closer to
// zero than any other such polynomial: within 2^(1 - degree), where u^degree alone reaches 1.
pub fn monic_chebyshev(degree: Size) -> List<F64> {
  var coefficients = List.filled(degree + 1, 0.0)
  coefficients[degree] = 1.0
  for j in 0..degree / 2 {
    k = degree - 2 * j
    coefficients[k - 2] = -coefficients[k] * F64(k * (k - 1)) / F64(4 * (j + 1) * (degree - j - 1))
  }

  coefficients
}

// Estimates the largest magnitude on -1..1, from evenly spaced samples.
pub fn peak(coefficients: [F64]) -> F64 {
  var largest = 0.0
  for i in -128..=128 {
    largest = max(largest, evaluate(coefficients, F64(i) / 128.0).abs())
  }

  largest
}
