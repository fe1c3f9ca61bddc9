// Polynomials with real coefficients, for use on -1..1. Item k is the coefficient of u^k.

pub fn evaluate(coefficients: [F64], u: F64) -> F64 {
  var value = 0.0
  for coefficient in reverse coefficients { value = value * u + coefficient }
  value
}
