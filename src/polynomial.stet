// Polynomials with real coefficients, for use on -1..1. Item k is the coefficient of u^k.

pub fn evaluate(coefficients: [F64], u: F64) -> F64 {
  var value = 0.0
  for coefficient in reverse coefficients { value = value * u + coefficient }
  value
}

// Returns the polynomial whose value at u is this one's at u + offset.
pub fn shifted(take coefficients: List<F64>, offset: F64) -> List<F64> {
  for done in 1..coefficients.size {
    for k in reverse done..coefficients.size { coefficients[k - 1] += offset * coefficients[k] }
  }

  coefficients
}

// Returns the Chebyshev polynomial, scaled so that its leading coefficient is 1. It stays closer to
// zero than any other such polynomial: within 2^(1 - degree), where u^degree alone reaches 1.
pub fn monic_chebyshev(degree: Size) -> List<F64> {
  var coefficients = List.filled(degree + 1, 0.0)
  coefficients[degree] = 1.0
  for j in 0..degree / 2 {
    k = degree - 2 * j
    coefficients[k - 2] = -coefficients[k] * F64(k * (k - 1)) / F64(4 * (j + 1) * (degree - j - 1))
  }

  coefficients
}

// Horner's rule works out a tail of the polynomial at each step, as a term plus a coefficient. Item
// k estimates the largest magnitude of those three on -1..1, from evenly spaced samples.
pub simd fn step_peaks(coefficients: [F64]) -> List<F64> {
  var peaks = List.filled(coefficients.size, 0.0)

  // The samples go in rows of 8, from each end inward. At 0, the sum is just the coefficient.
  var values = [[0.0; 8]; 32], us = [[0.0; 8]; 32]
  for row in 0..16 {
    for lane in 0..8 {
      us[row][lane] = F64(i32(row * 8 + lane + 1)) / 128.0
      us[row + 16][lane] = -us[row][lane]
    }
  }

  for k, coefficient in reverse coefficients {
    var largest = [coefficient.abs(); 8]
    for row in 0..32 {
      for lane in 0..8 {
        term = values[row][lane] * us[row][lane]
        values[row][lane] = term + coefficient
        largest[lane] = larger(largest[lane], larger(term.abs(), (term + coefficient).abs()))
      }
    }

    for peak in largest { peaks[k] = larger(peaks[k], peak) }
  }

  peaks
}

// This is one vector instruction, where `max` takes several to look after NaNs.
pub inline fn larger(a: F64, b: F64) -> F64 {
  if a > b { a } else { b }
}
