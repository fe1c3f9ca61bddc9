// Fits the polynomial with the least worst error, by Remez exchange.
import math { pi }
import ./polynomial
import ./sensor { Reading, reading_count }

// The exchange converges quadratically, so it needs about five of these rounds. The limit is for
// when floating-point noise keeps it from settling.
const max_rounds = 20
const settled_ratio = 1.000_01

// This is a hundredth of the finest result's unit. Not far below it, the floats' own noise would
// hide the error's peaks.
pub const negligible_error = 1e-8

pub data Fit {
  coefficients: List<F64>,  // in terms of `position`
  error: F64,               // No polynomial of this degree has a smaller worst error.
  peaks: List<Reading>,     // The error is largest at these readings, with alternating signs.
}

// Maps the first `count` readings onto -1..1.
pub fn position(reading: Reading, count: Int = reading_count) -> F64 {
  F64(reading) / F64(count / 2) - 1.0
}

// Fits the target on the first `count` readings.
//
// The target's error has to have just one peak between each zero and the next. That's so if none of
// its derivatives changes sign, as with the sensor's curve.
pub fn fit(degree: Size, target: fn(Reading) -> F64, count: Int = reading_count) -> Fit {
  var fitted = level(chebyshev_peaks(degree, count), target, count)
  for _ in 0..max_rounds {
    if fitted.error < negligible_error { break }
    peaks = find_peaks(fitted, reading => residual(fitted, reading, target, count), count)
    settled = fitted.error * settled_ratio
    if peaks.all(peak => residual(fitted, peak, target, count).abs() <= settled) { break }
    fitted = level(peaks, target, count)
  }

  fitted
}

fn residual(fitted: Fit, reading: Reading, target: fn(Reading) -> F64, count: Int) -> F64 {
  target(reading) - polynomial.evaluate(fitted.coefficients, position(reading, count))
}

fn chebyshev_peaks(degree: Size, count: Int) -> List<Reading> {
  List.filled_by(degree + 2, i => {
    fraction = (1.0 - (pi * F64(i) / F64(degree + 1)).cos()) / 2.0
    reading = (fraction * F64(count - 1)).round().to_int(0, count - 1)
    Reading(reading else panic("the fraction is from 0 to 1"))
  })
}

// Returns the polynomial whose errors at these readings have the same size and alternating signs.
fn level(take peaks: List<Reading>, target: fn(Reading) -> F64, count: Int) -> Fit {
  equations = List.filled_by(peaks.size, i => {
    var row = List.filled_by(peaks.size - 1, power => position(peaks[i], count).powi(power))
    row.push(if i % 2 == 0 { 1.0 } else { -1.0 })
    row.push(target(peaks[i]))
    row
  })

  var coefficients = solve(equations)
  error = coefficients.pop() else panic("the error is the last unknown")
  Fit { coefficients, error: error.abs(), peaks }
}

// Gaussian elimination with partial pivoting. Each row ends with its right-hand side.
fn solve(take rows: List<List<F64>>) -> List<F64> {
  size = rows.size
  for column in 0..size {
    offset = rows[column..].find_max_by(row => row[column].abs()) else panic("a row is left")
    rows.swap(column, column + offset)
    for below in column + 1..size {
      factor = rows[below][column] / rows[column][column]
      for k in column..=size { rows[below][k] -= factor * rows[column][k] }
    }
  }

  var unknowns = List.filled(size, 0.0)
  for i in reverse 0..size {
    var rest = rows[i][size]
    for k in i + 1..size { rest -= rows[i][k] * unknowns[k] }
    unknowns[i] = rest / rows[i][i]
  }

  unknowns
}

// The error changes sign between each old peak and the next, and there's a new peak between each of
// those zeros and the next. Bisection finds them all without visiting every reading.
fn find_peaks(fitted: Fit, error: fn(Reading) -> F64, count: Int) -> List<Reading> {
  var peaks = List<Reading>(), start: Reading = 0
  for i in 1..fitted.peaks.size {
    left = fitted.peaks[i - 1]
    is_positive = error(left) > 0.0
    zero =
      left + (fitted.peaks[i] - left).partition_point(n => (error(left + n) > 0.0) == is_positive)
    peaks.push(highest(start, zero - 1, reading => error(reading).abs()))
    start = zero
  }

  peaks.push(highest(start, count - 1, reading => error(reading).abs()))
  peaks
}

// A ternary search, from first to last inclusive.
fn highest(first: Reading, last: Reading, height: fn(Reading) -> F64) -> Reading {
  var low = first, high = last
  while low < high {
    third = (high - low) / 3
    if height(low + third) < height(high - third) { low += third + 1 } else { high -= third + 1 }
  }

  low
}
