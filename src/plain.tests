// A slow model of the search, which tries one candidate at a time, on one reading at a time. The
// fast code has to make exactly the same choices.
import ./accuracy { Degrees, ErrorTicks, Trim, Worst }
import ./grids
import ./polynomial
import ./refine { Passed }
import ./routine { Routine }
import ./sensor { Reading, reading_count, tick_bits }

// A degree is a million times 2^43 of the units that this works in.
pub fn audit(routine: Routine, trim: Trim = 0) -> Worst? {
  unit = i128(1_000_000) << (if routine.result_width() is :narrow { 39 } else { 23 })
  var largest = i128(0), worst_reading: Reading = 0
  for reading in 0..reading_count {
    right = i128(sensor.ticks_at(reading)) * 1_000_000 + i128(trim.units) * (1 << 43)
    error = (i128(try routine.run(reading)) * unit - right).abs()
    if error > largest { (largest, worst_reading) = (error, reading) }
  }

  Worst { error: Degrees.units(Int((largest + (1 << 43) - 1) >> 43)), reading: worst_reading }
}

// A reading, and its reference in ticks.
pub type Known = (Reading, Int)

pub fn first_known(peaks: [Reading]) -> List<Known> {
  peaks
    .flat_map(peak => [peak, Reading(peak / 16 * 16), Reading(peak / 16 * 16 + 15)])
    .map(reading => (reading, Int(sensor.ticks_at(reading))))
}

pub fn worst_below(bound: Int, routine: Routine, edit known: List<Known>) -> ErrorTicks? {
  var worst: ErrorTicks = 0
  unit = if routine.result_width() is :narrow { 1 << 39 } else { 1 << 23 }
  for i in 0..known.size {
    (reading, reference) = known[i]
    error = (Int(try routine.run(reading)) * unit - reference).abs()
    if error >= bound {
      for later in reverse 1..=i { known.swap(later - 1, later) }
      return none
    }

    worst = max(worst, error)
  }

  worst
}

pub fn refined(take routine: Routine, peaks: [Reading], tolerance: Degrees) -> Passed? {
  var known = first_known(peaks), best: Passed? = none
  var error = try worst_below(Int.max_value(), routine, edit known)

  // The routine may pass as it is. The nudges aren't told what that scan finds.
  var unused = List<Known>()
  if scanned(routine, edit unused) is some(rounded)
      and accuracy.rounded_up(rounded.error) <= tolerance {
    best = rounded
  }

  for _ in 0..16 {
    hoped_for = improve(edit routine, error, edit known)
    if accuracy.rounded_up(hoped_for - hoped_for / 10) > tolerance { break }
    measured = scanned(routine, edit known) else break
    error = measured.error
    if accuracy.rounded_up(error) <= tolerance and error < (best?.error else Int.max_value()) {
      best = measured
    }

    if error == hoped_for { break }
  }

  best
}

// Tries every reading, and learns the worst in each of 64 stretches.
fn scanned(routine: Routine, edit known: List<Known>) -> Passed? {
  var errors = List<ErrorTicks>()
  for reading in 0..reading_count { errors.push(try accuracy.error_at(routine, reading)) }
  stretch_size = reading_count / 64
  for first in 0..reading_count by stretch_size {
    peak = Reading(first + first_largest(errors[first..first + stretch_size]))
    known.push((peak, sensor.ticks_at(peak)))
  }

  reading = Reading(first_largest(errors))
  Passed { routine, error: errors[reading], reading }
}

fn first_largest(errors: [ErrorTicks]) -> Int {
  var at = 0
  for i, error in errors {
    if error > errors[at] { at = i }
  }

  at
}

pub fn improve(edit routine: Routine, error: ErrorTicks, edit known: List<Known>) -> ErrorTicks {
  var least = error, candidate = copy routine
  for size in [1.0 / 16.0, 1.0 / 64.0, 1.0 / 256.0] {
    moves = neighborhood(routine, size * F64(least).ldexp(-tick_bits))
    for _ in 0..4 {
      before = least
      for move in moves {
        if apply(move, routine, edit candidate)
            and worst_below(least, candidate, edit known) is some(lower) {
          least = lower
          swap(edit routine, edit candidate)
        }
      }

      if least == before { break }
    }
  }

  least
}

// How many units to add to each coefficient.
type Move = List<Int>

// Returns false if a coefficient would overflow.
fn apply(move: Move, routine: Routine, edit candidate: Routine) -> Bool {
  for k, stage in routine.stages {
    candidate.stages[k].coefficients[0] = i32.of(stage.coefficients[0] + move[k]) else return false
  }

  true
}

fn neighborhood(routine: Routine, degrees: F64) -> List<Move> {
  fraction_bits = grids.fraction_bits(routine)
  singles = List
    .filled_by(fraction_bits.size, k => k)
    .filter_map(k => single_move(k, degrees, fraction_bits))
  var moves = List<Move>()
  for i, single in singles {
    for sign in [1, -1] {
      moves.push(single.map(count => sign * count))
      for other in singles[..i] {
        for other_sign in [1, -1] {
          moves.push(List.filled_by(single.size, k => sign * single[k] + other_sign * other[k]))
        }
      }
    }
  }

  moves
}

pub fn single_move(k: Size, degrees: F64, fraction_bits: [Int]) -> Move? {
  units = max(degrees.ldexp(max(k - 1, 0) + fraction_bits[k]).round(), 1.0)
  var change = polynomial.monic_chebyshev(k).map(share => share * units.ldexp(-fraction_bits[k]))
  change.grow_to(fraction_bits.size, 0.0)
  (try grids.snap(change, fraction_bits)).map(count => Int(count))
}
