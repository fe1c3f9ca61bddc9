// Looks for the cheapest routine that's within a tolerance.
import parallel
import ./accuracy { Degrees, ErrorTicks, Worst, is_true_worst, is_within }
import ./cost
import ./grids
import ./nudge
import ./remez { Fit }
import ./routine { Routine }
import ./scan
import ./sensor { Curve }
import ./trouble { Trouble }

// The coefficients grow with the degree, so their grids get coarser. Well before this degree, that
// loses more accuracy in 32 bits than the better fit gains.
pub const max_degree = 30

// Nudging doesn't win back half of an error, so a routine that's further out isn't worth the time.
const hopeless_ratio = 2

// A candidate that's out by less than this share of its error is scanned anyway. What the scan
// finds often jolts the next nudges out of a local minimum.
const near_miss_share = 10

// How many times one layout may be tried on every reading.
const max_scans = 16

pub data Found { routine: Routine, worst: Worst }

pub fn cheapest(tolerance: Degrees, curve: Curve) -> Found? {
  claim if result is some(found) {
    is_within(tolerance, found.routine, curve)
      and is_true_worst(found.worst, found.routine, curve)
      and found.worst.error <= tolerance
  }

  var best: Routine? = none
  for degree in 0..=max_degree {
    fit = remez.fit(degree, sensor.celsius)
    if fit.error > F64(tolerance) { continue }

    // A higher degree can still win, if its spare accuracy lets it use narrower arithmetic.
    starts = rounded_routines(fit, cheaper_than: best.map(routine => cost.cycles(routine)))
    if starts.is_empty() { break }

    // Refining is repeatable, so the one layout that passes is simply refined again.
    at = parallel.find_where(starts, start => refine(start, fit, tolerance, curve) is not none)
    if at is some(first) { best = refine(starts[first], fit, tolerance, curve) }
  }

  routine = try best
  worst = accuracy.audit(routine, curve) else panic("the search chose a routine that overflows")
  if worst.error > tolerance { panic("the search chose a routine that's out of tolerance") }
  Found { routine, worst }
}

// Returns the fit in each layout, cheapest first.
fn rounded_routines(fit: Fit, cheaper_than: Int?) -> List<Routine> {
  layouts = grids.layouts(fit.coefficients.size - 1)
  var routines = layouts.filter_map(layout => grids.round(fit.coefficients, layout))
  if cheaper_than is some(limit) { routines.retain(routine => cost.cycles(routine) < limit) }
  routines.sort_by(routine => cost.cycles(routine))
  routines
}

// Nudges the routine to do better on the troublesome readings, scans it to find more of those, and
// repeats. Returns the most accurate candidate that passed a scan.
//
// The tolerance only decides when this gives up, and never which candidate comes next. That's why a
// layout that passes one tolerance also passes every looser one.
fn refine(take routine: Routine, fit: Fit, tolerance: Degrees, curve: Curve) -> Routine? {
  var trouble = Trouble.new(fit.peaks)
  var error = try trouble.worst_below(Int.max_value(), routine, curve)
  if not is_tolerable(error / hopeless_ratio, tolerance) { return none }

  var best: Routine? = none, least = Int.max_value()
  for _ in 0..max_scans {
    hoped_for = nudge.improve(edit routine, error, edit trouble, curve)
    if not is_tolerable(hoped_for - hoped_for / near_miss_share, tolerance) { break }

    // The troublesome readings now include the worst of all, so this error is the true one.
    trouble.learn(scan.worst_readings(routine, curve))
    error = trouble.worst_below(Int.max_value(), routine, curve) else break
    if is_tolerable(error, tolerance) and error < least { (best, least) = (routine, error) }
    if error == hoped_for { break }
  }

  best
}

fn is_tolerable(error: ErrorTicks, tolerance: Degrees) -> Bool {
  accuracy.rounded_up(error) <= tolerance
}
