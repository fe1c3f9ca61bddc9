// Looks for the cheapest routine that's within a tolerance.
import ./accuracy { Degrees, Worst, is_true_worst, is_within }
import ./cost
import ./grids
import ./remez { Fit }
import ./routine { Routine }
import ./sensor { Curve }
import ./trouble { Trouble }

// The coefficients grow with the degree, so their grids get coarser. Well before this degree, that
// loses more accuracy in 32 bits than the better fit gains.
pub const max_degree = 30

pub data Found { routine: Routine, worst: Worst }

pub fn cheapest(tolerance: Degrees, curve: Curve) -> Found? {
  claim if result is some(found) {
    is_within(tolerance, found.routine, curve)
      and is_true_worst(found.worst, found.routine, curve)
      and found.worst.error <= tolerance
  }

  var best: Routine? = none
  for degree in 0..=max_degree {
    fit = remez.fit(degree, sensor.celsius)
    if fit.error > F64(tolerance) { continue }

    // A higher degree can still win, if its spare accuracy lets it use narrower arithmetic.
    starts = rounded_routines(fit, cheaper_than: best.map(routine => cost.cycles(routine)))
    if starts.is_empty() { break }
    for start in starts {
      if passes(start, fit, tolerance, curve) {
        best = start
        break
      }
    }
  }

  routine = try best
  worst = accuracy.audit(routine, curve) else panic("the search chose a routine that overflows")
  if worst.error > tolerance { panic("the search chose a routine that's out of tolerance") }
  Found { routine, worst }
}

// Returns the fit in each layout, cheapest first.
fn rounded_routines(fit: Fit, cheaper_than: Int?) -> List<Routine> {
  layouts = grids.layouts(fit.coefficients.size - 1)
  var routines = layouts.filter_map(layout => grids.round(fit.coefficients, layout))
  if cheaper_than is some(limit) { routines.retain(routine => cost.cycles(routine) < limit) }
  routines.sort_by(routine => cost.cycles(routine))
  routines
}

fn passes(routine: Routine, fit: Fit, tolerance: Degrees, curve: Curve) -> Bool {
  var trouble = Trouble.new(fit.peaks)
  error = trouble.worst_below(Int.max_value(), routine, curve) else return false
  if accuracy.rounded_up(error) > tolerance { return false }
  accuracy.audit(routine, curve) is some(worst) and worst.error <= tolerance
}
