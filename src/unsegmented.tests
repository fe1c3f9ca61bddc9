import ./accuracy { Degrees, Trim, Worst }
import ./calibration { trimmed }
import ./cost
import ./grids
import ./plain
import ./prices
import ./refine { Refinement }
import ./remez { Fit }
import ./routine { Width }
import ./samples { rounded_fit }
import ./sensor
import ./starts { max_degree }

// Returns the fit in each layout, cheapest first.
fn rounded_routines(fit: Fit, cheaper_than: Int?) -> List<Routine> {
  layouts = grids.layouts(fit.coefficients.size - 1)
  var routines = layouts.filter_map(layout => grids.round(fit.coefficients, layout))
  if cheaper_than is some(limit) { routines.retain(routine => cost.cycles(routine) < limit) }
  routines.sort_by(routine => cost.cycles(routine))
  routines
}

fn find(tolerance: Degrees, trim: Trim = 0) -> Found {
  winner(starts.ranking, Target { tolerance, trim }) else panic("nothing is within {tolerance}")
}

test "a loose tolerance needs only a constant" {
  expect find(451).routine.degree() == 0 and find(449).routine.degree() == 1
}

test "an error that equals the tolerance passes" {
  found = find(10)
  expect find(found.worst.error) == found
  expect find(found.worst.error - 0.000001) != found
}

test "nothing is within a tolerance of zero" {
  expect winner(starts.ranking, Target { tolerance: 0 }) is none
}

test "each step in cost is where it's listed, to the millionth of a degree" {
  set_time_limit(120s)
  at = each(0..prices.all.size)
  price = prices.all[at]
  found = find(price.tightest)
  expect has_price(found.routine, price) and found.worst.error == price.tightest

  if prices.all.get(at + 1) is some(next) {
    expect next.cycles > price.cycles and has_price(find(price.just_missed()).routine, next)
  } else {
    expect winner(starts.ranking, Target { tolerance: price.just_missed() }) is none
  }
}

fn has_price(routine: Routine, price: prices.Price) -> Bool {
  cost.cycles(routine) == price.cycles and routine.degree() == price.degree
}

test "nudging saves a degree" {
  for start in rounded_routines(remez.fit(11, sensor.celsius), cheaper_than: 81) {
    expect plain.audit(start) is some(worst) and worst.error > 0.2
  }

  found = find(0.2)
  expect found.routine.degree() == 11 and cost.cycles(found.routine) == 80
}

// Nudging makes the first two of these overflow, and leaves the third less accurate.
test "a fit that passes once it's rounded isn't lost by nudging it" {
  cases: List<(Degrees, Size, Width)> = [
    (0.035, 16, :narrow),
    (0.045, 15, :narrow),
    (0.00025, 25, :wide),
  ]
  (tolerance, degree, input) = each(cases)
  layout = grids.Layout { input, narrow_stages: 1, last_rounding: :down }
  rounded = rounded_fit(degree, layout)
  expect plain.audit(rounded) is some(worst) and worst.error <= tolerance
  expect cost.cycles(find(tolerance).routine) <= cost.cycles(rounded)
}

// The next test shows that no cheaper layout passes, and this one that the winner's own does.
test "each step in cost is reached by a layout that's refined on its own" {
  set_time_limit(120s)
  price = prices.all[each(0..prices.all.size)]
  expect grids.layouts(price.degree).any(layout => {
    plain_start(price.degree, layout) is some(start)
      and start.cycles == price.cycles
      and refined(start, price.tightest) is some(passed)
      and has_price(passed.routine, price)
  })
}

// The proofs take the list of starts as it is, and don't say that a hopeless one would have failed.
// So this refines every layout, listed or not and hopeful or not, at the loosest tolerance where it
// would beat the search. If it fails there, it's proved to fail every tighter one.
test "at no tolerance does the search pass over a layout that would win" {
  set_time_limit(120s)
  degree = each(0..=max_degree)
  for layout in grids.layouts(degree) {
    start = plain_start(degree, layout) else continue
    expect refined(start, loosest_win(start)) is none
  }
}

// This leaves out the nudging and the scan too, so it doesn't share their mistakes.
test "at no tolerance would a fit that's only rounded beat the search" {
  set_time_limit(120s)
  degree = each(0..=max_degree)
  for layout in grids.layouts(degree) {
    start = plain_start(degree, layout) else continue
    tolerance = loosest_win(start)
    if accuracy.rounded_up(start.error) > tolerance { continue }
    if accuracy.audit(start.routine(), 0) is some(worst) { expect worst.error > tolerance }
  }
}

// The loosest tolerance at which this start would beat the search, if it passed.
fn loosest_win(start: Start) -> Degrees {
  rival = prices.all.last_where(
    price => (price.cycles, price.degree) <= (Int(start.cycles), Int(start.degree))
  ) else panic("nothing costs less than the first price")
  rival.just_missed()
}

test "where widths are mixed, the winner is the one that plain nudges and scans would give" {
  set_time_limit(120s)
  cycles = each(102, 151, 218, 346, 500)
  price = prices.all.first_where(price => price.cycles == cycles) else panic("it isn't listed")
  fit = starts.fits[price.degree]
  var expected: Passed? = none
  for routine in rounded_routines(fit, cheaper_than: none) {
    if expected is none and has_price(routine, price) {
      expected = plain.refined(routine, fit.peaks, price.tightest)
    }
  }

  passed =
    first_to_pass(starts.ranking, Target { tolerance: price.tightest }) else panic("nothing passes")
  expect passed == expected
  expect Width.all.all(width => passed.routine.stages.any(stage => stage.width == width))
}

fn plain_start(degree: Size, layout: grids.Layout) -> Start? {
  fit = starts.fits[degree]
  routine = try grids.round(fit.coefficients, layout)
  var known = plain.first_known(fit.peaks)
  error = try plain.worst_below(Int.max_value(), routine, edit known)
  Start { degree: u8(degree), layout, cycles: u16(cost.cycles(routine)), error }
}

fn refined(start: Start, tolerance: Degrees) -> Passed? {
  var refinement = Refinement.new(start, Target { tolerance })
  while not refinement.is_finished { refinement.advance() }
  refinement.best
}

test "a higher degree wins if it can use narrower arithmetic" {
  fit = remez.fit(8, sensor.celsius)
  dearest = rounded_routines(fit, cheaper_than: none).last() else panic("there are layouts")
  expect plain.audit(dearest) is some(worst) and worst.error <= 0.73
  expect find(0.73).routine.degree() == 9
}

test "accuracy is already getting worse by the highest degree" {
  layout = grids.Layout { input: :wide, narrow_stages: 0, last_rounding: :nearest }
  errors = [max_degree - 5, max_degree].map(degree => {
    (plain.audit(rounded_fit(degree, layout)) else panic("the routine overflows")).error
  })

  expect errors[1] > errors[0] * 2
}

// The nudges stall just above this error before they reach it, so a search that gave up at the
// first miss would answer with a costlier routine.
test "a near miss gets another try" {
  found = find(4)
  expect find(found.worst.error) == found
}

test "a trim changes only the constant term, where there's accuracy to spare" {
  set_time_limit(120s)
  (tolerance, trim) = (each(Degrees(100), 8, 1, 0.01), each(Trim(-100), 0.03125, 12.345678))
  found = find(tolerance, trim)
  expect found.routine == trimmed(find(tolerance).routine, trim)
  expect found.worst == plain.audit(found.routine, trim)
}

// The cheapest line counts sixteenths of a degree, and is 85.875 °C high at reading 0.
test "a routine that the trim's rounding puts out of tolerance gives way to the next" {
  expect cost.cycles(find(85.875, 0.0625).routine) == 11
  found = find(85.875, 0.062499)
  expect cost.cycles(found.routine) == 12 and found.worst == plain.audit(found.routine, 0.062499)
  expect cost.cycles(find(85.875001, 0.062499).routine) == 11
}

test "a routine that the trim's rounding brings within tolerance is taken" {
  found = find(85.865, 0.01)
  expect cost.cycles(found.routine) == 11 and found.worst == Worst { error: 85.865, reading: 0 }
  expect cost.cycles(find(85.865).routine) == 12
}

test "a constant gives way to a line if it can't take the trim exactly" {
  expect find(450, 0.0625).routine.degree() == 0 and find(450, 0.01).routine.degree() == 1
  expect find(450.01, 0.01).worst == Worst { error: 450.01, reading: sensor.reading_count - 1 }
}
