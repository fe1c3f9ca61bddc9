// The segmented routines that the search may choose: each segment's fit, for each number of
// segments, in each degree and layout. They depend on neither the tolerance nor the budget, which
// is why allowing more of either can only help.
import parallel
import ./cost
import ./grids { Centered }
import ./remez { Fit }
import ./routine { Routine, SegmentBits, Width, dropped_bits, max_segment_bits, segment_size }
import ./sensor
import ./starts { max_degree }

pub fn cheapest_first() -> List<Routine> {
  claim is_ranked(result)

  var routines = List<Routine>()
  for found in take parallel.filled_by(max_segment_bits, n => routines_with(n + 1)) {
    invariant every routine in routines { routine.segment_bits > 0 }

    routines.append(found)
  }

  routines.sort_by(routine => cost.price(routine))
  routines
}

// Stops at the first degree whose fits are too good for any result to show a better one.
fn routines_with(segment_bits: SegmentBits) -> List<Routine> {
  claim every routine in result { routine.segment_bits == segment_bits }

  var found = List<Routine>()
  for degree in 0..=max_degree {
    fits = fit_each(segment_bits, degree)
    for input in Width.all {
      // Unless a narrow x drops bits, a wide one gives the same results at a higher cost.
      if input is :wide and dropped_bits(:narrow, segment_bits) == 0 { continue }
      found.append(rounded(fits, input, segment_bits))
    }

    if fits.all(fit => fit.error < remez.negligible_error) { break }
  }

  found
}

fn fit_each(segment_bits: SegmentBits, degree: Size) -> List<Fit> {
  size = segment_size(segment_bits)
  List.filled_by(1 << segment_bits, segment => {
    remez.fit(degree, place => sensor.celsius(segment * size + place), size)
  })
}

// Returns the fits in each layout that suits them.
fn rounded(fits: [Fit], input: Width, segment_bits: SegmentBits) -> List<Routine> {
  claim every routine in result { routine.segment_bits == segment_bits }

  centered = Centered.new(fits.map(fit => fit.coefficients), input, segment_bits)
  grids.layouts(fits[0].coefficients.size - 1)
    .filter(layout => layout.input == input)
    .filter_map(layout => centered.round(layout))
}

// The routines are all segmented, and in order of price.
pub spec fn is_ranked(routines: [Routine]) -> Bool {
  every j, routine in routines {
    routine.segment_bits > 0 and every i in 0..j { cost.is_as_cheap(routines[i], routine) }
  }
}
