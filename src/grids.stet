// Rounds a real polynomial onto fixed-point grids, to make a routine of it.
//
// A grid is given by its number of fraction bits. A stage's coefficient and value share one.
import ./polynomial
import ./routine { Rounding, Routine, SegmentBits, Shift, Stage, Width, dropped_bits, place_bits }

// A stage's peak is only sampled, and nudging moves it a little. If this isn't room enough, the
// overflow is caught when the routine is checked.
const headroom = 1.01

// The choices that trade accuracy for cost.
pub data Layout {
  input: Width,
  narrow_stages: Size,  // These run first, where an error does the least harm.
  last_rounding: Rounding,
}

// Earlier stages always round down. Their bias is made up for in the coefficients, at no cost.
pub fn layouts(degree: Size) -> List<Layout> {
  var all_layouts = List<Layout>()
  for input in Width.all {
    for narrow_stages in 0..=degree + 1 {
      for last_rounding in Rounding.all {
        all_layouts.push(Layout { input, narrow_stages, last_rounding })
      }
    }
  }

  all_layouts
}

// Each segment's polynomial in terms of one width of x, which all the layouts with that width
// share. The segments share their grids, so a stage's peak is the highest that it has in any of
// them.
pub type Centered {
  input: Width,
  segment_bits: SegmentBits,
  polynomials: List<List<F64>>,
  peaks: List<F64>,
}

pub fn Centered.new(fitted: [List<F64>], input: Width, segment_bits: SegmentBits = 0) -> Centered {
  require fitted.size == 1 << segment_bits

  offset = center_offset(input, segment_bits)
  polynomials = fitted.map(coefficients => polynomial.shifted(coefficients, offset))
  var peaks = List.filled(fitted[0].size, 0.0)
  for coefficients in polynomials {
    for k, peak in polynomial.step_peaks(coefficients) { peaks[k] = max(peaks[k], peak) }
  }

  Centered { input, segment_bits, polynomials, peaks }
}

// Returns none if the polynomial's size doesn't suit the layout.
pub fn round(coefficients: [F64], layout: Layout) -> Routine? {
  claim if result is some(routine) { routine.segment_bits == 0 }

  Centered.new([coefficients], layout.input).round(layout)
}

pub fn Centered.round(self, layout: Layout) -> Routine? {
  require layout.input == @input
  claim if result is some(routine) { routine.segment_bits == @segment_bits }

  var routine = try blank_routine(@peaks, layout, @segment_bits)
  grids = fraction_bits(routine)
  for segment, coefficients in @polynomials {
    var wanted = copy coefficients
    for k, stage in routine.stages { wanted[k] += average_loss(stage).ldexp(-grids[k]) }
    for k, count in try snap(wanted, grids) { routine.stages[k].coefficients[segment] = count }
  }

  routine
}

// Returns each coefficient as a count of its grid's units, or none if one is too large.
//
// Whatever rounding adds to one coefficient is added to the lower ones in the shape of a Chebyshev
// polynomial, before they're rounded in turn. That cancels most of its effect.
pub fn snap(take wanted: List<F64>, grids: [Int]) -> List<i32>? {
  var counts = List.filled(wanted.size, i32(0))
  for k in reverse 0..wanted.size {
    count = wanted[k].ldexp(grids[k]).round()
    counts[k] = try i32.of(try count.to_int())
    added = count.ldexp(-grids[k]) - wanted[k]
    for power, share in polynomial.monic_chebyshev(k) { wanted[power] += added * share }
  }

  counts
}

// Returns each stage's grid, which follows from the result's and the shifts.
pub fn fraction_bits(routine: Routine) -> List<Int> {
  var grids = List<Int>(), grid = routine.result_width().result_fraction_bits()
  for stage in routine.stages {
    grids.push(grid)
    grid += stage.shift - x_fraction_bits(routine.input, routine.segment_bits)
  }

  grids
}

// x stands for a number from -1 to 1.
pub fn x_fraction_bits(input: Width, segment_bits: SegmentBits) -> Int {
  place_bits(segment_bits) - 1 - dropped_bits(input, segment_bits)
}

// Several readings share a narrow x, so it should stand for the middle one and not the lowest.
fn center_offset(input: Width, segment_bits: SegmentBits) -> F64 {
  F64((1 << dropped_bits(input, segment_bits)) - 1).ldexp(-place_bits(segment_bits))
}

// How much a stage's shift loses on average, in units of its grid.
pub fn average_loss(stage: Stage) -> F64 {
  (F64((1 << stage.shift) - 1) / 2.0 - F64(stage.bias())).ldexp(-stage.shift)
}

// Gives each stage the finest grid that its width has room for. The coefficients are left at 0.
fn blank_routine(peaks: [F64], layout: Layout, segment_bits: SegmentBits) -> Routine? {
  var stages = List<Stage>(), product_grid: Int? = none
  for k, peak in reverse peaks {
    width: Width = if stages.size < layout.narrow_stages { :narrow } else { :wide }
    var grid = width.result_fraction_bits()
    if k > 0 {
      grid = finest_grid(peak, width)
      if product_grid is some(available) { grid = min(grid, available) }
    }

    shift = if product_grid is some(available) { try Shift.of(available - grid) } else { 0 }
    rounding: Rounding = if k == 0 { layout.last_rounding } else { :down }
    coefficients = List.filled(1 << segment_bits, i32(0))
    stages.push(Stage { width, coefficients, shift, rounding })
    product_grid = grid + x_fraction_bits(layout.input, segment_bits)
  }

  stages.reverse()
  Routine { input: layout.input, stages, segment_bits }
}

// A stage has to hold its value, and the two parts of that sum.
fn finest_grid(peak: F64, width: Width) -> Int {
  (_, whole_bits) = (peak * headroom).frexp()
  width.bits - 1 - whole_bits
}
