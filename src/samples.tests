// Routines for tests to try.
import ./grids { Layout }
import ./routine { Rounding, Routine, SegmentBits, Shift, Stage, Width }
import ./starts { Start }

// The layout has to suit the polynomial.
pub fn rounded(coefficients: [F64], layout: Layout) -> Routine {
  grids.round(coefficients, layout) else panic("the layout was refused")
}

pub fn rounded_fit(degree: Size, layout: Layout) -> Routine {
  rounded(starts.fits[degree].coefficients, layout)
}

// Seeds are for generated tests, and give shapes that the search never makes. Shrinking the
// coefficient by some bits gives a mix of routines that overflow and ones that don't.
pub data StageSeed { width: Width, bits: u32, spare_bits: Shift, shift: Shift, rounding: Rounding }

pub data RoutineSeed { input: Width, last: StageSeed, earlier: List<StageSeed> }
  where earlier.size <= 4

pub fn RoutineSeed.routine(self) -> Routine { @segmented(0) }

// The same shape, with a different coefficient for each segment.
pub fn RoutineSeed.segmented(self, segment_bits: SegmentBits) -> Routine {
  stages = ([@last] + @earlier).map(seed => seed.stage(1 << segment_bits))
  Routine { input: @input, stages, segment_bits }
}

fn StageSeed.stage(self, segment_count: Size) -> Stage {
  coefficients = List.filled_by(segment_count, segment => {
    i32.wrap((@bits +% u32(segment)) *% 0x9e37_79b9) >> @spare_bits
  })

  Stage { width: @width, coefficients, shift: @shift, rounding: @rounding }
}

// A routine that the search might meet: one of its starts, with some coefficients knocked a little.
pub data NearStart { number: u32, knocks: [i8; 3] }

pub fn NearStart.start(self) -> Start {
  starts.ranking.cheapest_first[Int(@number *% 0x9e37_79b9) % starts.ranking.cheapest_first.size]
}

pub fn NearStart.routine(self) -> Routine {
  var routine = @start().routine()
  for i, knock in @knocks {
    k = (Int(@number) + 5 * i) % routine.stages.size
    routine.stages[k].coefficients[0] += i32(knock) / 16
  }

  routine
}
