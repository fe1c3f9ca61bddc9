// A Horner routine in integer arithmetic, and what it computes.
import ./sensor { Reading, reading_bits, reading_count, whole_degree_bits }

// The processor's two sizes of integer. Both are signed.
pub table Width | bits: Int {
  narrow        | 16
  wide          | 32
}

// A value of this width is at least -limit, and below limit.
pub fn Width.limit(self) -> Int {
  if self is :narrow { 1 << 15 } else { 1 << 31 }
}

pub fn Width.holds(self, value: Int) -> Bool { -@limit() <= value < @limit() }

// A result of this width counts units of 2^-n °C, with n as large as leaves room for the degrees.
pub fn Width.result_fraction_bits(self) -> Int { @bits - 1 - whole_degree_bits }

// Beyond 30, rounding could overflow the product of two narrow values.
pub type Shift = Int where 0 <= it <= 30
pub type Rounding = down | nearest

// One step of Horner's rule: value = ((previous * x + bias) >> shift) + coefficient.
//
// It has a coefficient for each segment. In a segmented routine, they're printed as a table. An
// unsegmented routine is one long segment, so its stages have only `coefficients[0]`.
pub data Stage {
  width: Width,
  coefficients: List<i32>,
  shift: Shift = 0,
  rounding: Rounding = :down,
}

pub fn Stage.bias(self) -> Int {
  if @rounding is :nearest { (1 << @shift) / 2 } else { 0 }
}

pub const max_segment_bits = 10

// How many of a reading's top bits pick its segment. With none, the whole range is one segment.
pub type SegmentBits = Int where 0 <= it <= max_segment_bits

// stages[k] adds the coefficient of x^k, so the last stage runs first. That one has no previous
// value to multiply, and just loads its coefficient.
pub data Routine { input: Width, stages: List<Stage>, segment_bits: SegmentBits = 0 }
  where stages.size > 0, every stage in stages { stage.coefficients.size == 1 << segment_bits }

pub fn Routine.degree(self) -> Int { @stages.size - 1 }

pub fn Routine.result_width(self) -> Width { @stages[0].width }

pub fn Routine.is_segmented(self) -> Bool { @segment_bits > 0 }

pub fn Routine.segment_count(self) -> Int { 1 << @segment_bits }

// The rest of a reading's bits give its place within its segment.
pub fn place_bits(segment_bits: SegmentBits) -> Int { reading_bits - segment_bits }

pub fn segment_size(segment_bits: SegmentBits) -> Int { 1 << place_bits(segment_bits) }

// A narrow x leaves out the place's lowest bits, if it has no room for them.
pub fn dropped_bits(input: Width, segment_bits: SegmentBits = 0) -> Int {
  max(place_bits(segment_bits) - input.bits, 0)
}

// What's subtracted from the remaining bits, so that x is 0 in the middle of the segment.
pub fn midpoint(input: Width, segment_bits: SegmentBits = 0) -> Int {
  (segment_size(segment_bits) / 2) >> dropped_bits(input, segment_bits)
}

pub fn x_at(input: Width, reading: Reading, segment_bits: SegmentBits = 0) -> i32 {
  claim result == exact_x(input, reading, segment_bits) and fits(result, input.bits)

  place = reading & (segment_size(segment_bits) - 1)
  i32((place >> dropped_bits(input, segment_bits)) - midpoint(input, segment_bits))
}

// Returns the stage's value, or none if something overflows its width.
fn Stage.apply(self, segment: Size, previous: i32, x: i32) -> i32? {
  require segment < @coefficients.size
  claim (result is not none) == sum_fits(self, segment, previous, x)
  claim if result is some(value) {
    value == exact_term(self, previous, x) + @coefficients[segment]
  }

  coefficient = @coefficients[segment]
  term = (Int(previous) * x + @bias()) >> @shift
  sum = term + coefficient
  if @width.holds(term) and @width.holds(coefficient) and @width.holds(sum) {
    i32(sum)
  } else {
    none
  }
}

// Returns the routine's result, or none if a value overflows its width on the way.
pub fn Routine.run(self, reading: Reading) -> i32? {
  claim never panics
  claim (result is not none) == stays_in_width(self, reading)
  claim if result is some(value) {
    value == exact_result(self, reading) and @result_width().holds(value)
  }

  segment = reading >> place_bits(@segment_bits)
  proof reading_splits(reading, @segment_bits)
  x = x_at(@input, reading, @segment_bits)
  var value: i32 = 0
  for at in reverse 0..@stages.size {
    invariant value == exact_value(@stages[at..], segment, x)

    // The value fits its stage's width, which is what gives the next product room.
    invariant at == @stages.size or fits(value, @stages[at].width.bits)

    stage = @stages[at]
    proof if at + 1 < @stages.size {
      product_has_room(stage, value, @stages[at + 1].width, x, @input)
    }

    value = try stage.apply(segment, value, x)
  }

  value
}

// The rest of this file says what a routine means, in arithmetic that can't overflow.

pub spec fn exact_result(routine: Routine, reading: Reading) -> Int {
  segment = exact_segment(reading, routine.segment_bits)
  exact_value(routine.stages, segment, exact_x(routine.input, reading, routine.segment_bits))
}

pub spec fn stays_in_width(routine: Routine, reading: Reading) -> Bool {
  segment = exact_segment(reading, routine.segment_bits)
  x = exact_x(routine.input, reading, routine.segment_bits)
  every k in 0..routine.stages.size { stage_fits(routine.stages, k, segment, routine.input, x) }
}

pub spec fn exact_segment_size(segment_bits: SegmentBits) -> Int { 1 << (20 - segment_bits) }

pub spec fn exact_segment(reading: Reading, segment_bits: SegmentBits) -> Int {
  claim 0 <= result < 1 << segment_bits by { cases segment_bits }

  reading / exact_segment_size(segment_bits)
}

// A shift gives a reading's segment, and a mask gives its place there.
pub proof fn reading_splits(reading: Reading, bits: SegmentBits) {
  claim (reading >> (20 - bits)) == exact_segment(reading, bits)
  claim (reading & (exact_segment_size(bits) - 1)) == reading % exact_segment_size(bits)
}

// A narrow x has 65,536 values, which the readings of a larger segment share equally.
pub spec fn exact_x(input: Width, reading: Int, segment_bits: SegmentBits) -> Int {
  size = exact_segment_size(segment_bits)
  place = reading % size
  if input is :narrow and size > 65_536 {
    place / (size / 65_536) - 32_768
  } else {
    place - size / 2
  }
}

pub spec fn exact_value(stages: [Stage], segment: Int, x: Int) -> Int {
  require every stage in stages { 0 <= segment < stage.coefficients.size }

  if stages.is_empty() { return 0 }
  exact_term(stages[0], exact_value(stages[1..], segment, x), x) + stages[0].coefficients[segment]
}

pub spec fn exact_term(stage: Stage, previous: Int, x: Int) -> Int {
  (previous * x + exact_bias(stage)).floor_div(1 << stage.shift)
}

pub spec fn exact_bias(stage: Stage) -> Int {
  if stage.rounding is :nearest { (1 << stage.shift) / 2 } else { 0 }
}

pub spec fn stage_fits(stages: [Stage], k: Int, segment: Int, input: Width, x: Int) -> Bool {
  previous = exact_value(stages[k + 1..], segment, x)
  sum_fits(stages[k], segment, previous, x)
    and (k + 1 == stages.size or product_fits(stages[k], previous, stages[k + 1].width, x, input))
}

pub spec fn sum_fits(stage: Stage, segment: Int, previous: Int, x: Int) -> Bool {
  term = exact_term(stage, previous, x)
  fits(term, stage.width.bits)
    and fits(stage.coefficients[segment], stage.width.bits)
    and fits(term + stage.coefficients[segment], stage.width.bits)
}

// A product is as wide as its two factors together.
spec fn product_fits(stage: Stage, previous: Int, width: Width, x: Int, input: Width) -> Bool {
  bits = width.bits + input.bits
  fits(previous * x, bits) and fits(previous * x + exact_bias(stage), bits)
}

pub spec fn fits(value: Int, bits: Int) -> Bool { -(1 << (bits - 1)) <= value < 1 << (bits - 1) }

// This is why `apply` needn't test its product.
pub proof fn product_has_room(stage: Stage, previous: Int, width: Width, x: Int, input: Width) {
  require fits(previous, width.bits), fits(x, input.bits)
  claim product_fits(stage, previous, width, x, input)
}
