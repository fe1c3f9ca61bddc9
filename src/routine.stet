// A Horner routine in integer arithmetic, and what it computes.
import ./sensor { Reading, reading_bits, reading_count, whole_degree_bits }

// The processor's two sizes of integer. Both are signed.
pub table Width | bits: Int {
  narrow        | 16
  wide          | 32
}

// A value of this width is at least -limit, and below limit.
pub fn Width.limit(self) -> Int {
  if self is :narrow { 1 << 15 } else { 1 << 31 }
}

pub fn Width.holds(self, value: Int) -> Bool { -@limit() <= value < @limit() }

// A result of this width counts units of 2^-n °C, with n as large as leaves room for the degrees.
pub fn Width.result_fraction_bits(self) -> Int { @bits - 1 - whole_degree_bits }

// Beyond 30, rounding could overflow the product of two narrow values.
pub type Shift = Int where 0 <= it <= 30
pub type Rounding = down | nearest

// One step of Horner's rule: value = ((previous * x + bias) >> shift) + coefficient.
pub data Stage { width: Width, coefficient: i32, shift: Shift = 0, rounding: Rounding = :down }

pub fn Stage.bias(self) -> Int {
  if @rounding is :nearest { (1 << @shift) / 2 } else { 0 }
}

// stages[k] adds the coefficient of x^k, so the last stage runs first. That one has no previous
// value to multiply, and just loads its coefficient.
pub data Routine { input: Width, stages: List<Stage> } where stages.size > 0

pub fn Routine.degree(self) -> Int { @stages.size - 1 }

pub fn Routine.result_width(self) -> Width { @stages[0].width }

// A narrow x leaves out the reading's lowest bits.
pub fn dropped_bits(input: Width) -> Int { max(reading_bits - input.bits, 0) }

// What's subtracted from the remaining bits, so that x is 0 in the middle of the range.
pub fn midpoint(input: Width) -> Int { (reading_count / 2) >> dropped_bits(input) }

pub fn x_at(input: Width, reading: Reading) -> i32 {
  claim result == exact_x(input, reading) and fits(result, input.bits)

  i32((reading >> dropped_bits(input)) - midpoint(input))
}

// Returns the stage's value, or none if something overflows its width.
fn Stage.apply(self, previous: i32, x: i32) -> i32? {
  claim (result is not none) == sum_fits(self, previous, x)
  claim if result is some(value) { value == exact_term(self, previous, x) + @coefficient }

  term = (Int(previous) * x + @bias()) >> @shift
  sum = term + @coefficient
  if @width.holds(term) and @width.holds(@coefficient) and @width.holds(sum) {
    i32(sum)
  } else {
    none
  }
}

// Returns the routine's result, or none if a value overflows its width on the way.
pub fn Routine.run(self, reading: Reading) -> i32? {
  claim never panics
  claim (result is not none) == stays_in_width(self, reading)
  claim if result is some(value) {
    value == exact_result(self, reading) and @result_width().holds(value)
  }

  x = x_at(@input, reading)
  var value: i32 = 0
  for at, stage in reverse @stages {
    invariant value == exact_value(@stages[at..], x)
    invariant at == @stages.size or fits(value, @stages[at].width.bits)

    proof if at + 1 < @stages.size {
      product_has_room(stage, value, @stages[at + 1].width, x, @input)
    }

    value = try stage.apply(value, x)
  }

  value
}

// The rest of this file says what a routine means, in arithmetic that can't overflow.

pub spec fn exact_result(routine: Routine, reading: Int) -> Int {
  exact_value(routine.stages, exact_x(routine.input, reading))
}

pub spec fn stays_in_width(routine: Routine, reading: Int) -> Bool {
  every k in 0..routine.stages.size {
    stage_fits(routine.stages, k, routine.input, exact_x(routine.input, reading))
  }
}

pub spec fn exact_x(input: Width, reading: Int) -> Int {
  if input is :narrow { reading / 16 - 32_768 } else { reading - 524_288 }
}

pub spec fn exact_value(stages: [Stage], x: Int) -> Int {
  if stages.is_empty() { return 0 }
  exact_term(stages[0], exact_value(stages[1..], x), x) + stages[0].coefficient
}

pub spec fn exact_term(stage: Stage, previous: Int, x: Int) -> Int {
  (previous * x + exact_bias(stage)).floor_div(1 << stage.shift)
}

pub spec fn exact_bias(stage: Stage) -> Int {
  if stage.rounding is :nearest { (1 << stage.shift) / 2 } else { 0 }
}

pub spec fn stage_fits(stages: [Stage], k: Int, input: Width, x: Int) -> Bool {
  previous = exact_value(stages[k + 1..], x)
  sum_fits(stages[k], previous, x)
    and (k + 1 == stages.size or product_fits(stages[k], previous, stages[k + 1].width, x, input))
}

pub spec fn sum_fits(stage: Stage, previous: Int, x: Int) -> Bool {
  term = exact_term(stage, previous, x)
  fits(term, stage.width.bits)
    and fits(stage.coefficient, stage.width.bits)
    and fits(term + stage.coefficient, stage.width.bits)
}

// A product is as wide as its two factors together.
spec fn product_fits(stage: Stage, previous: Int, width: Width, x: Int, input: Width) -> Bool {
  bits = width.bits + input.bits
  fits(previous * x, bits) and fits(previous * x + exact_bias(stage), bits)
}

pub spec fn fits(value: Int, bits: Int) -> Bool { -(1 << (bits - 1)) <= value < 1 << (bits - 1) }

// This is why `apply` needn't test its product.
pub proof fn product_has_room(stage: Stage, previous: Int, width: Width, x: Int, input: Width) {
  require fits(previous, width.bits), fits(x, input.bits)
  claim product_fits(stage, previous, width, x, input)
}
