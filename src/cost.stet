// The cost model: a 16-bit processor with a barrel shifter and a 16 by 16 multiplier.
import ./routine { Routine, Stage, Width, dropped_bits }

// A load, an addition or a shift takes one cycle for each word. A multiplication takes this many
// for each pair of words.
const multiply_cycles = 4
const reading_words = 2

fn words(width: Width) -> Int { width.bits / 16 }

pub fn cycles(routine: Routine) -> Int {
  claim result == exact_cycles(routine)

  load = words(routine.stages[routine.degree()].width)
  if routine.degree() == 0 { return load }

  x_words = words(routine.input)
  var total = load + x_words
  if dropped_bits(routine.input) > 0 { total += reading_words }

  for k, stage in routine.stages[..routine.degree()] {
    // The total so far is the model's, for the stages below this one.
    invariant total == load + exact_x_cycles(routine.input) + horner_cycles(routine, k)

    previous_words = words(routine.stages[k + 1].width)
    product_words = previous_words + x_words
    total += multiply_cycles * previous_words * x_words + words(stage.width)
    if stage.bias() > 0 { total += product_words }
    if stage.shift > 0 { total += product_words }
  }

  total
}

// The rest of this file is the cost model as README.md gives it.

pub spec fn exact_cycles(routine: Routine) -> Int {
  degree = routine.stages.size - 1
  load = exact_words(routine.stages[degree].width)
  if degree == 0 { return load }
  load + exact_x_cycles(routine.input) + horner_cycles(routine, degree)
}

spec fn exact_words(width: Width) -> Int {
  if width is :narrow { 1 } else { 2 }
}

// A narrow x takes a shift of two words and a subtraction of one. A wide x takes one of two.
spec fn exact_x_cycles(input: Width) -> Int {
  if input is :narrow { 3 } else { 2 }
}

// What the stages below this one take.
spec fn horner_cycles(routine: Routine, end: Int) -> Int {
  if not (0 < end < routine.stages.size) { return 0 }
  horner_cycles(routine, end - 1)
    + stage_cycles(routine.stages[end - 1], routine.stages[end].width, routine.input)
}

spec fn stage_cycles(stage: Stage, previous: Width, input: Width) -> Int {
  product_words = exact_words(previous) + exact_words(input)
  product_steps = if stage.shift == 0 { 0 } else if stage.rounding is :down { 1 } else { 2 }
  4 * exact_words(previous) * exact_words(input)
    + product_steps * product_words
    + exact_words(stage.width)
}

// The two routines differ only in their coefficients.
pub spec fn have_same_shape(a: Routine, b: Routine) -> Bool {
  a.input == b.input and a.stages.size == b.stages.size and every k in 0..a.stages.size {
    a.stages[k].width == b.stages[k].width
      and a.stages[k].shift == b.stages[k].shift
      and a.stages[k].rounding == b.stages[k].rounding
  }
}

pub proof fn coefficients_cost_nothing(a: Routine, b: Routine) {
  require have_same_shape(a, b)
  claim exact_cycles(a) == exact_cycles(b)
}
