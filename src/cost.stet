// The cost model: a 16-bit processor with a barrel shifter and a 16 by 16 multiplier.
import ./routine { Routine, Width, dropped_bits }

// A load, an addition or a shift takes one cycle for each word. A multiplication takes this many
// for each pair of words.
const multiply_cycles = 4
const reading_words = 2

fn words(width: Width) -> Int { width.bits / 16 }

pub fn cycles(routine: Routine) -> Int {
  load = words(routine.stages[routine.degree()].width)
  if routine.degree() == 0 { return load }

  x_words = words(routine.input)
  var total = load + x_words
  if dropped_bits(routine.input) > 0 { total += reading_words }

  for k, stage in routine.stages[..routine.degree()] {
    previous_words = words(routine.stages[k + 1].width)
    product_words = previous_words + x_words
    total += multiply_cycles * previous_words * x_words + words(stage.width)
    if stage.bias() > 0 { total += product_words }
    if stage.shift > 0 { total += product_words }
  }

  total
}
