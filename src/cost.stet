// The cost model: a 16-bit processor with a barrel shifter and a 16 by 16 multiplier.
import ./routine { Routine, Stage, Width, dropped_bits, exact_segment_size }

// A load, an addition or a shift takes one cycle for each word. A multiplication takes this many
// for each pair of words.
const multiply_cycles = 4
const reading_words = 2

// For each word of a table's entry, on top of the load or the addition that uses it.
const lookup_cycles = 2

fn words(width: Width) -> Int { width.bits / 16 }

// Of two routines that pass, the one with the lower price wins.
pub fn price(routine: Routine) -> (Int, Int, Int) {
  claim result.0 == exact_cycles(routine) and result.1 == exact_table_bytes(routine)
  claim result.2 == routine.stages.size - 1

  (cycles(routine), table_bytes(routine), routine.degree())
}

pub fn cycles(routine: Routine) -> Int {
  claim result == exact_cycles(routine)

  var total = words(routine.stages[routine.degree()].width)
  if routine.is_segmented() {
    total += reading_words + lookup_cycles * coefficient_words(routine)
  }

  if routine.degree() == 0 { return total }

  x_words = words(routine.input)
  total += x_words
  if routine.is_segmented() { total += reading_words }
  if dropped_bits(routine.input, routine.segment_bits) > 0 { total += reading_words }

  for k, stage in routine.stages[..routine.degree()] {
    // The total so far is the model's, for the stages below this one.
    invariant total == fetch_cycles(routine) + exact_x_cycles(routine) + horner_cycles(routine, k)

    previous_words = words(routine.stages[k + 1].width)
    product_words = previous_words + x_words
    total += multiply_cycles * previous_words * x_words + words(stage.width)
    if stage.bias() > 0 { total += product_words }
    if stage.shift > 0 { total += product_words }
  }

  total
}

pub fn table_bytes(routine: Routine) -> Int {
  claim result == exact_table_bytes(routine)

  if routine.is_segmented() { 2 * coefficient_words(routine) * routine.segment_count() } else { 0 }
}

fn coefficient_words(routine: Routine) -> Int { routine.stages.sum(stage => words(stage.width)) }

// The rest of this file is the cost model as README.md gives it.

// The fewest cycles, then the fewest table bytes, then the lowest degree.
pub spec fn is_as_cheap(a: Routine, b: Routine) -> Bool {
  if exact_cycles(a) != exact_cycles(b) { return exact_cycles(a) < exact_cycles(b) }
  if exact_table_bytes(a) != exact_table_bytes(b) {
    return exact_table_bytes(a) < exact_table_bytes(b)
  }

  a.stages.size <= b.stages.size
}

pub spec fn exact_cycles(routine: Routine) -> Int {
  degree = routine.stages.size - 1
  if degree == 0 { return fetch_cycles(routine) }
  fetch_cycles(routine) + exact_x_cycles(routine) + horner_cycles(routine, degree)
}

// Loading the first coefficient, and for tables, picking the segment and reading an entry of each.
spec fn fetch_cycles(routine: Routine) -> Int {
  load = exact_words(routine.stages[routine.stages.size - 1].width)
  if routine.segment_bits == 0 { return load }
  load + 2 + 2 * routine.stages.sum(stage => exact_words(stage.width))
}

// Every table has an entry for each segment, of 2 bytes a word.
pub spec fn exact_table_bytes(routine: Routine) -> Int {
  claim if routine.segment_bits == 0 { result == 0 } else { result > 0 }

  if routine.segment_bits == 0 { return 0 }
  entries = routine.stages[0].coefficients
  entries.size * 2 * routine.stages.sum(stage => exact_words(stage.width))
}

spec fn exact_words(width: Width) -> Int {
  if width is :narrow { 1 } else { 2 }
}

spec fn exact_x_cycles(routine: Routine) -> Int {
  size = exact_segment_size(routine.segment_bits)
  masking = if routine.segment_bits > 0 { 2 } else { 0 }
  dropping = if routine.input is :narrow and size > 65_536 { 2 } else { 0 }
  masking + dropping + exact_words(routine.input)
}

// What the stages below this one take.
spec fn horner_cycles(routine: Routine, end: Int) -> Int {
  if not (0 < end < routine.stages.size) { return 0 }
  horner_cycles(routine, end - 1)
    + stage_cycles(routine.stages[end - 1], routine.stages[end].width, routine.input)
}

spec fn stage_cycles(stage: Stage, previous: Width, input: Width) -> Int {
  product_words = exact_words(previous) + exact_words(input)
  product_steps = if stage.shift == 0 { 0 } else if stage.rounding is :down { 1 } else { 2 }
  4 * exact_words(previous) * exact_words(input)
    + product_steps * product_words
    + exact_words(stage.width)
}

// The two routines differ only in their coefficients.
pub spec fn have_same_shape(a: Routine, b: Routine) -> Bool {
  a.input == b.input
    and a.segment_bits == b.segment_bits
    and a.stages.size == b.stages.size
    and every k in 0..a.stages.size {
      a.stages[k].width == b.stages[k].width
        and a.stages[k].shift == b.stages[k].shift
        and a.stages[k].rounding == b.stages[k].rounding
    }
}

pub proof fn coefficients_cost_nothing(a: Routine, b: Routine) {
  require have_same_shape(a, b)
  claim exact_cycles(a) == exact_cycles(b)
}
