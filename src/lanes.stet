// An unsegmented routine's stages, rearranged for vectors.
//
// A value is the low 32 bits of a 64-bit lane, and the rest of the lane is ignored. So a step is
// three instructions, and its shift can be unsigned, which is the only 64-bit kind that AVX2 has.
// Nothing here wraps unless a stage overflows, and `run_checked` shows when one does.
import ./routine {
  Routine, Shift, Stage, Width, exact_bias, exact_term, exact_value, fits, product_has_room,
  stage_fits, sum_fits,
}

pub const lane_count = 8

// The ticks in a unit of a wide result. A narrow one's unit is 16 bits larger.
const wide_unit = 1 << 23

pub type Row = [Int; lane_count]
pub type FloatRow = [F64; lane_count]

// The coefficient is added before the shift, along with the bias. A sum from `lowest` to `highest`
// is one for which both the shifted term and the stage's value fit.
pub data Step { addend: Int, shift: Shift, lowest: Int where it <= 0, highest: Int where it >= -1 }

// What a stage's step keeps, whatever its coefficient. The limit is scaled like an addend.
pub data Frame { bias: u32, shift: Shift, limit: Int where 0 < it <= 1 << 61 }

pub fn Frame.of(stage: Stage) -> Frame {
  Frame {
    bias: u32(stage.bias()),
    shift: stage.shift,
    limit: stage.width.limit() * (1 << stage.shift),
  }
}

// Returns none if the coefficient itself overflows.
pub inline fn Frame.step(self, addend: Int) -> Step? {
  scaled = addend - @bias
  if scaled < -@limit or scaled >= @limit { return none }
  Step {
    addend,
    shift: @shift,
    lowest: max(scaled, 0) - @limit,
    highest: min(scaled, 0) + @limit - 1,
  }
}

pub fn Step.of(stage: Stage) -> Step? {
  require stage.coefficients.size == 1
  claim if result is some(step) { is_step_of(step, stage) }

  Frame.of(stage).step(Int(stage.coefficients[0]) * (1 << stage.shift) + stage.bias())
}

// Item k is stage k, so the last runs first.
pub fn steps_of(routine: Routine) -> List<Step>? {
  require not routine.is_segmented()
  claim if result is some(steps) { are_steps_of(steps, routine.stages) }

  var steps = List<Step>()
  steps.reserve(routine.stages.size)
  for stage in routine.stages { steps.push(try Step.of(stage)) }
  steps
}

pub inline fn value_of(lane: Int) -> Int { Int(i32.wrap(lane)) }

pub inline fn sum_of(previous: Int, x: Int, addend: Int) -> Int {
  value_of(previous) * value_of(x) +% addend
}

pub inline fn Step.shifted(self, sum: Int) -> Int { Int.wrap(u64.wrap(sum) >> @shift) }

// Returns each x's result, which is meaningless if a stage overflows.
pub inline fn run<rows>(steps: [Step], xs: [Row; rows]) -> [Row; rows] {
  var values = [[0; lane_count]; rows]
  for step in reverse steps {
    for row in 0..rows {
      for lane in 0..lane_count {
        values[row][lane] = step.shifted(sum_of(values[row][lane], xs[row][lane], step.addend))
      }
    }
  }

  values
}

// Like `run`, but it also returns a row in which a lane is negative if any of its xs overflows.
pub inline fn run_checked<rows>(steps: [Step], xs: [Row; rows]) -> ([Row; rows], Row) {
  claim every row in 0..rows {
    every lane in 0..lane_count {
      result.0[row][lane] == lane_after(steps, xs[row][lane])
        and if result.1[lane] >= 0 { stays_in_range(steps, xs[row][lane]) }
    }
  }

  var values = [[0; lane_count]; rows], strain = [0; lane_count]
  for at, step in reverse steps {
    invariant every row in 0..rows {
      every lane in 0..lane_count {
        values[row][lane] == lane_after(steps[at..], xs[row][lane])
          and if strain[lane] >= 0 { stays_in_range(steps[at..], xs[row][lane]) }
      }
    }

    step.apply(edit values, xs, edit strain)
  }

  (values, strain)
}

inline fn Step.apply<rows>(self, edit values: [Row; rows], xs: [Row; rows], edit strain: Row) {
  claim every row in 0..rows {
    is_applied(self, (old values)[row], xs[row], values[row], strain)
  }

  claim every lane in 0..lane_count {
    if strain[lane] >= 0 { (old strain)[lane] >= 0 }
  }

  var least = [0; lane_count], most = [0; lane_count]
  for row in 0..rows {
    // Each lane's range takes in the sums of all the rows so far, so one test of it covers them.
    invariant every done in 0..row {
      every lane in 0..lane_count {
        sum = sum_of((old values)[done][lane], xs[done][lane], @addend)
        values[done][lane] == @shifted(sum) and least[lane] <= sum <= most[lane]
      }
    }

    values[row] = @apply_to_row(values[row], xs[row], row == 0, edit least, edit most)
  }

  @add_strain(least, most, edit strain)
}

// Widens each lane's range, from `least` to `most`, to take in its sum.
inline fn Step.apply_to_row(
  self,
  values: Row,
  xs: Row,
  is_first: Bool,
  edit least: Row,
  edit most: Row,
) -> Row {
  claim every lane in 0..lane_count {
    sum = sum_of(values[lane], xs[lane], @addend)
    result[lane] == @shifted(sum)
      and least[lane] <= sum <= most[lane]
      and (is_first or (least[lane] <= (old least)[lane] and most[lane] >= (old most)[lane]))
  }

  var shifted = [0; lane_count]
  for lane in 0..lane_count {
    sum = sum_of(values[lane], xs[lane], @addend)
    least[lane] = if is_first { sum } else { min(least[lane], sum) }
    most[lane] = if is_first { sum } else { max(most[lane], sum) }
    shifted[lane] = @shifted(sum)
  }

  shifted
}

inline fn Step.add_strain(self, least: Row, most: Row, edit strain: Row) {
  claim every lane in 0..lane_count {
    if strain[lane] >= 0 {
      (old strain)[lane] >= 0 and @lowest <= least[lane] and most[lane] <= @highest
    }
  }

  for lane in 0..lane_count {
    strain[lane] |= (least[lane] -% @lowest) | (@highest -% most[lane])
  }
}

spec fn is_applied(step: Step, before: Row, xs: Row, after: Row, strain: Row) -> Bool {
  every lane in 0..lane_count {
    sum = sum_of(before[lane], xs[lane], step.addend)
    after[lane] == step.shifted(sum) and if strain[lane] >= 0 { step.lowest <= sum <= step.highest }
  }
}

// Returns a bit for each lane that's below the bound.
pub inline fn below(row: Row, bound: Int) -> u8 {
  var bits: u8 = 0
  for lane in 0..lane_count {
    bits |= if row[lane] < bound { u8(1) << lane } else { 0 }
  }

  bits
}

pub inline fn any_negative(row: Row) -> Bool {
  claim result or every lane in 0..lane_count { row[lane] >= 0 }

  below(row, 0) != 0
}

pub inline fn row_at(items: [Int], at: Size) -> Row {
  var row = [0; lane_count]
  row.copy_from(items[at..at + lane_count])
  row
}

// Returns consecutive numbers.
pub inline fn counting<rows>(first: i32) -> [Row; rows] {
  claim every row in 0..rows {
    every lane in 0..lane_count { result[row][lane] == first + row * lane_count + lane }
  }

  var numbers = [[0; lane_count]; rows]
  for row in 0..rows {
    for lane in 0..lane_count { numbers[row][lane] = first + (row * lane_count + lane) }
  }

  numbers
}

pub inline fn largest(row: Row) -> Int {
  var most = Int.min_value()
  for lane in 0..lane_count { most = max(most, row[lane]) }
  most
}

// If the result fits its width, this is within 2^54 of 0, as a reference is.
pub inline fn ticks_of(lane: Int, width: Width) -> Int {
  claim if width.holds(value_of(lane)) {
    result == value_of(lane) * if width is :narrow { 1 << 39 } else { 1 << 23 }
  }

  (value_of(lane) * wide_unit) <<% (if width is :narrow { 16 } else { 0 })
}

pub inline fn error_of(lane: Int, width: Width, reference: Int) -> Int {
  ticks = ticks_of(lane, width)
  max(ticks -% reference, reference -% ticks)
}

// The rest of this file ties a lane's arithmetic to what a routine means.

pub spec fn lane_after(steps: [Step], x: Int) -> Int {
  claim Int.min_value() <= result <= Int.max_value()

  if steps.is_empty() { return 0 }
  steps[0].shifted(sum_of(lane_after(steps[1..], x), Int.wrap(x), steps[0].addend))
}

pub spec fn stays_in_range(steps: [Step], x: Int) -> Bool {
  if steps.is_empty() { return true }
  sum = sum_of(lane_after(steps[1..], x), Int.wrap(x), steps[0].addend)
  stays_in_range(steps[1..], x) and steps[0].lowest <= sum <= steps[0].highest
}

spec fn is_step_of(step: Step, stage: Stage) -> Bool {
  [coefficient] = stage.coefficients else return false
  (unit, limit) = (1 << stage.shift, stage.width.limit())
  fits(coefficient, stage.width.bits)
    and step.shift == stage.shift
    and step.addend == coefficient * unit + exact_bias(stage)
    and step.lowest == (max(coefficient, 0) - limit) * unit
    and step.highest == (min(coefficient, 0) + limit) * unit - 1
}

pub spec fn are_steps_of(steps: [Step], stages: [Stage]) -> Bool {
  steps.size == stages.size and every k in 0..steps.size { is_step_of(steps[k], stages[k]) }
}

pub proof fn lane_is_exact(steps: [Step], stages: [Stage], input: Width, x: Int) {
  require are_steps_of(steps, stages), fits(x, input.bits), stays_in_range(steps, x)
  claim value_of(lane_after(steps, x)) == exact_value(stages, 0, x)
  claim every k in 0..stages.size { stage_fits(stages, k, 0, input, x) }
  claim stages.is_empty() or fits(exact_value(stages, 0, x), stages[0].width.bits)

  if steps.is_empty() { return }
  lane_is_exact(steps[1..], stages[1..], input, x)
  previous = exact_value(stages[1..], 0, x)
  step_is_exact(steps[0], stages[0], lane_after(steps[1..], x), x)
  if stages.size > 1 {
    product_has_room(stages[0], previous, stages[1].width, x, input)
  }
}

proof fn step_is_exact(step: Step, stage: Stage, lane: Int, x: Int) {
  require Int.min_value() <= lane <= Int.max_value(), fits(x, 32), is_step_of(step, stage)
  require step.lowest <= sum_of(lane, x, step.addend) <= step.highest
  claim sum_fits(stage, 0, value_of(lane), x)
  claim value_of(step.shifted(sum_of(lane, x, step.addend)))
    == exact_term(stage, value_of(lane), x) + stage.coefficients[0]

  product = value_of(lane) * x
  prove -(1 << 62) <= product <= 1 << 62
  prove -(1 << 61) <= step.addend <= 1 << 61 by { cases stage.shift }
  sum = product + step.addend
  prove sum_of(lane, x, step.addend) == sum
  term = (product + exact_bias(stage)).floor_div(1 << stage.shift)
  prove sum.floor_div(1 << stage.shift) == term + stage.coefficients[0] by { cases stage.shift }
  prove fits(term, stage.width.bits) and fits(term + stage.coefficients[0], stage.width.bits) by {
    cases stage.shift
  }

  prove value_of(step.shifted(sum)) == sum.floor_div(1 << stage.shift) by { cases stage.shift }
}
