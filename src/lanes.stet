// A routine's stages, rearranged for vectors.
//
// A value is the low 32 bits of a 64-bit lane, and the rest of the lane is ignored. So a step is
// three instructions, and its shift can be unsigned, which is the only 64-bit kind that AVX2 has.
// Nothing here wraps unless a stage overflows, and `Step.strain` shows when one does.
import ./routine { Routine, Shift, Stage, Width }

pub const lane_count = 8

// The ticks in a unit of a wide result. A narrow one's unit is 16 bits larger.
const wide_unit = 1 << 23

pub type Row = [Int; lane_count]
pub type FloatRow = [F64; lane_count]

// The coefficient is added before the shift, along with the bias. A sum from `lowest` to `highest`
// is one for which both the shifted term and the stage's value fit.
pub data Step { addend: Int, shift: Shift, lowest: Int, highest: Int }

// Returns none if the coefficient itself overflows.
pub inline fn Step.of(stage: Stage) -> Step? {
  if not stage.width.holds(stage.coefficient) { return none }
  (limit, unit, coefficient) = (stage.width.limit(), 1 << stage.shift, Int(stage.coefficient))
  Step {
    addend: coefficient * unit + stage.bias(),
    shift: stage.shift,
    lowest: (max(coefficient, 0) - limit) * unit,
    highest: (min(coefficient, 0) + limit) * unit - 1,
  }
}

// Item k is stage k, so the last runs first.
pub fn steps_of(routine: Routine) -> List<Step>? {
  var steps = List<Step>()
  steps.reserve(routine.stages.size)
  for stage in routine.stages { steps.push(try Step.of(stage)) }
  steps
}

pub inline fn value_of(lane: Int) -> Int { Int(i32.wrap(lane)) }

pub inline fn sum_of(previous: Int, x: Int, addend: Int) -> Int {
  value_of(previous) * value_of(x) +% addend
}

pub inline fn Step.shifted(self, sum: Int) -> Int { Int.wrap(u64.wrap(sum) >> @shift) }

// This is negative if the sums from `least` to `most` include one that overflows.
pub inline fn Step.strain(self, least: Int, most: Int) -> Int {
  (least -% @lowest) | (@highest -% most)
}

// Returns each x's result, which is meaningless if a stage overflows.
pub inline fn run<rows>(steps: [Step], xs: [Row; rows]) -> [Row; rows] {
  var values = [[0; lane_count]; rows]
  for step in reverse steps {
    for row in 0..rows {
      for lane in 0..lane_count {
        values[row][lane] = step.shifted(sum_of(values[row][lane], xs[row][lane], step.addend))
      }
    }
  }

  values
}

// Like `run`, but it also returns a row in which a lane is negative if any of its xs overflows.
pub inline fn run_checked<rows>(steps: [Step], xs: [Row; rows]) -> ([Row; rows], Row) {
  var values = [[0; lane_count]; rows], strain = [0; lane_count]
  for step in reverse steps {
    var least = [Int.max_value(); lane_count], most = [Int.min_value(); lane_count]
    for row in 0..rows {
      for lane in 0..lane_count {
        sum = sum_of(values[row][lane], xs[row][lane], step.addend)
        (least[lane], most[lane]) = (min(least[lane], sum), max(most[lane], sum))
        values[row][lane] = step.shifted(sum)
      }
    }

    for lane in 0..lane_count { strain[lane] |= step.strain(least[lane], most[lane]) }
  }

  (values, strain)
}

pub inline fn any_negative(row: Row) -> Bool {
  var signs = 0
  for lane in 0..lane_count { signs |= row[lane] }
  signs < 0
}

// Returns consecutive numbers.
pub inline fn counting<rows>(first: Int) -> [Row; rows] {
  var numbers = [[0; lane_count]; rows]
  for row in 0..rows {
    for lane in 0..lane_count { numbers[row][lane] = first +% (row * lane_count + lane) }
  }

  numbers
}

pub inline fn largest(row: Row) -> Int {
  var most = Int.min_value()
  for lane in 0..lane_count { most = max(most, row[lane]) }
  most
}

// If the result fits its width, this is within 2^54 of 0, as a reference is.
pub inline fn ticks_of(lane: Int, width: Width) -> Int {
  (value_of(lane) * wide_unit) <<% (if width is :narrow { 16 } else { 0 })
}

pub inline fn error_of(lane: Int, width: Width, reference: Int) -> Int {
  ticks = ticks_of(lane, width)
  max(ticks -% reference, reference -% ticks)
}
