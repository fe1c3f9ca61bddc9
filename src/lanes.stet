// A routine's stages, rearranged for vectors.
//
// A value is the low 32 bits of a 64-bit lane, and the rest of the lane is ignored. So a step is
// three instructions, and its shift can be unsigned, which is the only 64-bit kind that AVX2 has.
// Nothing here wraps unless a stage overflows, and `Step.strain` shows when one does.
import ./routine { Routine, Shift, Stage, Width }

pub const lane_count = 8

// The ticks in a unit of a wide result. A narrow one's unit is 16 bits larger.
const wide_unit = 1 << 23

pub type Row = [Int; lane_count]
pub type FloatRow = [F64; lane_count]

// The coefficient is added before the shift, along with the bias. A sum from `lowest` to `highest`
// is one for which both the shifted term and the stage's value fit.
pub data Step { addend: Int, shift: Shift, lowest: Int, highest: Int }

// What a stage's step keeps, whatever its coefficient. The limit is scaled like an addend.
pub data Frame { bias: u32, shift: Shift, limit: Int where 0 < it <= 1 << 61 }

pub fn Frame.of(stage: Stage) -> Frame {
  Frame {
    bias: u32(stage.bias()),
    shift: stage.shift,
    limit: stage.width.limit() * (1 << stage.shift),
  }
}

// Returns none if the coefficient itself overflows.
pub inline fn Frame.step(self, addend: Int) -> Step? {
  scaled = addend - @bias
  if scaled < -@limit or scaled >= @limit { return none }
  Step {
    addend,
    shift: @shift,
    lowest: max(scaled, 0) - @limit,
    highest: min(scaled, 0) + @limit - 1,
  }
}

pub fn Step.of(stage: Stage) -> Step? {
  Frame.of(stage).step(Int(stage.coefficient) * (1 << stage.shift) + stage.bias())
}

// Item k is stage k, so the last runs first.
pub fn steps_of(routine: Routine) -> List<Step>? {
  var steps = List<Step>()
  steps.reserve(routine.stages.size)
  for stage in routine.stages { steps.push(try Step.of(stage)) }
  steps
}

pub inline fn value_of(lane: Int) -> Int { Int(i32.wrap(lane)) }

pub inline fn sum_of(previous: Int, x: Int, addend: Int) -> Int {
  value_of(previous) * value_of(x) +% addend
}

pub inline fn Step.shifted(self, sum: Int) -> Int { Int.wrap(u64.wrap(sum) >> @shift) }

// This is negative if the sums from `least` to `most` include one that overflows.
pub inline fn Step.strain(self, least: Int, most: Int) -> Int {
  (least -% @lowest) | (@highest -% most)
}

// Returns each x's result, which is meaningless if a stage overflows.
pub inline fn run<rows>(steps: [Step], xs: [Row; rows]) -> [Row; rows] {
  var values = [[0; lane_count]; rows]
  for step in reverse steps {
    for row in 0..rows {
      for lane in 0..lane_count {
        values[row][lane] = step.shifted(sum_of(values[row][lane], xs[row][lane], step.addend))
      }
    }
  }

  values
}

// Like `run`, but it also returns a row in which a lane is negative if any of its xs overflows.
pub inline fn run_checked<rows>(steps: [Step], xs: [Row; rows]) -> ([Row; rows], Row) {
  var values = [[0; lane_count]; rows], strain = [0; lane_count]
  for step in reverse steps {
    var least = [0; lane_count], most = [0; lane_count]
    for row in 0..rows {
      for lane in 0..lane_count {
        sum = sum_of(values[row][lane], xs[row][lane], step.addend)
        least[lane] = if row == 0 { sum } else { min(least[lane], sum) }
        most[lane] = if row == 0 { sum } else { max(most[lane], sum) }
        values[row][lane] = step.shifted(sum)
      }
    }

    for lane in 0..lane_count { strain[lane] |= step.strain(least[lane], most[lane]) }
  }

  (values, strain)
}

// Returns a bit for each lane that's below the bound.
pub inline fn below(row: Row, bound: Int) -> u8 {
  var bits: u8 = 0
  for lane in 0..lane_count {
    bits |= if row[lane] < bound { u8(1) << lane } else { 0 }
  }

  bits
}

pub inline fn any_negative(row: Row) -> Bool { below(row, 0) != 0 }

pub inline fn row_at(items: [Int], at: Size) -> Row {
  var row = [0; lane_count]
  row.copy_from(items[at..at + lane_count])
  row
}

// Returns consecutive numbers.
pub inline fn counting<rows>(first: Int) -> [Row; rows] {
  var numbers = [[0; lane_count]; rows]
  for row in 0..rows {
    for lane in 0..lane_count { numbers[row][lane] = first +% (row * lane_count + lane) }
  }

  numbers
}

pub inline fn largest(row: Row) -> Int {
  var most = Int.min_value()
  for lane in 0..lane_count { most = max(most, row[lane]) }
  most
}

// If the result fits its width, this is within 2^54 of 0, as a reference is.
pub inline fn ticks_of(lane: Int, width: Width) -> Int {
  (value_of(lane) * wide_unit) <<% (if width is :narrow { 16 } else { 0 })
}

pub inline fn error_of(lane: Int, width: Width, reference: Int) -> Int {
  ticks = ticks_of(lane, width)
  max(ticks -% reference, reference -% ticks)
}
