// The readings that are known to be troublesome. Trying these first drops nearly every bad
// candidate after a few readings, instead of a million.
import masks
import ./accuracy { ErrorTicks }
import ./lanes { Row, Step, lane_count }
import ./routine { Width, dropped_bits, x_at }
import ./sensor { Reading, Ticks }

// This many readings are tried together.
const batch_rows = 4
const batch_size = batch_rows * lane_count

// Each reading is held as its x and its reference. The lists are whole batches, so there are
// repeats after the known ones. The order only affects speed.
pub type Trouble {
  input: Width,
  known: Set<Reading> = Set(),
  xs: List<Int> = [],
  references: List<Int> = [],
}

// Starts with a fit's peaks. A narrow x is furthest out at the first and last of the readings that
// share it, so those are added too.
pub fn Trouble.new(input: Width, peaks: [Reading]) -> Trouble {
  require peaks.size > 0

  sharing = 1 << dropped_bits(:narrow)
  var trouble = Trouble { input }
  for peak in peaks {
    first = peak.round_down(sharing)
    for reading in [peak, Reading(first), Reading(first + sharing - 1)] {
      trouble.learn(reading, sensor.ticks_at(reading))
    }
  }

  trouble
}

pub fn Trouble.learn(edit self, reading: Reading, reference: Ticks) {
  at = @known.size
  if not @known.add(reading) { return }
  x = Int(x_at(@input, reading))
  if at == @xs.size {
    @xs.grow_by(batch_size, x)
    @references.grow_by(batch_size, reference)
  }

  (@xs[at], @references[at]) = (x, reference)
}

pub inline fn Trouble.first_xs(self) -> Row { lanes.row_at(@xs, 0) }

pub inline fn Trouble.first_references(self) -> Row { lanes.row_at(@references, 0) }

// Returns a routine's worst error on these readings, or none at the first batch in which one
// overflows or reaches the bound. That reading moves to the front.
pub simd fn Trouble.worst_below(edit self, bound: Int, steps: [Step], width: Width) -> ErrorTicks? {
  var worst = [0; lane_count]
  for at in 0..@xs.size by batch_size {
    (batch_xs, references) = (@xs[at..at + batch_size], @references[at..at + batch_size])
    var xs = [[0; lane_count]; batch_rows], errors = [0; batch_size]
    for row in 0..batch_rows {
      for lane in 0..lane_count { xs[row][lane] = batch_xs[row * lane_count + lane] }
    }

    (values, strain) = lanes.run_checked(steps, xs)
    for row in 0..batch_rows {
      for lane in 0..lane_count {
        i = row * lane_count + lane
        errors[i] = lanes.error_of(values[row][lane], width, references[i])
        worst[lane] = max(worst[lane], errors[i])
      }
    }

    var signs = copy strain
    for lane in 0..lane_count { signs[lane] |= bound -% 1 -% worst[lane] }
    if lanes.any_negative(signs) {
      highest = lanes.largest(worst)
      if highest >= bound {
        @promote(at + masks.first_set_bit(masks.bitmask_x32(i => errors[i] == highest)))
      }

      return none
    }
  }

  lanes.largest(worst)
}

fn Trouble.promote(edit self, at: Size) {
  require at < @known.size

  (x, reference) = (@xs[at], @references[at])
  @xs.copy_items(0, 1, at)
  @references.copy_items(0, 1, at)
  (@xs[0], @references[0]) = (x, reference)
}
