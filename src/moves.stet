// The ways to move one of a routine's coefficients. Each raises or lowers it by at least one unit,
// with the lower ones following in the shape of a Chebyshev polynomial.
import ./grids
import ./lanes { FloatRow, Row, lane_count }
import ./polynomial
import ./routine { Routine }

// Move 2k raises coefficient k, and move 2k + 1 lowers it. A row has a move in each lane.
pub const row_coefficients = lane_count / 2

// A set of moves is a u64. That's room for every degree that the search tries.
const max_stages = 32

const chebyshev = chebyshev_table()

fn chebyshev_table() -> [[F64; max_stages]; max_stages] {
  var shares = [[0.0; max_stages]; max_stages]
  for degree in 0..max_stages {
    for power, share in polynomial.monic_chebyshev(degree) { shares[degree][power] = share }
  }

  shares
}

pub type Moves {
  stage_count: Size,
  pub readonly usable: u64,  // A move isn't usable if it needs more than 32 bits.
  changes: List<Row>,
}

// Each move changes the result by about this many degrees.
pub simd fn Moves.new(routine: Routine, degrees: F64) -> Moves {
  require routine.stages.size <= max_stages

  stage_count = routine.stages.size
  var per_degree = [0.0; max_stages], units = [0.0; max_stages], leading = [0.0; max_stages]
  for k, grid in grids.fraction_bits(routine) {
    (per_degree[k], units[k]) = (F64(1).ldexp(grid), F64(1).ldexp(-grid))
    leading[k] = max((degrees * per_degree[k] * F64(1 << max(k - 1, 0))).round(), 1.0) * units[k]
  }

  var changes = List.filled(stage_count.ceil_div(row_coefficients) * stage_count, [0; lane_count])
  var usable = u64.max_value() >> (64 - 2 * stage_count), wanted = [[0.0; lane_count]; max_stages]
  for first in 0..stage_count by row_coefficients {
    top = min(first + row_coefficients, stage_count)
    for power in 0..top {
      for i in 0..row_coefficients {
        change = chebyshev[first + i][power] * leading[first + i]
        (wanted[power][2 * i], wanted[power][2 * i + 1]) = (change, -change)
      }
    }

    // This is `grids.snap`, for a row of moves at once.
    edit row = changes.chunk(first / row_coefficients, stage_count)
    var is_too_large = [false; lane_count]
    for k in reverse 0..top {
      (shift, unit, scale) = (routine.stages[k].shift, units[k], per_degree[k])
      var added: FloatRow = [0.0; lane_count], change = [0; lane_count]
      for lane in 0..lane_count {
        count = (wanted[k][lane] * scale).round()
        raised = if lane % 2 == 0 { count } else { -count }
        is_too_large[lane] |= raised < F64(i32.min_value()) or raised > F64(i32.max_value())
        change[lane] = count.to_int_clamped(-(1 << 31), 1 << 31) <<% shift
        added[lane] = count * unit - wanted[k][lane]
      }

      row[k] = change
      for power in k % 2..k by 2 {
        share = chebyshev[k][power]
        for lane in 0..lane_count { wanted[power][lane] += added[lane] * share }
      }
    }

    for lane in 0..lane_count { usable &= ~(u64(is_too_large[lane]) << (2 * first + lane)) }
  }

  Moves { stage_count, usable, changes }
}

// Item k says what each move in this one's row adds to stage k's addend.
pub inline fn Moves.row_of(self, move: Size) -> [Row] {
  @changes.chunk(move / lane_count, @stage_count)
}
