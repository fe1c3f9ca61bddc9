// The ways to move one of a routine's coefficients, with the lower ones following.
import ./grids
import ./lanes { Row, lane_count }
import ./polynomial
import ./routine { Routine }

// A row holds the moves of this many coefficients, each up and then down.
pub const row_moves = lane_count / 2

// Both lists have a run of items for each move or row of moves, with one item for each stage.
pub type Moves {
  stage_count: Size,
  pub readonly usable: u64 = 0,  // Bits 2k and 2k + 1 are set if coefficient k has a move.
  counts: List<Int>,             // how many units to add to each coefficient
  addends: List<Row>,            // what that adds to each step's addend
}

// Each move changes the result by about this many degrees.
pub fn Moves.new(routine: Routine, degrees: F64) -> Moves {
  require routine.stages.size <= 32

  stage_count = routine.stages.size
  fraction_bits = grids.fraction_bits(routine)
  var moves = Moves {
    stage_count,
    counts: List.filled(stage_count * stage_count, 0),
    addends: List.filled(stage_count.ceil_div(row_moves) * stage_count, [0; lane_count]),
  }

  for k in 0..stage_count {
    counts = single_move(k, degrees, fraction_bits) else continue
    moves.usable |= u64(3) << (2 * k)
    for power, count in counts {
      moves.counts[k * stage_count + power] = count
      addend = Int(count) * (1 << routine.stages[power].shift)
      edit row = moves.addends[k / row_moves * stage_count + power]
      (row[k % row_moves * 2], row[k % row_moves * 2 + 1]) = (addend, -addend)
    }
  }

  moves
}

pub inline fn Moves.counts_of(self, k: Size) -> [Int] { @counts.chunk(k, @stage_count) }

pub inline fn Moves.row_addends(self, row: Size) -> [Row] { @addends.chunk(row, @stage_count) }

// Raises coefficient k by at least one unit, with the lower ones following in the shape of a
// Chebyshev polynomial, so that the result changes by about this many degrees.
fn single_move(k: Size, degrees: F64, fraction_bits: [Int]) -> List<i32>? {
  units = max(degrees.ldexp(max(k - 1, 0) + fraction_bits[k]).round(), 1.0)
  change = polynomial.monic_chebyshev(k).map(share => share * units.ldexp(-fraction_bits[k]))
  grids.snap(change, fraction_bits)
}
