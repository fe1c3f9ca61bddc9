import ./plain
import ./routine { Shift, Stage }
import ./samples { NearStart }

// Its result counts sixteenths, and a shift of 15 keeps the same grid.
fn with_shifts(shifts: [Shift]) -> Routine {
  stages = shifts.map(shift => Stage { width: :narrow, coefficients: [0], shift })
  Routine { input: :narrow, stages }
}

// Returns how many units a move adds to each coefficient.
fn counts(routine: Routine, moves: Moves, move: Size) -> List<Int> {
  List.filled_by(routine.stages.size, k => {
    moves.row_of(move)[k][move % lane_count] >> routine.stages[k].shift
  })
}

test "the smallest move is one unit of a grid" {
  routine = with_shifts([14, 15, 0])
  expect counts(routine, Moves.new(routine, 0.0), 0) == [1, 0, 0]
  expect counts(routine, Moves.new(routine, 0.0), 4) == [-1, 0, 1]
}

test "the moves are the plain ones" (near: NearStart, halvings: u8) {
  routine = near.routine()
  degrees = F64(3000).ldexp(-Int(halvings % 32))
  moves = Moves.new(routine, degrees)
  for k in 0..routine.stages.size {
    expected = plain.single_move(k, degrees, grids.fraction_bits(routine))
    expect ((moves.usable >> (2 * k)) & 3) == if expected is none { 0 } else { 3 }
    if expected is some(up) {
      expect counts(routine, moves, 2 * k) == up
      expect counts(routine, moves, 2 * k + 1) == up.map(count => -count)
    }
  }
}
