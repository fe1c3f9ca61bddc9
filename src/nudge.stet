// Moves a routine's coefficients among their neighbors on the grids, to win back accuracy.
import ./accuracy { ErrorTicks }
import ./grids
import ./polynomial
import ./routine { Routine }
import ./sensor { Curve, tick_bits }
import ./trouble { Trouble }

// A wide coefficient's grid is so fine that single steps would get nowhere. So moves start at about
// a sixteenth of the error, and then shrink.
const move_sizes = [1.0 / 16.0, 1.0 / 64.0, 1.0 / 256.0]
const max_sweeps = 4

// How many units to add to each coefficient.
type Move = List<Int>

// Lowers the routine's worst error on the troublesome readings, which starts at `error`, and
// returns the new one. Only the coefficients change, so the cost doesn't.
pub fn improve(
  edit routine: Routine,
  error: ErrorTicks,
  edit trouble: Trouble,
  curve: Curve,
) -> ErrorTicks {
  var least = error, candidate = copy routine
  for size in move_sizes {
    moves = neighborhood(routine, size * F64(least).ldexp(-tick_bits))
    for _ in 0..max_sweeps {
      before = least
      for move in moves {
        if apply(move, routine, edit candidate)
            and trouble.worst_below(least, candidate, curve) is some(lower) {
          least = lower
          swap(edit routine, edit candidate)
        }
      }

      if least == before { break }
    }
  }

  least
}

// Returns false if a coefficient would overflow.
fn apply(move: Move, routine: Routine, edit candidate: Routine) -> Bool {
  for k, stage in routine.stages {
    candidate.stages[k].coefficient = i32.of(stage.coefficient + move[k]) else return false
  }

  true
}

// Returns each single move up and down, and each pair of them. One move alone often lowers one peak
// of the error only to raise another.
fn neighborhood(routine: Routine, degrees: F64) -> List<Move> {
  fraction_bits = grids.fraction_bits(routine)
  singles = List
    .filled_by(fraction_bits.size, k => k)
    .filter_map(k => single_move(k, degrees, fraction_bits))
  var moves = List<Move>()
  for i, single in singles {
    for sign in [1, -1] {
      moves.push(single.map(count => sign * count))
      for other in singles[..i] {
        for other_sign in [1, -1] {
          moves.push(List.filled_by(single.size, k => sign * single[k] + other_sign * other[k]))
        }
      }
    }
  }

  moves
}

// Raises coefficient k by at least one unit, with the lower ones following in the shape of a
// Chebyshev polynomial, so that the result changes by about this many degrees.
fn single_move(k: Size, degrees: F64, fraction_bits: [Int]) -> Move? {
  units = max(degrees.ldexp(max(k - 1, 0) + fraction_bits[k]).round(), 1.0)
  var change = polynomial.monic_chebyshev(k).map(share => share * units.ldexp(-fraction_bits[k]))
  change.grow_to(fraction_bits.size, 0.0)
  (try grids.snap(change, fraction_bits)).map(count => Int(count))
}
