import ./routine { Stage }
import ./samples { NearStart, RoutineSeed }

type Piece = Int where 0 <= it <= piece_count - lane_count

fn check_bounds(routine: Routine, first_piece: Piece) {
  envelope = Envelope.new(routine)
  risks = envelope.overflow_risks(first_piece * piece_size, piece_size)
  gaps = envelope.gaps(first_piece)
  sharing = 1 << dropped_bits(routine.input)
  for lane in 0..lane_count {
    piece = first_piece + lane
    terms = sketch.curve.terms.map(column => column[piece])
    for offset in 0..piece_size by sharing {
      value = routine.run(piece * piece_size + offset) else {
        expect risks[lane] > 0.0
        continue
      }

      place = sketch.place(F64(offset) + F64(sharing - 1) / 2.0)
      degrees = F64(value).ldexp(-routine.result_width().result_fraction_bits())
      gap = degrees - polynomial.evaluate(terms, place)
      expect (gap - gaps.level[lane] - gaps.slope[lane] * place).abs() <= gaps.stray[lane] + 1e-11
    }
  }
}

test "any routine stays inside its envelope" (seed: RoutineSeed, piece: Piece) {
  for first in [piece, piece_count / 2 - 4] { check_bounds(seed.routine(), first) }
}

test "a fitted routine stays inside its envelope" (near: NearStart, piece: Piece) {
  for first in [0, piece] { check_bounds(near.routine(), first) }
}

test "a coefficient that overflows is a risk, even where the term and the sum fit" {
  stages: List<Stage> = [
    Stage { width: :narrow, coefficients: [0], shift: 6, rounding: :nearest },
    Stage { width: :narrow, coefficients: [-33732], shift: 3, rounding: :nearest },
    Stage { width: :wide, coefficients: [2006] },
  ]
  for first in [0, piece_count / 2 - 4] { check_bounds(Routine { input: :narrow, stages }, first) }
}
