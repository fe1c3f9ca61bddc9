import ./cost
import ./grids { Layout }
import ./remez { Fit }
import ./routine { Stage }

fn rounded(fit: Fit, narrow_stages: Size) -> Routine {
  layout = Layout { input: :narrow, narrow_stages, last_rounding: :down }
  grids.round(fit.coefficients, layout) else panic("the layout was refused")
}

fn known_error(routine: Routine, edit trouble: Trouble, curve: Curve) -> ErrorTicks {
  trouble.worst_below(Int.max_value(), routine, curve) else panic("the routine overflows")
}

test "nudging lowers the error, says by how much, and leaves the cost alone" {
  curve = sensor.reference_curve()
  fit = remez.fit(11, sensor.celsius)
  start = rounded(fit, each(0, 6, 12))
  var trouble = Trouble.new(fit.peaks), routine = copy start
  before = known_error(start, edit trouble, curve)
  after = improve(edit routine, before, edit trouble, curve)
  expect after < before and after == known_error(routine, edit trouble, curve)
  expect cost.cycles(routine) == cost.cycles(start)
}

test "it finds its way back from a coefficient that was knocked off" {
  curve = sensor.reference_curve()
  fit = remez.fit(3, sensor.celsius)
  var trouble = Trouble.new(fit.peaks), routine = rounded(fit, 4)
  routine.stages[0].coefficient += each(-16, 16)
  knocked = known_error(routine, edit trouble, curve)
  after = improve(edit routine, knocked, edit trouble, curve)
  expect F64(after).ldexp(-tick_bits) < fit.error + 0.15
}

test "the smallest move is one unit of a grid" {
  expect single_move(0, 0.0, [4, 4, 4]) == [1, 0, 0]
  expect single_move(2, 0.0, [5, 4, 4]) == [-1, 0, 1]
}

test "a move that would overflow a coefficient is passed over" {
  routine = Routine { input: :wide, stages: [Stage { width: :wide, coefficient: 1 << 30 }] }
  var candidate = copy routine
  expect apply([(1 << 30) - 1], routine, edit candidate)
  expect not apply([1 << 30], routine, edit candidate)
}

test "a pair of moves may add up to more than 32 bits" {
  stages: List<Stage> = [
    Stage { width: :wide, coefficient: 0, shift: 19 },
    Stage { width: :wide, coefficient: 0, shift: 17 },
    Stage { width: :wide, coefficient: 0 },
  ]
  expect neighborhood(Routine { input: :wide, stages }, 1500.0).has([-3000 << 20, 0, 3000 << 18])
}
