import ./cost
import ./grids { Layout }
import ./remez
import ./plain
import ./routine { Stage }
import ./samples { NearStart, RoutineSeed, rounded }
import ./sensor { Reading }

fn narrow_layout(narrow_stages: Size) -> Layout {
  Layout { input: :narrow, narrow_stages, last_rounding: :down }
}

fn known_error(routine: Routine, edit trouble: Trouble) -> ErrorTicks {
  steps = lanes.steps_of(routine) else panic("a coefficient overflows")
  trouble.worst_below(Int.max_value(), steps, routine.result_width()) else panic("it overflows")
}

test "nudging lowers the error, says by how much, and leaves the cost alone" {
  fit = remez.fit(11, sensor.celsius)
  start = rounded(fit.coefficients, narrow_layout(each(0, 6, 12)))
  var trouble = Trouble.new(:narrow, fit.peaks), routine = copy start
  before = known_error(start, edit trouble)
  after = improve(edit routine, before, edit trouble)
  expect after < before and after == known_error(routine, edit trouble)
  expect cost.cycles(routine) == cost.cycles(start)
}

test "it finds its way back from a coefficient that was knocked off" {
  fit = remez.fit(3, sensor.celsius)
  var trouble = Trouble.new(:narrow, fit.peaks)
  var routine = rounded(fit.coefficients, narrow_layout(4))
  routine.stages[0].coefficients[0] += each(-16, 16)
  knocked = known_error(routine, edit trouble)
  after = improve(edit routine, knocked, edit trouble)
  expect F64(after).ldexp(-tick_bits) < fit.error + 0.15
}

fn check_against_plain(start: Routine, peaks: [Reading]) {
  var known = plain.first_known(peaks), trouble = Trouble.new(start.input, peaks)
  error = plain.worst_below(Int.max_value(), start, edit known) else return
  var expected = copy start, routine = copy start
  expect improve(edit routine, error, edit trouble)
    == plain.improve(edit expected, error, edit known)
  expect routine == expected
}

test "it makes the plain version's choices" (near: NearStart, others: [Reading; 12]) {
  check_against_plain(near.routine(), near.start().fit().peaks + others)
}

// These errors are huge, so many of the moves overflow.
test "it makes them for any routine" (seed: RoutineSeed, reading: Reading) {
  for peak in [reading, sensor.reading_count / 2 + reading % 64] {
    check_against_plain(seed.routine(), [peak])
  }
}

test "a move that would overflow a coefficient is passed over" {
  // A lower a1 would raise the result at the cold end, but a1 is as low as it can be.
  stages: List<Stage> = [
    Stage { width: :wide, coefficients: [0], shift: 30 },
    Stage { width: :wide, coefficients: [i32.min_value()] },
  ]
  var routine = Routine { input: :wide, stages }, trouble = Trouble.new(:wide, [0])
  check_against_plain(routine, [0])
  _ = improve(edit routine, known_error(routine, edit trouble), edit trouble)
  expect routine.stages[1].coefficients[0] < 0
}

test "a pair of moves may add up to more than 32 bits" {
  stages: List<Stage> = [
    Stage { width: :wide, coefficients: [0], shift: 19 },
    Stage { width: :wide, coefficients: [0], shift: 17 },
    Stage { width: :wide, coefficients: [0] },
  ]
  routine = Routine { input: :wide, stages }
  moves = Moves.new(routine, 1500.0)
  expect (moves.row_of(4)[0][4] + moves.row_of(1)[0][1]) >> 19 == -3000 << 20

  var descent = Descent.new(routine, Int(1) << 54), trouble = Trouble.new(:wide, [0])
  expect not descent.try_candidate(moves, 4, 1, edit trouble)
}
