// Moves a routine's coefficients among their neighbors on the grids, to win back accuracy.
//
// A sweep tries each single move up and down, and after each, its pairs with the moves below it.
// One move alone often lowers one peak of the error only to raise another. Any candidate that does
// better is taken at once. plain.tests has the version that tries them one at a time.
import masks
import ./accuracy { ErrorTicks }
import ./cost { exact_cycles }
import ./lanes { Frame, Row, Step, lane_count }
import ./moves { Moves, row_coefficients }
import ./routine { Routine, Width }
import ./sensor { tick_bits }
import ./trouble { Trouble }

// A wide coefficient's grid is so fine that single steps would get nowhere. So moves start at about
// a sixteenth of the error, and then shrink.
const move_sizes = [1.0 / 16.0, 1.0 / 64.0, 1.0 / 256.0]
const max_sweeps = 4

// Lowers the routine's worst error on the troublesome readings, which starts at `error`, and
// returns the new one. Only the coefficients change, so the cost doesn't.
pub fn improve(edit routine: Routine, error: ErrorTicks, edit trouble: Trouble) -> ErrorTicks {
  claim exact_cycles(routine) == exact_cycles(old routine)
  claim routine.stages.size == (old routine).stages.size
  claim routine.segment_bits == (old routine).segment_bits

  var descent = Descent.new(routine, error)
  for size in move_sizes {
    moves = Moves.new(routine, size * F64(descent.least).ldexp(-tick_bits))

    // Once every candidate has failed since the last gain, they'd all fail again.
    var end = 2 * routine.stages.size
    for _ in 0..max_sweeps { end = descent.sweep(moves, end, edit trouble) else break }
  }

  for k, edit stage in routine.stages {
    stage.coefficients[0] = i32(descent.steps[k].addend >> stage.shift)
  }

  proof cost.coefficients_cost_nothing(routine, old routine)
  descent.least
}

// A turn is one move and its pairs. Candidates are first screened on one row of the most
// troublesome readings, which few get past.
type Descent {
  steps: List<Step>,  // the best routine so far
  least: ErrorTicks,  // its error
  width: Width,
  frames: List<Frame>,
  trial: List<Step>,  // scratch space for a candidate

  // These describe the routine after the turn's move, which its pairs all start from.
  addends: List<Int>,
  entering: List<Row>,  // the value that each stage multiplies, for each reading of the screen

  xs: Row = [0; lane_count],
  references: Row = [0; lane_count],
  is_stale: Bool = true,  // The routine or the screen may have changed since those were made.
}

fn Descent.new(routine: Routine, error: ErrorTicks) -> Descent {
  steps = lanes.steps_of(routine) else panic("a routine that has an error doesn't overflow")
  Descent {
    least: error,
    width: routine.result_width(),
    frames: routine.stages.map(stage => Frame.of(stage)),
    addends: List.filled(steps.size, 0),
    entering: List.filled(steps.size, [0; lane_count]),
    trial: steps,
    steps,
  }
}

// Takes the turns before `end`, and the rest too if any of those gains. Returns the end of the last
// turn that gained.
simd fn Descent.sweep(edit self, moves: Moves, end: Size, edit trouble: Trouble) -> Size? {
  var gained: Size? = none
  @is_stale = true
  for move in 0..2 * @steps.size {
    if move >= end and gained is none { break }
    if ((moves.usable >> move) & 1) == 0 { continue }

    before = @least
    if @prepare(moves, move, trouble) { _ = @try_candidate(moves, move, none, edit trouble) }
    @try_pairs(moves, move, edit trouble)
    if @least < before { gained = move + 1 }
  }

  gained
}

inline fn Descent.try_pairs(edit self, moves: Moves, move: Size, edit trouble: Trouble) {
  lower = moves.usable & ((u64(1) << move.round_down(2)) - 1)
  var others = lower
  while others != 0 {
    // Each pass takes the lowest row of moves that's left.
    if @is_stale { _ = @prepare(moves, move, trouble) }
    first = masks.first_set_bit(others).round_down(lane_count)
    top = min(first / 2 + row_coefficients, move / 2)
    var survivors = others & (@screen(moves.row_of(first)[..top]) << first)
    others &= ~(u64(0xff) << first)
    while survivors != 0 {
      other = masks.first_set_bit(survivors)
      survivors = masks.clear_first_set_bit(survivors)
      if @try_candidate(moves, move, other, edit trouble) {
        // The rest of this row were screened against the routine that's just been replaced.
        others = lower & ~((u64(2) << other) - 1)
        break
      }
    }
  }
}

// Runs the turn's move on the screen, and returns whether it gets past. Turns go up through the
// stages, so those above the move's are as the last turn left them, unless that's stale.
inline fn Descent.prepare(edit self, moves: Moves, move: Size, trouble: Trouble) -> Bool {
  top = if @is_stale { @steps.size } else { move / 2 + 1 }
  if @is_stale {
    (@xs, @references, @is_stale) = (trouble.first_xs(), trouble.first_references(), false)
  }

  (changes, xs, moved_lane) = (moves.row_of(move)[..top], @xs, move % lane_count)
  edit addends = @addends[..top]
  edit entering = @entering[..top]
  var values = entering[top - 1]
  for k, step in reverse @steps[..top] {
    addend = step.addend +% changes[k][moved_lane]
    (entering[k], addends[k]) = (values, addend)
    for lane in 0..lane_count {
      values[lane] = step.shifted(lanes.sum_of(values[lane], xs[lane], addend))
    }
  }

  var errors = [0; lane_count]
  for lane in 0..lane_count {
    errors[lane] = lanes.error_of(values[lane], @width, @references[lane])
  }

  lanes.below(errors, @least) == 0xff
}

// Tries a row of second moves, which change only the lowest stages, and returns a bit for each that
// gets past the screen. An overflow may get past, but nothing that could gain is held back.
inline fn Descent.screen(self, changes: [Row]) -> u64 {
  top = changes.size
  (addends, entering) = (@addends[..top], @entering[top - 1][..])

  // Each row is one reading, and each lane one move.
  var values = [[0; lane_count]; lane_count], xs = [[0; lane_count]; lane_count]
  for row in 0..lane_count {
    for lane in 0..lane_count {
      (values[row][lane], xs[row][lane]) = (entering[row], @xs[row])
    }
  }

  for k, step in reverse @steps[..top] {
    var addend = [0; lane_count]
    for lane in 0..lane_count { addend[lane] = addends[k] +% changes[k][lane] }
    for row in 0..lane_count {
      for lane in 0..lane_count {
        sum = lanes.sum_of(values[row][lane], xs[row][lane], addend[lane])
        values[row][lane] = step.shifted(sum)
      }
    }
  }

  var worst = [0; lane_count]
  for row in 0..lane_count {
    for lane in 0..lane_count {
      worst[lane] = max(worst[lane], lanes.error_of(values[row][lane], @width, @references[row]))
    }
  }

  lanes.below(worst, @least)
}

// Measures the turn's move, with another if there is one, on all the troublesome readings. Takes
// that candidate and returns true if it's better.
fn Descent.try_candidate(
  edit self,
  moves: Moves,
  move: Size,
  other: Size?,
  edit trouble: Trouble,
) -> Bool {
  @is_stale = true
  count = @steps.size
  (steps, frames) = (@steps[..count], @frames[..count])
  (first, first_lane) = (moves.row_of(move)[..count], move % lane_count)
  second_move = other else move
  (second, second_lane) = (moves.row_of(second_move)[..count], second_move % lane_count)
  mask = if other is none { 0 } else { -1 }
  edit trial = @trial[..count]
  for k in 0..count {
    addend = steps[k].addend +% first[k][first_lane] +% (second[k][second_lane] & mask)
    trial[k] = frames[k].step(addend) else return false
  }

  @least = trouble.worst_below(@least, @trial, @width) else return false
  swap(edit @steps, edit @trial)
  true
}
