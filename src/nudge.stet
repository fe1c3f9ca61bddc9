// Moves a routine's coefficients among their neighbors on the grids, to win back accuracy.
//
// A sweep tries each single move up and down, and after each, its pairs with the moves below it.
// One move alone often lowers one peak of the error only to raise another. Any candidate that does
// better is taken at once. plain.tests has the version that tries them one at a time.
import masks
import ./accuracy { ErrorTicks }
import ./lanes { Row, Step, lane_count }
import ./moves { Moves, row_moves }
import ./routine { Routine, Stage, Width }
import ./sensor { tick_bits }
import ./trouble { Trouble }

// A wide coefficient's grid is so fine that single steps would get nowhere. So moves start at about
// a sixteenth of the error, and then shrink.
const move_sizes = [1.0 / 16.0, 1.0 / 64.0, 1.0 / 256.0]
const max_sweeps = 4

// Candidates are screened on this many of the most troublesome readings, which few get past.
const screen_size = 8

// Lowers the routine's worst error on the troublesome readings, which starts at `error`, and
// returns the new one. Only the coefficients change, so the cost doesn't.
pub fn improve(edit routine: Routine, error: ErrorTicks, edit trouble: Trouble) -> ErrorTicks {
  var descent = Descent.new(routine, error)
  for size in move_sizes {
    moves = Moves.new(descent.routine, size * F64(descent.least).ldexp(-tick_bits))

    // Once every candidate has failed since the last gain, they'd all fail again.
    var end = 2 * routine.stages.size
    for _ in 0..max_sweeps { end = descent.sweep(moves, end, edit trouble) else break }
  }

  routine = take descent.routine
  descent.least
}

// A turn is one single move and its pairs. Turn 2k moves coefficient k up, and turn 2k + 1 down.
type Descent {
  routine: Routine,
  least: ErrorTicks,
  width: Width,
  steps: List<Step>,
  trial: List<Step>,  // scratch space for a candidate's steps

  // These describe the routine after the turn's single move, which its pairs all start from.
  addends: List<Int>,
  entering: List<Row>,  // the value that each stage multiplies, for each reading of the screen

  // The screen is a copy of the first troublesome readings.
  xs: Row = [0; lane_count],
  references: Row = [0; lane_count],
}

fn Descent.new(take routine: Routine, error: ErrorTicks) -> Descent {
  steps = lanes.steps_of(routine) else panic("a routine that has an error doesn't overflow")
  Descent {
    width: routine.result_width(),
    routine,
    least: error,
    addends: List.filled(steps.size, 0),
    entering: List.filled(steps.size, [0; lane_count]),
    trial: steps,
    steps,
  }
}

// Takes the turns before `end`, and the rest too if any of those gains. Returns the end of the last
// turn that gained.
simd fn Descent.sweep(edit self, moves: Moves, end: Size, edit trouble: Trouble) -> Size? {
  var gained: Size? = none, is_stale = true
  for turn in 0..2 * @steps.size {
    if turn >= end and gained is none { break }
    if ((moves.usable >> turn) & 1) == 0 { continue }

    before = @least
    k = turn / 2
    if @prepare(moves, turn, is_stale, trouble) {
      @try_candidate(moves, turn, none, edit trouble)
      is_stale = true
    } else {
      is_stale = false
    }

    var others = moves.usable & ((u64(1) << (2 * k)) - 1)
    while others != 0 {
      if is_stale {
        _ = @prepare(moves, turn, true, trouble)
        is_stale = false
      }

      first = masks.first_set_bit(others).round_down(lane_count)
      top = min(first / 2 + row_moves, k)
      var survivors = others & (@screen(moves.row_addends(first / lane_count)[..top]) << first)
      others &= ~(u64(0xff) << first)
      while survivors != 0 {
        other = masks.first_set_bit(survivors)
        survivors = masks.clear_first_set_bit(survivors)
        least = @least
        @try_candidate(moves, turn, other, edit trouble)
        is_stale = true
        if @least < least {
          // The rest of this row were screened against the routine that's just been replaced.
          others = moves.usable & ((u64(1) << (2 * k)) - 1) & ~((u64(2) << other) - 1)
          break
        }
      }
    }

    if @least < before { gained = turn + 1 }
  }

  gained
}

// Runs the turn's single move on the screen, and returns whether it gets past. Stages above the
// move's are as the last turn left them, unless that's stale.
inline fn Descent.prepare(
  edit self,
  moves: Moves,
  turn: Size,
  is_stale: Bool,
  trouble: Trouble,
) -> Bool {
  top = if is_stale { @steps.size } else { turn / 2 + 1 }
  if is_stale {
    for lane in 0..lane_count {
      (@xs[lane], @references[lane]) =
        (trouble.xs[..lane_count][lane], trouble.references[..lane_count][lane])
    }
  }

  changes = moves.row_addends(turn / lane_count)[..top]
  steps = @steps[..top]
  edit addends = @addends[..top]
  edit entering = @entering[..top]
  xs = @xs
  var values = entering[top - 1]
  for k in reverse 0..top {
    entering[k] = values
    addend = steps[k].addend +% changes[k][turn % lane_count]
    addends[k] = addend
    for lane in 0..lane_count {
      values[lane] = steps[k].shifted(lanes.sum_of(values[lane], xs[lane], addend))
    }
  }

  var signs = [0; lane_count]
  for lane in 0..lane_count {
    signs[lane] = @least -% 1 -% lanes.error_of(values[lane], @width, @references[lane])
  }

  not lanes.any_negative(signs)
}

// Tries a row of second moves, which change only the first stages, and returns a bit for each that
// gets past the screen. An overflow may get past, but nothing that could gain is held back.
inline fn Descent.screen(self, changes: [Row]) -> u64 {
  top = changes.size
  (steps, addends) = (@steps[..top], @addends[..top])
  var values = [[0; lane_count]; screen_size], xs = [[0; lane_count]; screen_size]
  entering = @entering[top - 1][..]
  for row in 0..screen_size {
    for lane in 0..lane_count {
      (values[row][lane], xs[row][lane]) = (entering[row], @xs[row])
    }
  }

  for k in reverse 0..top {
    var addend = [0; lane_count]
    for lane in 0..lane_count { addend[lane] = addends[k] +% changes[k][lane] }
    for row in 0..screen_size {
      for lane in 0..lane_count {
        values[row][lane] =
          steps[k].shifted(lanes.sum_of(values[row][lane], xs[row][lane], addend[lane]))
      }
    }
  }

  var worst = [0; lane_count]
  for row in 0..screen_size {
    for lane in 0..lane_count {
      worst[lane] = max(worst[lane], lanes.error_of(values[row][lane], @width, @references[row]))
    }
  }

  var survivors: u8 = 0
  for lane in 0..lane_count {
    survivors |= if worst[lane] < @least { u8(1) << lane } else { 0 }
  }

  survivors
}

// Measures a candidate on all the troublesome readings, and takes it if it's better.
fn Descent.try_candidate(edit self, moves: Moves, turn: Size, other: Size?, edit trouble: Trouble) {
  (first, first_sign) = (moves.counts_of(turn / 2), 1 - turn % 2 * 2)
  (second, second_sign) = if other is some(pair) {
    (moves.counts_of(pair / 2), 1 - pair % 2 * 2)
  } else {
    (first, 0)
  }

  top = turn / 2 + 1
  for k, stage in @routine.stages[..top] {
    count = stage.coefficient + first_sign * first[k] + second_sign * second[k]
    @trial[k] = Step.of(Stage { ..stage, coefficient: i32.of(count) else return }) else return
  }

  @trial[top..].copy_from(@steps[top..])
  @least = trouble.worst_below(@least, @trial, @width) else return
  swap(edit @steps, edit @trial)
  for k in 0..top {
    edit stage = @routine.stages[k]
    stage.coefficient = i32(stage.coefficient + first_sign * first[k] + second_sign * second[k])
  }
}
