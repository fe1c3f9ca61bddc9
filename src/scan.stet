// Finds a routine's worst reading in each stretch, to learn which ones trouble it.
//
// Three sieves come before the curve's formula. The envelope rules out most blocks of readings. The
// rest are run on vectors, and compared with the sketch. Only the readings that come within the
// sketch's slack of the worst are then measured exactly. scan.tests has the plain version.
import masks
import parallel
import ./accuracy { ErrorTicks }
import ./envelope { Envelope }
import ./lanes { Step, lane_count }
import ./polynomial { larger }
import ./routine { Routine, Width, dropped_bits, x_at }
import ./sensor { Reading, Ticks, reading_count }
import ./sketch { Piece, PieceNumber, piece_size }

// One scan teaches the search about every peak of the error, and not just the highest.
const stretch_count = 64
const stretch_size = reading_count / stretch_count
const stretch_pieces = stretch_size / piece_size

// This many values of x go through each stage together.
const block_rows = 8
const block_size = block_rows * lane_count

pub data Peak { reading: Reading, reference: Ticks, error: ErrorTicks }

// Returns the first of the worst readings in each stretch, or none if any reading overflows.
pub fn peaks(routine: Routine) -> List<Peak>? {
  scan = try Scan.new(routine)
  if scan.overflows() { return none }

  // A narrow x has so few values that it isn't worth waking the other cores.
  if routine.input is :narrow { return List.filled_by(stretch_count, n => scan.peak_in(n)) }
  parallel.filled_by(stretch_count, n => scan.peak_in(n))
}

type Scan {
  input: Width,
  ticks_per_unit: Int,
  degrees_per_unit: F64,
  steps: List<Step>,
  envelope: Envelope,
}

// Returns none if a coefficient overflows.
fn Scan.new(routine: Routine) -> Scan? {
  Scan {
    input: routine.input,
    ticks_per_unit: accuracy.ticks_per_unit(routine.result_width()),
    degrees_per_unit: F64(1).ldexp(-routine.result_width().result_fraction_bits()),
    steps: try lanes.steps_of(routine),
    envelope: Envelope.new(routine),
  }
}

// Each level looks closer at the parts that the one before couldn't clear.
fn Scan.overflows(self) -> Bool {
  for first in 0..reading_count by lane_count * stretch_size {
    for lane, risk in @envelope.overflow_risks(first, stretch_size) {
      if risk > 0.0 and @stretch_overflows(first + lane * stretch_size) { return true }
    }
  }

  false
}

fn Scan.stretch_overflows(self, start: Reading) -> Bool {
  for first in start..start + stretch_size by lane_count * piece_size {
    for lane, risk in @envelope.overflow_risks(first, piece_size) {
      if risk > 0.0 and @piece_overflows(first + lane * piece_size) { return true }
    }
  }

  false
}

simd fn Scan.piece_overflows(self, start: Reading) -> Bool {
  first_x = Int(x_at(@input, start))
  for x in first_x..first_x + (piece_size >> dropped_bits(@input)) by block_size {
    (_, strain) = lanes.run_checked(@steps, lanes.counting<block_rows>(i32(x)))
    if lanes.any_negative(strain) { return true }
  }

  false
}

// The readings that share one x, and a figure in degrees that none of their errors is above.
data Contender { first: Reading, value: Int, ceiling: F64 }

// `floor` is an error that some reading in the stretch is known to reach.
data Contest { floor: F64 = 0.0, contenders: List<Contender> = [] }

// No reading in the stretch may overflow.
fn Scan.peak_in(self, stretch: Size) -> Peak {
  require stretch < stretch_count

  contest = match @input {
    :narrow => @contest<16>(stretch)
    :wide => @contest<1>(stretch)
  }

  var worst: Peak? = none
  for contender in contest.contenders {
    if contender.ceiling < contest.floor { continue }

    // The curve rises, so the worst of the readings that share an x is the first or the last.
    last = contender.first + (1 << dropped_bits(@input)) - 1
    for reading in contender.first..=last by max(last - contender.first, 1) {
      reference = sensor.ticks_at(reading)
      error = (contender.value * @ticks_per_unit - reference).abs()
      if worst is some(peak) and (error, peak.reading) < (peak.error, reading) { continue }
      worst = Peak { reading, reference, error }
    }
  }

  worst else panic("some reading reaches the floor")
}

// `sharing` readings share each value of x.
simd fn Scan.contest<sharing>(self, stretch: Size) -> Contest {
  require stretch < stretch_count

  first_piece = stretch * stretch_pieces
  Survey { levels, slopes, strays, ceilings } = @survey<sharing>(first_piece)

  // Starting from the likeliest piece raises the floor soonest.
  var likeliest = 0, highest = 0.0
  for at in 0..stretch_pieces {
    likeliest = if ceilings[at] > highest { at } else { likeliest }
    highest = larger(highest, ceilings[at])
  }

  // Its line is highest at one end, and the reading there is within the stray of that.
  reach_to_end = 1.0 - F64(sharing) / F64(piece_size)
  var contest = Contest {
    floor: levels[likeliest].abs() + slopes[likeliest].abs() * reach_to_end - strays[likeliest],
  }

  block_readings = block_size * sharing
  reach = F64(block_readings) / F64(piece_size)
  for turn in 0..stretch_pieces {
    at = if turn <= likeliest { likeliest - turn } else { turn }
    if ceilings[at] < contest.floor { continue }
    for offset in 0..piece_size by block_readings {
      middle = sketch.place(F64(offset) + F64(block_readings - 1) / 2.0)
      ceiling = (levels[at] + slopes[at] * middle).abs() + slopes[at].abs() * reach + strays[at]
      if ceiling >= contest.floor { @run_block<sharing>(first_piece + at, offset, edit contest) }
    }
  }

  contest
}

// On each of a stretch's pieces, the signed error is within a stray of `level + slope * place`. So
// no error there is above the ceiling.
data Survey { levels: ByPiece, slopes: ByPiece, strays: ByPiece, ceilings: ByPiece }
type ByPiece = [F64; stretch_pieces]

inline fn Scan.survey<sharing>(self, first_piece: Size) -> Survey {
  require first_piece + stretch_pieces <= sketch.piece_count

  var levels = [0.0; stretch_pieces], slopes = [0.0; stretch_pieces]
  var strays = [0.0; stretch_pieces], ceilings = [0.0; stretch_pieces]
  for row in 0..stretch_pieces / lane_count {
    gaps = @envelope.gaps(first_piece + row * lane_count)
    for lane in 0..lane_count {
      at = row * lane_count + lane
      band = band_of<sharing>(first_piece + at)
      stray = gaps.stray[lane] + band.spread + band.spread_slope.abs() + band.slack
      (levels[at], slopes[at], strays[at]) = (gaps.level[lane], gaps.slope[lane], stray)
      ceilings[at] = gaps.level[lane].abs() + gaps.slope[lane].abs() + stray
    }
  }

  Survey { levels, slopes, strays, ceilings }
}

// A piece of the sketch, as an x sees it. The readings that share the x lie to each side of the
// piece's estimate, by up to `spread + spread_slope * place`, give or take the slack.
data Band { piece: Piece, spread: F64, spread_slope: F64, slack: F64 }

inline fn band_of<sharing>(number: PieceNumber) -> Band {
  piece = sketch.curve.piece(number)
  side = F64(sharing - 1) / F64(piece_size)

  // The spread is the first part of the cubic's change over `side`, and this bounds the rest.
  rest = side * (side * piece.terms[2].abs() + 4.0 * piece.terms[3].abs())
  Band {
    piece,
    spread: side * piece.terms[1],
    spread_slope: side * 2.0 * piece.terms[2],
    slack: piece.slack + rest,
  }
}

inline fn Scan.run_block<sharing>(self, piece: PieceNumber, offset: Size, edit contest: Contest) {
  first = piece * piece_size + offset
  first_x = i32(first / sharing - reading_count / sharing / 2)
  values = lanes.run(@steps, lanes.counting<block_rows>(first_x))

  band = band_of<sharing>(piece)
  first_place = sketch.place(F64(offset) + F64(sharing - 1) / 2.0)
  var results = [i32(0); block_size], errors = [0.0; block_size], largest = [0.0; lane_count]
  for row in 0..block_rows {
    for lane in 0..lane_count {
      i = row * lane_count + lane
      place = first_place + F64(i32(i * sharing)) / F64(piece_size / 2)
      value = i32.wrap(values[row][lane])
      var error = F64(value).mul_add(@degrees_per_unit, -band.piece.estimate(place)).abs()
      if sharing > 1 { error += band.spread_slope.mul_add(place, band.spread) }
      (results[i], errors[i]) = (value, error)
      largest[lane] = larger(largest[lane], error)
    }
  }

  // Most blocks have no contender.
  least = contest.floor - band.slack
  var contends = false
  for lane in 0..lane_count { contends |= largest[lane] >= least }
  if not contends { return }

  for error in largest { contest.floor = larger(contest.floor, error - band.slack) }
  var chosen = masks.bitmask_x64(i => errors[i] + band.slack >= contest.floor)
  while chosen != 0 {
    i = masks.first_set_bit(chosen)
    contest.contenders.push(Contender {
      first: first + i * sharing,
      value: results[i],
      ceiling: errors[i] + band.slack,
    })

    chosen = masks.clear_first_set_bit(chosen)
  }
}
