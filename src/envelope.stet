// Bounds what a routine can do over a span of readings, without running it on them.
//
// Each stage's value is that of a real polynomial, give or take what the shifts have dropped so
// far. Over a short span, the polynomial is bounded by its Taylor series about the middle.
import ./grids
import ./lanes { FloatRow, lane_count }
import ./polynomial { larger }
import ./routine { Routine, dropped_bits }
import ./sensor { reading_count }
import ./sketch { piece_count, piece_size }

const taylor_terms = 6

// A stage, with its grid's units turned into degrees, and x into a number from -1 to 1.
data RealStage {
  coefficient: F64,  // less what the shift drops on average
  noise: F64,        // how far the shift can be from that average
  middle: F64,       // The stage fits if its value is within `room` of this.
  room: F64,
  tail: F64,  // This bounds the first Taylor coefficient that's left out, anywhere.
}

// The stages are in the order that they run.
pub type Envelope { stages: List<RealStage>, x_offset: F64 }

pub fn Envelope.new(routine: Routine) -> Envelope {
  var stages = List<RealStage>(), majorant = [0.0; taylor_terms + 1]
  stages.reserve(routine.stages.size)
  for k, grid in reverse grids.fraction_bits(routine) {
    stage = routine.stages[k]
    units = stage.coefficients[0]
    (unit, limit, count) = (F64(1).ldexp(-grid), F64(stage.width.limit()), F64(units))
    coefficient = (count - grids.average_loss(stage)) * unit

    // A coefficient that overflows by itself leaves no room at all.
    room = if stage.width.holds(units) { limit - count.abs() / 2.0 - 1.0 } else { -1.0 }

    // No derivative is larger than it would be at 1 if every coefficient were positive.
    for order in reverse 1..=taylor_terms { majorant[order] += majorant[order - 1] }
    majorant[0] += coefficient.abs()

    // This also covers the rounding of the floats here, many times over.
    noise = (0.5 - 0.5 / F64(1 << stage.shift)) * unit + majorant[0] * 4.0 * F64.epsilon()
    stages.push(RealStage {
      coefficient,
      noise,
      middle: count / 2.0 * unit,
      room: room * unit,
      tail: majorant[taylor_terms],
    })
  }

  // A narrow x stands for the middle of its readings.
  Envelope { stages, x_offset: F64(1 << dropped_bits(routine.input)) / F64(reading_count) }
}

// A stage's polynomial about the middle of each of some spans, and how far its value can stray.
data Series { terms: [FloatRow; taylor_terms], noise: FloatRow }

// `reach` is half a span's width.
data Spans { middles: FloatRow, reach: F64 }

inline fn Envelope.spans(self, first_reading: Int, size: Int) -> Spans {
  reach = F64(size) / F64(reading_count)
  first = F64(first_reading) / F64(reading_count / 2) - 1.0 - @x_offset
  var middles = [0.0; lane_count]
  for lane in 0..lane_count { middles[lane] = first + F64(i32(2 * lane + 1)) * reach }
  Spans { middles, reach }
}

inline fn Series.new() -> Series {
  Series { terms: [[0.0; lane_count]; taylor_terms], noise: [0.0; lane_count] }
}

inline fn Series.step(edit self, stage: RealStage, spans: Spans) {
  for order in reverse 1..taylor_terms {
    for lane in 0..lane_count {
      @terms[order][lane] =
        @terms[order][lane].mul_add(spans.middles[lane], @terms[order - 1][lane])
    }
  }

  for lane in 0..lane_count {
    middle = spans.middles[lane]
    @terms[0][lane] = @terms[0][lane].mul_add(middle, stage.coefficient)
    @noise[lane] = @noise[lane].mul_add(middle.abs() + spans.reach, stage.noise)
  }
}

// Looks at 8 spans in a row. A lane is positive unless every stage is sure to fit on its span.
pub simd fn Envelope.overflow_risks(self, first_reading: Int, span_size: Int) -> FloatRow {
  spans = @spans(first_reading, span_size)
  var series = Series.new(), risks = [-1.0; lane_count]
  for stage in @stages {
    series.step(stage, spans)
    var swing = [stage.tail; lane_count]
    for order in reverse 1..taylor_terms {
      for lane in 0..lane_count {
        swing[lane] = swing[lane].mul_add(spans.reach, series.terms[order][lane].abs())
      }
    }

    for lane in 0..lane_count {
      distance = (series.terms[0][lane] - stage.middle).abs() + series.noise[lane]
      risks[lane] = larger(risks[lane], swing[lane].mul_add(spans.reach, distance) - stage.room)
    }
  }

  risks
}

// On each of 8 of the sketch's pieces, the result less the sketch is within `stray` of a line.
pub data Gaps { level: FloatRow, slope: FloatRow, stray: FloatRow }

pub inline fn Envelope.gaps(self, first_piece: Size) -> Gaps {
  require first_piece + lane_count <= piece_count

  spans = @spans(first_piece * piece_size, piece_size)
  var series = Series.new(), tail = 0.0
  for stage in @stages {
    series.step(stage, spans)
    tail = stage.tail
  }

  // Change to powers of the place in the piece, and subtract the sketch.
  var scale = 1.0
  for order in 0..taylor_terms {
    for lane in 0..lane_count { series.terms[order][lane] *= scale }
    scale *= spans.reach
  }

  for order in 0..4 {
    for lane in 0..lane_count {
      series.terms[order][lane] -= sketch.curve.terms[order][first_piece + lane]
    }
  }

  var stray = [0.0; lane_count]
  for lane in 0..lane_count { stray[lane] = series.noise[lane] + tail * scale }
  for order in 2..taylor_terms {
    for lane in 0..lane_count { stray[lane] += series.terms[order][lane].abs() }
  }

  Gaps { level: series.terms[0], slope: series.terms[1], stray }
}
