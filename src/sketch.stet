// The reference curve as cubic pieces, each with a measured bound on how far out it is. It's much
// smaller than a table and quicker than the formula, and it says which few readings need that.
import ./sensor { Reading, celsius, exact_ticks, max_ticks, reading_count, tick_bits }

pub const piece_size = 1024
pub const piece_count = reading_count / piece_size

// Covers the rounding of a few float operations on temperatures, each under 2^-41 °C.
const rounding_slack = 1e-10

// In ticks. A piece rises by under 4 °C, which is under 2^30 of these.
const rise_step = 1 << 15

pub type PieceNumber = Int where 0 <= it < piece_count
type Column = [F64; piece_count]

// Item p of each array belongs to piece p. The terms are in degrees, and in powers of `place`.
// The `where` is tested on every reading as the program is built, and the audit's proof rests on
// it.
pub data Sketch { terms: [Column; 4], slack: Column }
  where every reading in 0..reading_count { is_bracketed(terms, slack, reading) }

pub const curve = draw()

// Maps a piece's readings onto -1..1.
pub inline fn place(offset: F64) -> F64 { (offset + 0.5) / F64(piece_size / 2) - 1.0 }

pub data Piece { terms: [F64; 4], slack: F64 }

pub inline fn Sketch.piece(self, number: PieceNumber) -> Piece { piece_of(@terms, @slack, number) }

inline fn piece_of(terms: [Column; 4], slack: Column, number: PieceNumber) -> Piece {
  Piece {
    terms: [terms[0][number], terms[1][number], terms[2][number], terms[3][number]],
    slack: slack[number],
  }
}

pub inline fn Piece.estimate(self, at: F64) -> F64 {
  @terms[3].mul_add(at, @terms[2]).mul_add(at, @terms[1]).mul_add(at, @terms[0])
}

// The reference is at least `below(offset)` at that offset, and at most `above(offset)`. As the
// curve rises, those also bound a run of readings by its first and its last.
pub inline fn Piece.below(self, offset: i32) -> Int { @ticks_near(offset) - @margin() }

pub inline fn Piece.above(self, offset: i32) -> Int { @ticks_near(offset) + @margin() }

// Vectors only convert floats to 31 bits, so just the rise from the piece's middle is converted.
inline fn Piece.ticks_near(self, offset: i32) -> Int {
  at = place(F64(offset))
  rise = @terms[3].mul_add(at, @terms[2]).mul_add(at, @terms[1]) * at
  steps = (rise * F64((1 << tick_bits) / rise_step)).to_int_clamped(-(1 << 30), 1 << 30)
  in_ticks(@terms[0]) + steps * rise_step
}

inline fn Piece.margin(self) -> Int { in_ticks(@slack) + rise_step }

inline fn in_ticks(degrees: F64) -> Int {
  (degrees * F64(1 << tick_bits)).to_int_clamped(0, max_ticks)
}

fn is_bracketed(terms: [Column; 4], slack: Column, reading: Reading) -> Bool {
  piece = piece_of(terms, slack, reading / piece_size)
  (offset, ticks) = (i32(reading % piece_size), sensor.ticks_at(reading))
  first = offset / 16 * 16
  piece.below(offset) <= ticks <= piece.above(offset)
    and piece.below(first) <= ticks <= piece.above(first + 15)
}

// What the `where` says, of a reading that's one of `sharing` that share an x.
pub proof fn brackets(sketch: Sketch, reading: Reading, sharing: Int) {
  require sharing == 1 or sharing == 16
  claim sketch.piece(reading / piece_size).below(i32(reading % piece_size / sharing * sharing))
    <= exact_ticks(reading)
  claim exact_ticks(reading) <= sketch.piece(reading / piece_size)
    .above(i32(reading % piece_size / sharing * sharing + sharing - 1))
}

fn draw() -> Sketch {
  var terms = [[0.0; piece_count]; 4], slack = [0.0; piece_count]
  for number in 0..piece_count {
    first = number * piece_size
    piece = Piece { terms: interpolate(first), slack: 0.0 }
    var furthest = 0.0
    for offset in 0..piece_size {
      furthest = max(furthest, (piece.estimate(place(F64(offset))) - celsius(first + offset)).abs())
    }

    for power, term in piece.terms { terms[power][number] = term }
    slack[number] = furthest + rounding_slack
  }

  Sketch { terms, slack }
}

// Returns the cubic through the readings nearest a piece's four Chebyshev points. Those are in
// mirrored pairs, so its even and odd parts are each a line in the square of the place.
fn interpolate(first: Reading) -> [F64; 4] {
  (outer, inner) = (mirrored(first, 38), mirrored(first, 316))
  square = (outer.even - inner.even) / (outer.square - inner.square)
  cube = (outer.odd - inner.odd) / (outer.square - inner.square)
  [inner.even - square * inner.square, inner.odd - cube * inner.square, square, cube]
}

data Mirrored { square: F64, even: F64, odd: F64 }

fn mirrored(first: Reading, offset: Size) -> Mirrored {
  at = place(F64(offset))
  (near, far) = (celsius(first + offset), celsius(first + piece_size - 1 - offset))
  Mirrored { square: at * at, even: (near + far) / 2.0, odd: (near - far) / (2.0 * at) }
}
