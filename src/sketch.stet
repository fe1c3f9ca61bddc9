// The reference curve as cubic pieces, each with a measured bound on how far out it is. It's much
// smaller than a table and quicker than the formula, and it says which few readings need that.
import ./polynomial
import ./sensor { Reading, celsius, reading_count }

pub const piece_size = 1024
pub const piece_count = reading_count / piece_size

// Covers the rounding of a few float operations on temperatures, each under 2^-41 °C.
const rounding_slack = 1e-10

// Item p of each array belongs to piece p. The terms are in degrees, and in powers of `place`.
pub data Sketch { terms: [[F64; piece_count]; 4], slack: [F64; piece_count] }

pub const curve = draw()

// Maps a piece's readings onto -1..1.
pub inline fn place(offset: F64) -> F64 { (offset + 0.5) / F64(piece_size / 2) - 1.0 }

fn draw() -> Sketch {
  var sketch = Sketch { terms: [[0.0; piece_count]; 4], slack: [0.0; piece_count] }
  for piece in 0..piece_count {
    first = piece * piece_size
    terms = interpolate(first)
    var furthest = 0.0
    for offset in 0..piece_size {
      estimate = polynomial.evaluate(terms, place(F64(offset)))
      furthest = max(furthest, (estimate - celsius(first + offset)).abs())
    }

    for power, term in terms { sketch.terms[power][piece] = term }
    sketch.slack[piece] = furthest + rounding_slack
  }

  sketch
}

// Returns the cubic through the readings nearest a piece's four Chebyshev points. Those are in
// mirrored pairs, so its even and odd parts are each a line in the square of the place.
fn interpolate(first: Reading) -> [F64; 4] {
  (outer, inner) = (mirrored(first, 38), mirrored(first, 316))
  square = (outer.even - inner.even) / (outer.square - inner.square)
  cube = (outer.odd - inner.odd) / (outer.square - inner.square)
  [inner.even - square * inner.square, inner.odd - cube * inner.square, square, cube]
}

data Mirrored { square: F64, even: F64, odd: F64 }

fn mirrored(first: Reading, offset: Size) -> Mirrored {
  at = place(F64(offset))
  (near, far) = (celsius(first + offset), celsius(first + piece_size - 1 - offset))
  Mirrored { square: at * at, even: (near + far) / 2.0, odd: (near - far) / (2.0 * at) }
}
