import ./polynomial

test "every reading is within its piece's slack, which is tiny" {
  for piece in 0..piece_count {
    terms = curve.terms.map(column => column[piece])
    expect curve.slack[piece] < 1e-7
    for offset in 0..piece_size {
      estimate = polynomial.evaluate(terms, (F64(offset) - 511.5) / 512.0)
      expect (estimate - celsius(piece * piece_size + offset)).abs() < curve.slack[piece]
    }
  }
}
