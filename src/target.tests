import ./routine { Stage }

test "the reading that fails an audit is learned, and spares the next one" {
  stages = [Stage { width: :narrow, coefficients: [16_000, 23_212] }]
  halves = Routine { input: :narrow, stages, segment_bits: 1 }
  var suspects: List<Reading> = [0]
  for _ in 0..2 {
    expect Target { tolerance: 301 }.judge(halves, edit suspects) is none
    expect suspects == [524_287, 0]
  }

  expect Target { tolerance: 302 }.judge(halves, edit suspects) is not none
}
