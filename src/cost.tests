import ./routine { SegmentBits, Stage }

test "each operation is charged by its words" {
  load = Stage { width: :narrow, coefficients: [1] }
  narrow = Stage { width: :narrow, coefficients: [1], shift: 15 }
  widening = Stage { width: :wide, coefficients: [1] }
  rounded = Stage { width: :wide, coefficients: [1], shift: 15, rounding: :nearest }

  // A constant has no use for x.
  expect cycles(Routine { input: :narrow, stages: [load] }) == 1

  // It takes 3 cycles to make a narrow x, and 1 to load the first coefficient.
  expect cycles(Routine { input: :narrow, stages: [narrow, load] }) == 4 + (4 + 2 + 1)
  expect cycles(Routine { input: :narrow, stages: [rounded, widening, load] })
    == 4 + (4 + 2) + (8 + 3 + 3 + 2)

  // A wide x takes 2.
  expect cycles(Routine { input: :wide, stages: [rounded, widening] }) == 4 + (16 + 4 + 4 + 2)
}

fn cycles_and_bytes(input: Width, segment_bits: SegmentBits, shapes: [Stage]) -> (Int, Int) {
  coefficients = List.filled(1 << segment_bits, i32(0))
  stages = shapes.map(shape => Stage { ..shape, coefficients })
  routine = Routine { input, stages, segment_bits }
  (cycles(routine), table_bytes(routine))
}

test "segments are charged for picking one, masking and reading tables" {
  (narrow, wide) =
    (Stage { width: :narrow, coefficients: [0] }, Stage { width: :wide, coefficients: [0] })
  line = [Stage { ..narrow, shift: 17 }, narrow]
  expect table_bytes(Routine { input: :narrow, stages: copy line[..] }) == 0

  expect cycles_and_bytes(each(Width.all), 1, [narrow]) == (5, 4)
  expect cycles_and_bytes(:narrow, 10, [wide]) == (8, 4096)
  expect cycles_and_bytes(:narrow, 6, line) == (17, 256)
  expect cycles_and_bytes(:narrow, 6, [wide, narrow]) == (2 + 3 + 3 + (4 + 2 + 4), 384)

  // Only segments of over 65,536 readings make a narrow x drop bits.
  expect cycles_and_bytes(:narrow, 4, line) == (17, 64)
  expect cycles_and_bytes(:narrow, 3, line) == (19, 32)
  expect cycles_and_bytes(:wide, 3, line) == (2 + 4 + 3 + (8 + 3 + 1 + 2), 32)
}
