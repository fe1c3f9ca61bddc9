import ./routine { Stage }

test "each operation is charged by its words" {
  load = Stage { width: :narrow, coefficient: 1 }
  narrow = Stage { width: :narrow, coefficient: 1, shift: 15 }
  widening = Stage { width: :wide, coefficient: 1 }
  rounded = Stage { width: :wide, coefficient: 1, shift: 15, rounding: :nearest }

  // A constant has no use for x.
  expect cycles(Routine { input: :narrow, stages: [load] }) == 1

  // It takes 3 cycles to make a narrow x, and 1 to load the first coefficient.
  expect cycles(Routine { input: :narrow, stages: [narrow, load] }) == 4 + (4 + 2 + 1)
  expect cycles(Routine { input: :narrow, stages: [rounded, widening, load] })
    == 4 + (4 + 2) + (8 + 3 + 3 + 2)

  // A wide x takes 2.
  expect cycles(Routine { input: :wide, stages: [rounded, widening] }) == 4 + (16 + 4 + 4 + 2)
}
