// Returns slope * x / 2^shift + offset.
fn line(slope: i32, shift: Shift, rounding: Rounding, offset: i32, width: Width) -> Routine {
  Routine {
    input: :wide,
    stages: [
      Stage { width, coefficients: [offset], shift, rounding },
      Stage { width: :wide, coefficients: [slope] },
    ],
  }
}

const middle = reading_count / 2

test "x is the reading, centered on zero" {
  expect x_at(:wide, 0) == -524_288 and x_at(:wide, reading_count - 1) == 524_287
  expect x_at(:narrow, 0) == -32_768 and x_at(:narrow, reading_count - 1) == 32_767
  expect x_at(:narrow, middle - 1) == -1 and x_at(:narrow, middle + 15) == 0
}

test "a shift rounds down, or to the nearest with ties going up" {
  offsets = [-3, -2, -1, 1, 2, 3]
  down = line(1, 2, :down, 0, :narrow)
  nearest = line(1, 2, :nearest, 0, :narrow)
  expect offsets.filter_map(x => down.run(middle + x)) == [-1, -1, -1, 0, 0, 0]
  expect offsets.filter_map(x => nearest.run(middle + x)) == [-1, 0, 0, 0, 1, 1]
}

test "a sum may reach its width's limits, and no further" {
  high = line(1, 0, :down, 32_766, :narrow)
  expect high.run(middle + 1) == 32_767 and high.run(middle + 2) is none
  low = line(1, 0, :down, -2_147_483_647, :wide)
  expect low.run(middle - 1) == -2_147_483_648 and low.run(middle - 2) is none
}

test "an overflow counts even if the sum would be back in range" {
  expect line(1, 0, :down, -30_000, :narrow).run(middle + 40_000) is none
  expect line(1, 0, :down, 40_000, :narrow).run(middle - 30_000) is none
}

test "a segment's x is centered, and only drops bits where there are over 65,536 readings" {
  cases: List<(Width, SegmentBits, Int, Int)> = [
    (:narrow, 1, 32_768, 8),
    (:narrow, 3, 32_768, 2),
    (:narrow, 4, 32_768, 1),
    (:narrow, 5, 16_384, 1),
    (:narrow, 10, 512, 1),
    (:wide, 1, 262_144, 1),
    (:wide, 10, 512, 1),
  ]
  (input, bits, half, sharing) = each(cases)
  size = reading_count >> bits
  for first in 0..reading_count by size {
    expect x_at(input, first, bits) == -half and x_at(input, first + size - 1, bits) == half - 1
    expect x_at(input, first + size / 2 + sharing - 1, bits) == 0
    expect x_at(input, first + size / 2 + sharing, bits) == 1
  }
}

test "each segment has its own coefficients, from its first reading to its last" {
  stages: List<Stage> = [
    Stage { width: :wide, coefficients: [5, 7] },
    Stage { width: :wide, coefficients: [1, -2] },
  ]
  halves = Routine { input: :wide, stages, segment_bits: 1 }
  readings: List<Reading> = [0, middle - 1, middle, reading_count - 1]
  expect readings.filter_map(reading => halves.run(reading))
    == [5 - 262_144, 5 + 262_143, 7 + 2 * 262_144, 7 - 2 * 262_143]
}
