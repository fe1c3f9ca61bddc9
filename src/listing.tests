import ./interpreter { Overflow, run_c }
import ./routine { Rounding, Shift, Stage }
import ./samples { RoutineSeed }
import ./sensor { Reading }

test "a routine with each kind of stage" {
  stages: List<Stage> = [
    Stage { width: :wide, coefficients: [1_363_148_800], shift: 16, rounding: :nearest },
    Stage { width: :wide, coefficients: [-7] },
    Stage { width: :narrow, coefficients: [300], shift: 17 },
    Stage { width: :narrow, coefficients: [-25_600] },
  ]
  expect c_source(Routine { input: :narrow, stages }).lines()[4..] == [
    "// Takes a reading from 0 to 1048575, and returns degrees Celsius times 2^20.",
    "int32_t temperature(int32_t reading) \{",
    "  int16_t x = (int16_t)((reading >> 4) - 32768);                         // units of 2^-15",
    "  int16_t a3 = -25600;                                                   // units of 2^-8",
    "  int16_t a2 = (int16_t)(((int32_t)a3 * x) >> 17) + 300;                 // units of 2^-6",
    "  int32_t a1 = (int32_t)((int32_t)a2 * x) - 7;                           // units of 2^-21",
    "  int32_t a0 = (int32_t)(((int64_t)a1 * x + 32768) >> 16) + 1363148800;  // units of 2^-20",
    "  return a0;",
    "}",
  ]
}

test "the printed C computes what was checked, with no overflow" (
  seed: RoutineSeed,
  reading: Reading,
) {
  routine = seed.routine()
  for tried in [reading, sensor.reading_count / 2 + reading % 64 - 32] {
    if routine.run(tried) is some(value) { expect run_c(c_source(routine), tried) == value }
  }
}

test "tables come first, from the highest coefficient down" {
  stages: List<Stage> = [
    Stage { width: :wide, coefficients: [70_000, -1], shift: 3, rounding: :nearest },
    Stage { width: :narrow, coefficients: [-5, 0] },
  ]
  routine = Routine { input: :narrow, stages, segment_bits: 1 }
  expect c_source(routine).lines()[4..] == [
    "static const int16_t c1[2] = \{",
    "  -5, 0,",
    "};",
    "",
    "static const int32_t c0[2] = \{",
    "  70000, -1,",
    "};",
    "",
    "// Takes a reading from 0 to 1048575, and returns degrees Celsius times 2^20.",
    "int32_t temperature(int32_t reading) \{",
    "  int16_t i = (int16_t)(reading >> 19);                        // the segment",
    "  int16_t x = (int16_t)(((reading & 524287) >> 3) - 32768);    // units of 2^-15",
    "  int16_t a1 = c1[i];                                          // units of 2^-8",
    "  int32_t a0 = (int32_t)(((int32_t)a1 * x + 4) >> 3) + c0[i];  // units of 2^-20",
    "  return a0;",
    "}",
  ]
}

test "printed tables are read as they were checked, up to each end of a segment" (
  seed: RoutineSeed,
  segment_bits: SegmentBits,
  reading: Reading,
) {
  routine = seed.segmented(segment_bits)
  (source, size) = (c_source(routine), sensor.reading_count >> segment_bits)
  first = reading.round_down(size)
  for tried in [Int(reading), first, first + size - 1, first + size / 2 + reading % 64 - 32] {
    if routine.run(tried) is some(value) { expect run_c(source, tried) == value }
  }
}

// The proof takes c.stet's word for what C means. This asks an interpreter that shares none of it,
// where C's types matter most.
test "the printed C is right at the ends of each width" {
  (input, first_width, width) = (each(Width.all), each(Width.all), each(Width.all))
  for first in ends_of(first_width) {
    for coefficient in ends_of(width) {
      for shift in [0, 1, 15, 16, 30] {
        for rounding in Rounding.all {
          last = Stage { width, coefficients: [coefficient], shift: Shift(shift), rounding }
          check_ends(Routine {
            input,
            stages: [last, Stage { width: first_width, coefficients: [first] }],
          })
        }
      }
    }
  }
}

fn ends_of(width: Width) -> [i32; 5] { [i32(-width.limit()), -1, 0, 1, i32(width.limit() - 1)] }

fn check_ends(routine: Routine) {
  source = c_source(routine)
  for reading in [0, 524_287, 524_288, 524_304, 1_048_575] {
    if routine.run(reading) is some(value) {
      expect run_c(source, reading) == value
    } else {
      expect run_c(source, reading) fails Overflow {}
    }
  }
}

// The proof relies on this.
test "a listing won't compile unless >> rounds down" {
  constant = Routine { input: :narrow, stages: [Stage { width: :narrow, coefficients: [0] }] }
  expect c_source(constant).lines()[..4] == [
    "#include <stdint.h>",
    "",
    `_Static_assert((INT32_C(-3) >> 1) == -2 && (INT64_C(-3) >> 1) == -2, ">> must round down");`,
    "",
  ]
}
