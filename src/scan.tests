import ./grids { Layout }
import ./remez
import ./routine { Rounding, Width }
import ./samples { RoutineSeed }

const sample_size = 4096
type SampleNumber = Int where 0 <= it < reading_count / sample_size

fn plain_worst_in(routine: Routine, start: Reading, references: [Ticks]) -> Reading {
  var worst = start, largest = 0
  for i, reference in references {
    value = routine.run(start + i) else return start + i
    ticks = Int(value) * if routine.result_width() is :narrow { 1 << 39 } else { 1 << 23 }
    error = (ticks - reference).abs()
    if error > largest { (worst, largest) = (start + i, error) }
  }

  worst
}

// These follow the routine to within a unit or so, so a result that's wrong anywhere would stand
// out as the worst. A negative result is out of a reference's range, and gets only the noise.
fn close_references(routine: Routine, start: Reading) -> List<Ticks> {
  unit = accuracy.ticks_per_unit(routine.result_width())
  List.filled_by(sample_size, i => {
    value = max(Int(routine.run(start + i) else 0), 0)
    Ticks(value * unit + (i * 7919 + start) % 4093 * (unit / 16_384))
  })
}

test "the vector scan agrees with the plain one" (seed: RoutineSeed, number: SampleNumber) {
  routine = seed.routine()
  for start in [number * sample_size, reading_count / 2] {
    references = close_references(routine, start)
    expect worst_in(routine, start, references) == plain_worst_in(routine, start, references)
  }
}

test "both scans put an overflow at the very same reading" {
  width = each(Width.all)
  direction = each(-1, 1)

  // The coefficient decides whether the sum or the shifted term is the first to overflow.
  coefficient = i32(each(-1, 0, 1) * 100)
  shift: Shift = each(0, 1, 5)
  slope = direction * ((width.limit() << shift) / 3000)
  routine = Routine {
    input: :wide,
    stages: [
      Stage { width, coefficient, shift, rounding: each(Rounding.all) },
      Stage { width: :wide, coefficient: i32(slope) },
    ],
  }

  start = reading_count / 2
  references = close_references(routine, start)
  expected = plain_worst_in(routine, start, references)
  expect routine.run(expected) is none and worst_in(routine, start, references) == expected
}

test "a block may end on a width's limit, but not one past it" {
  width = each(Width.all)
  (slope, edge) = each((1, width.limit() - 1), (-1, -width.limit()))
  excess = each(0, 1)
  stages: List<Stage> = [
    Stage { width: :narrow, coefficient: i32(slope) },
    Stage { width, coefficient: i32(edge + slope * (excess - (block_size - 1))) },
  ]
  var results = [i32(0); block_size]
  expect run_block(stages.filter_map(stage => Step.of(stage)), 0, edit results) == (excess == 0)
}

test "a scan finds the reading that the audit does" {
  curve = sensor.reference_curve()
  layout = Layout { input: :narrow, narrow_stages: 5, last_rounding: :nearest }
  routine = grids.round(remez.fit(9, sensor.celsius).coefficients, layout) else panic("refused")
  expect accuracy.audit(routine, curve) is some(worst)
    and worst_readings(routine, curve).has(worst.reading)
}
