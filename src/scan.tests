import ./grids { Layout }
import ./plain
import ./routine { Rounding, Shift, Stage }
import ./samples { NearStart, RoutineSeed, rounded_fit }

type Stretch = Int where 0 <= it < stretch_count

fn plain_peak_in(routine: Routine, stretch: Stretch) -> Peak? {
  var worst: Peak? = none
  for reading in stretch * stretch_size..(stretch + 1) * stretch_size {
    value = try routine.run(reading)
    ticks = Int(value) * if routine.result_width() is :narrow { 1 << 39 } else { 1 << 23 }
    reference = sensor.ticks_at(reading)
    error = (ticks - reference).abs()
    if error > (worst?.error else -1) { worst = Peak { reading, reference, error } }
  }

  worst
}

fn fast_peak_in(routine: Routine, stretch: Stretch) -> Peak? {
  scan = try Scan.new(routine)
  if scan.stretch_overflows(stretch * stretch_size) { return none }
  scan.peak_in(stretch)
}

test "the vector scan agrees with the plain one" (seed: RoutineSeed, stretch: Stretch) {
  routine = seed.routine()
  for tried in [stretch, stretch_count / 2] {
    expect fast_peak_in(routine, tried) == plain_peak_in(routine, tried)
  }
}

test "they agree where many readings come close to the worst" (near: NearStart, stretch: Stretch) {
  routine = near.routine()
  expect fast_peak_in(routine, stretch) == plain_peak_in(routine, stretch)
}

test "they agree on every stretch of a routine" {
  (degree, input, narrow_stages) = each((3, Width.wide, 0), (13, :narrow, 9), (24, :wide, 1))
  layout = Layout { input, narrow_stages, last_rounding: :down }
  routine = rounded_fit(degree, layout)
  plain = List.filled_by(stretch_count, n => plain_peak_in(routine, n) else panic("it overflows"))
  expect peaks(routine) == plain
}

test "both scans see an overflow at the very same slope" {
  width = each(Width.all)
  direction = each(-1, 1)

  // The coefficient decides whether the sum or the shifted term is the first to overflow.
  coefficient = i32(each(-1, 0, 1) * 100)
  last = Stage {
    width,
    coefficients: [coefficient],
    shift: Shift(each(0, 1, 5, 15)),
    rounding: each(Rounding.all),
  }

  // A line is furthest out at its ends.
  steepest = (width.limit() << last.shift) / 500_000 + 2
  slope = steepest.partition_point(n => {
    line = sloping(last, direction * n)
    line.run(0) is not none and line.run(reading_count - 1) is not none
  })

  expect peaks(sloping(last, direction * slope)) is none
  expect Scan.new(sloping(last, direction * (slope - 1))) is some(scan) and not scan.overflows()
}

fn sloping(last: Stage, slope: Int) -> Routine {
  Routine { input: :wide, stages: [last, Stage { width: :wide, coefficients: [i32(slope)] }] }
}

test "a scan finds the reading that the audit does" {
  layout = Layout { input: :narrow, narrow_stages: 5, last_rounding: :nearest }
  routine = rounded_fit(9, layout)
  expect plain.audit(routine) is some(worst)
    and peaks(routine) is some(found)
    and found.any(peak => peak.reading == worst.reading)
}
