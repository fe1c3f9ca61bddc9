import ./accuracy

test "at degree 0, an entry is the nearest to halfway between its segment's ends" {
  bits = each(1..=max_segment_bits)
  size = segment_size(bits)
  constants = rounded(fit_each(bits, 0), :narrow, bits)
  expect Width.all.all(width => constants.any(routine => routine.result_width() == width))
  for routine in constants {
    unit = accuracy.ticks_per_unit(routine.result_width())
    for segment, entry in routine.stages[0].coefficients {
      ends = sensor.ticks_at(segment * size) + sensor.ticks_at(segment * size + size - 1)
      expect (2 * unit * entry - ends).abs() < unit
    }
  }
}

fn widest_error(fits: [Fit], input: Width, segment_bits: SegmentBits) -> F64 {
  F64(accuracy.audit(rounded(fits, input, segment_bits)[0], 0)?.error else panic("it overflows"))
}

test "wide arithmetic keeps nearly all of the coldest segment's accuracy" {
  (bits, degree) = each((1, 9), (4, 3), (10, 1))
  fits = fit_each(bits, degree)
  expect widest_error(fits, :wide, bits).is_near(fits[0].error, 3e-6)
}

// The curve rises by just over 0.003 degrees a reading at its steepest.
test "a narrow x stands for the middle of the readings that share it" {
  (bits, readings_out) = each((1, 3.5), (2, 1.5), (3, 0.5))
  fits = fit_each(bits, 14)
  expect widest_error(fits, :narrow, bits) < fits[0].error + 0.0032 * readings_out
}

test "every number of segments is offered, from degree 0 until the fit is as good as exact" {
  var degrees = List.filled(max_segment_bits, Set<Int>())
  for routine in cheapest_first() { _ = degrees[routine.segment_bits - 1].add(routine.degree()) }
  for n, offered in degrees {
    top = offered.size - 1
    expect offered.all(degree => degree <= top)
    expect top == max_degree or fit_each(n + 1, top)[0].error < 1e-8
  }
}
