import ./accuracy { Degrees, Trim }
import ./plain
import ./routine { Stage }

fn find(tolerance: Degrees, allowed: TableBytes, trim: Trim = 0) -> Found {
  cheapest(starts.ranking, Target { tolerance, trim }, allowed)
    else panic("nothing is within {tolerance}")
}

// Each row is a tolerance, a budget, and the most cycles that its routine may take.
test "tables bring the cost down to these limits" {
  set_time_limit(120s)
  limits: List<(Degrees, TableBytes, Int)> = [
    (0.1, 64, 73),
    (0.1, 256, 35),
    (0.1, 1024, 17),
    (0.01, 512, 47),
    (0.01, 1024, 29),
    (0.001, 4096, 29),
    (0.0001, 4096, 46),
  ]
  (tolerance, allowed, cycles) = each(limits)
  Found { routine, worst } = find(tolerance, allowed)
  expect cost.cycles(routine) <= cycles and cost.table_bytes(routine) <= allowed
  expect plain.audit(routine) == worst and worst.error <= tolerance
}

test "an error that equals the tolerance passes, and so do tables that fill the budget" {
  set_time_limit(120s)
  expect cost.price(find(0.083202, 1024).routine) == (17, 1024, 1)
  expect cost.price(find(0.083201, 65_536).routine) == (17, 2048, 1)
  expect cost.cycles(find(0.083202, 1023).routine) > 17
}

// A line in 16 segments also takes 17 cycles, and has the lower degree.
test "a routine with no tables wins a tie in cycles" {
  set_time_limit(120s)
  expect cost.price(find(33.744626, 64).routine) == (17, 0, 2)
  expect cost.price(find(33.744625, 64).routine) == (17, 64, 1)
}

test "a routine that gets past the coldest readings can still fail on the last" {
  excess = each(i32(0), 1)
  stages: List<Stage> = [
    Stage { width: :wide, coefficients: [1000 << 20, i32.max_value() - 262_143 + excess] },
    Stage { width: :wide, coefficients: [0, 1] },
  ]
  routine = Routine { input: :wide, stages, segment_bits: 1 }
  var suspects = coldest_readings()
  expect (Target { tolerance: 1000 }.judge(routine, edit suspects) is none) == (excess > 0)
  expect Target { tolerance: 400 }.judge(routine, edit suspects) is none
}

test "a trim goes into every entry of the constant term's table, and no other" {
  set_time_limit(120s)

  // The first winner has a 32-bit result, and the second a 16-bit one.
  (allowed, units) = each((64, i32(12_945_382)), (256, 198))
  (before, after) = (find(0.1, allowed), find(0.1, allowed, -12.345678))
  var expected = copy before.routine
  for edit entry in expected.stages[0].coefficients { entry -= units }
  expect after.routine == expected and after.worst == plain.audit(expected, -12.345678)
}

// The winner in 8 segments counts sixteenths of a degree, and is 124.3125 °C high at reading 0.
test "a table that the trim's rounding puts out of tolerance gives way to the next" {
  set_time_limit(120s)
  expect cost.price(find(124.3125, 64, 0.0625).routine) == (5, 16, 0)
  found = find(124.3125, 64, 0.062499)
  expect cost.price(found.routine) == (5, 32, 0)
  expect found.worst == plain.audit(found.routine, 0.062499)
}
