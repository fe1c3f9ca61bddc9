import ./plain
import ./routine { Stage }

fn find(tolerance: Degrees, allowed: TableBytes) -> Found {
  cheapest(starts.ranking, tolerance, allowed) else panic("nothing is within {tolerance}")
}

test "it does as well as the ticket's plain fits" {
  set_time_limit(120s)
  targets: List<(Degrees, TableBytes, Int)> = [
    (0.1, 64, 73),
    (0.1, 256, 35),
    (0.1, 1024, 17),
    (0.01, 512, 47),
    (0.01, 1024, 29),
    (0.001, 4096, 29),
    (0.0001, 4096, 46),
  ]
  (tolerance, allowed, cycles) = each(targets)
  Found { routine, worst } = find(tolerance, allowed)
  expect cost.cycles(routine) <= cycles and cost.table_bytes(routine) <= allowed
  expect plain.audit(routine) == worst and worst.error <= tolerance
}

test "an error that equals the tolerance passes, and so do tables that fill the budget" {
  set_time_limit(120s)
  expect cost.price(find(0.083202, 1024).routine) == (17, 1024, 1)
  expect cost.price(find(0.083201, 65_536).routine) == (17, 2048, 1)
  expect cost.cycles(find(0.083202, 1023).routine) > 17
}

// A line in 16 segments also takes 17 cycles, and has the lower degree.
test "a routine with no tables wins a tie in cycles" {
  set_time_limit(120s)
  expect cost.price(find(33.744626, 64).routine) == (17, 0, 2)
  expect cost.price(find(33.744625, 64).routine) == (17, 64, 1)
}

test "a routine that gets past the troublesome readings can still fail on the last" {
  stages = List.filled(2, Stage { width: :wide, coefficient: 0 })
  excess = each(i32(0), 1)
  tables: List<List<i32>> = [[1000 << 20, i32.max_value() - 262_143 + excess], [0, 1]]
  routine = Routine { input: :wide, stages, segment_bits: 1, tables }
  expect (worst_if_within(1000, routine) is none) == (excess > 0)
  expect worst_if_within(400, routine) is none
}
