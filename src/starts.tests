import ./plain
import ./samples { NearStart }

test "the starts are in order of cost, and then of degree" {
  expect ranking.cheapest_first.map(start => (start.cycles, start.degree)).is_sorted()
  for start in ranking.cheapest_first { expect cost.cycles(start.routine()) == start.cycles }
}

// So a higher degree can only beat a lower one's wider layouts, and never its cheapest.
test "each degree has a start, and its cheapest costs more than the one before" {
  firsts = List.filled_by(max_degree + 1, degree => {
    ranking.cheapest_first.first_where(start => start.degree == degree)?.cycles
      else panic("it has none")
  })

  for degree in 1..firsts.size { expect firsts[degree] > firsts[degree - 1] }
}

test "a start's error is the plain one" (near: NearStart) {
  start = near.start()
  var known = plain.first_known(start.fit().peaks)
  expect plain.worst_below(Int.max_value(), start.routine(), edit known) == start.error
}
