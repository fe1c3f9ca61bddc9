// Where the search may start: each degree's fit, in each layout. These depend only on the sensor,
// so they're worked out when the program is built.
import ./accuracy { ErrorTicks }
import ./cost { exact_cycles }
import ./grids { Layout }
import ./remez { Fit }
import ./routine { Routine, Width }
import ./lanes
import ./sensor
import ./trouble { Trouble }

// The coefficients grow with the degree, so their grids get coarser. Well before this degree, that
// loses more accuracy in 32 bits than the better fit gains.
pub const max_degree = 30

pub const fits = List.filled_by(max_degree + 1, degree => remez.fit(degree, sensor.celsius))

pub const ranking = Ranking { cheapest_first: all_starts() }

// Of two that cost the same, the one with the lower degree comes first. The search's proof rests on
// the `where`, which is tested as the program is built.
pub data Ranking { cheapest_first: List<Start> }
  where every j in 0..cheapest_first.size {
    every i in 0..j { cheapest_first[i].price() <= cheapest_first[j].price() }
  }

// The error is the worst on the readings that are troublesome from the start. The search's proof
// rests on the `where`, which is tested on every start as the program is built.
pub data Start { degree: u8, layout: Layout, cycles: u16, error: ErrorTicks }
  where is_listed_truly(degree, layout, cycles)

fn Start.price(self) -> (u16, u8) { (@cycles, @degree) }

pub fn Start.fit(self) -> read Fit { fits[@degree] }

pub fn Start.routine(self) -> Routine {
  claim is_priced_as(result, self)

  rounded(@degree, @layout) else panic("a start's layout suits its fit")
}

fn rounded(degree: u8, layout: Layout) -> Routine? {
  grids.round((try fits.get(degree)).coefficients, layout)
}

fn is_listed_truly(degree: u8, layout: Layout, cycles: u16) -> Bool {
  rounded(degree, layout) is some(routine)
    and routine.degree() == degree
    and cost.cycles(routine) == cycles
}

pub spec fn is_priced_as(routine: Routine, start: Start) -> Bool {
  exact_cycles(routine) == start.cycles
    and routine.stages.size == start.degree + 1
    and routine.segment_bits == 0
}

fn all_starts() -> List<Start> {
  var starts = List<Start>()
  for degree in 0..=max_degree {
    for input in Width.all { starts.append(starts_of(u8(degree), input)) }
  }

  starts.sort_by(start => start.cycles)
  starts
}

// Leaves out the layouts that don't suit the fit, or that overflow from the start.
fn starts_of(degree: u8, input: Width) -> List<Start> {
  centered = grids.Centered.new([fits[degree].coefficients], input)
  var starts = List<Start>(), known = Trouble.new(input, fits[degree].peaks)
  for layout in grids.layouts(degree) {
    if layout.input != input { continue }
    routine = centered.round(layout) else continue

    // With nothing to round, this would repeat the layout that rounds down.
    if layout.last_rounding is :nearest and routine.stages[0].bias() == 0 { continue }

    steps = lanes.steps_of(routine) else continue
    error = known.worst_below(Int.max_value(), steps, routine.result_width()) else continue
    starts.push(Start { degree, layout, cycles: u16(cost.cycles(routine)), error })
  }

  starts
}
