// Where the search may start: each degree's fit, in each layout. These depend only on the sensor,
// so they're worked out when the program is built.
import ./cost
import ./grids { Layout }
import ./remez { Fit }
import ./routine { Routine }
import ./sensor

// The coefficients grow with the degree, so their grids get coarser. Well before this degree, that
// loses more accuracy in 32 bits than the better fit gains.
pub const max_degree = 30

pub const fits = List.filled_by(max_degree + 1, degree => remez.fit(degree, sensor.celsius))

// Of two that cost the same, the one with the lower degree comes first.
pub const cheapest_first = all_starts()

pub data Start { degree: u8, layout: Layout, cycles: u16 }

pub fn Start.fit(self) -> read Fit { fits[@degree] }

pub fn Start.routine(self) -> Routine {
  grids.round(@fit().coefficients, @layout) else panic("a start's layout suits its fit")
}

fn all_starts() -> List<Start> {
  var starts = List<Start>()
  for degree, fit in fits {
    for layout in grids.layouts(degree) {
      routine = grids.round(fit.coefficients, layout) else continue

      // With nothing to round, this would repeat the layout that rounds down.
      if layout.last_rounding is :nearest and routine.stages[0].bias() == 0 { continue }
      starts.push(Start { degree: u8(degree), layout, cycles: u16(cost.cycles(routine)) })
    }
  }

  starts.sort_by(start => start.cycles)
  starts
}
