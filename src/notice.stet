// What the user is told about their trim, if it did more than move the constant term.
import io
import ./cost { have_same_shape }
import ./routine { Routine }

// In these, none stands for a refusal.
pub spec fn is_swapped(untrimmed: Routine?, given: Routine?) -> Bool {
  untrimmed is some(a) and given is some(b) and not is_same_but_for_constant(a, b)
}

pub spec fn is_rescaled(untrimmed: Routine?, given: Routine?) -> Bool {
  untrimmed is some(a) and given is some(b) and a.stages[0].width != b.stages[0].width
}

spec fn is_same_but_for_constant(a: Routine, b: Routine) -> Bool {
  have_same_shape(a, b)
    and every k in 1..a.stages.size { a.stages[k].coefficient == b.stages[k].coefficient }
    and every k in 1..a.tables.size { a.tables[k] == b.tables[k] }
}

pub spec fn has_told_of_swap() -> Bool { has_said("pyrofit: the trim brought a different routine") }

pub spec fn has_warned_of_units() -> Bool {
  has_said("pyrofit: warning: the result's units changed")
}

spec fn has_said(opening: [u8]) -> Bool {
  any io.print_error(line) returned _ {
    line.size >= opening.size and every i, byte in opening { line.bytes[i] == byte }
  }
}
