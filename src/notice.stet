// What the user is told about their trim, if it did more than move the constant term.
import io
import ./cost { have_same_shape }
import ./routine { Routine }
import ./search { TableBytes }
import ./starts { Ranking }
import ./target { Target }

// Searches again with no trim, and compares that with the answer, which is none for a refusal.
pub fn tell_of_trim(ranking: Ranking, target: Target, allowed: TableBytes, answer: Routine?) {
  // With no trim there's nothing to compare, and so no second search.
  if target.trim == 0 { return }
  untrimmed = search.cheapest(ranking, Target { ..target, trim: 0 }, allowed) else return
  tell_changes(untrimmed.routine, answer)
}

fn tell_changes(untrimmed: Routine, answer: Routine?) {
  claim has_told(untrimmed, answer)

  given = answer else {
    io.print_error("pyrofit: with no trim, a routine was found (cycles: {cost.cycles(untrimmed)})")
    return
  }

  if without_constant(untrimmed) == without_constant(given) { return }
  cycles = "{cost.cycles(untrimmed)} with no trim, {cost.cycles(given)} with it"
  io.print_error("pyrofit: the trim brought a different routine (cycles: {cycles})")

  if untrimmed.result_width() == given.result_width() { return }
  scales = "{scale(untrimmed)} with no trim, {scale(given)} with it"
  io.print_error("pyrofit: warning: the result's units changed (degrees times {scales})")
}

fn without_constant(take routine: Routine) -> Routine {
  routine.stages[0].coefficients.fill(0)
  routine
}

fn scale(routine: Routine) -> Text { "2^{routine.result_width().result_fraction_bits()}" }

// The rest of this file says what has to be told, and what counts as telling it.

// The user is told whenever the trim changed more than the constant term, and only then. A refusal
// mentions the trim exactly when there'd have been a routine without it.
//
// In these three, none stands for a refusal.
pub spec fn has_told(untrimmed: Routine?, given: Routine?) -> Bool {
  has_told_of_swap() == is_swapped(untrimmed, given)
    and has_warned_of_units() == is_rescaled(untrimmed, given)
    and has_blamed_trim() == (untrimmed is not none and given is none)
}

spec fn is_swapped(untrimmed: Routine?, given: Routine?) -> Bool {
  untrimmed is some(a) and given is some(b) and not is_same_but_for_constant(a, b)
}

spec fn is_rescaled(untrimmed: Routine?, given: Routine?) -> Bool {
  untrimmed is some(a) and given is some(b) and a.stages[0].width != b.stages[0].width
}

spec fn is_same_but_for_constant(a: Routine, b: Routine) -> Bool {
  have_same_shape(a, b)
    and every k in 1..a.stages.size { a.stages[k].coefficients == b.stages[k].coefficients }
}

spec fn has_told_of_swap() -> Bool { has_said("pyrofit: the trim brought a different routine") }

spec fn has_warned_of_units() -> Bool { has_said("pyrofit: warning: the result's units changed") }

spec fn has_blamed_trim() -> Bool { has_said("pyrofit: with no trim, a routine was found") }

spec fn has_said(opening: [u8]) -> Bool {
  any io.print_error(line) returned _ {
    line.size >= opening.size and every i, byte in opening { line.bytes[i] == byte }
  }
}
