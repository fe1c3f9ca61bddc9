// The parse tree of a routine's listing, and the proof that C gives it the routine's meaning.
import ./c { Declaration, Expression, Function, Line, Name, Scope, Type, Value }
import ./routine {
  Routine, Stage, Width, exact_bias, exact_result, exact_term, exact_value, exact_x, fits,
  stays_in_width, sum_fits,
}
import ./sensor { Reading, reading_count }

// On every reading that the routine can take, the function returns its result with no overflow,
// whether an int has 16, 32 or 64 bits.
pub spec fn computes(function: Function, routine: Routine) -> Bool {
  every reading in 0..reading_count {
    if stays_in_width(routine, reading) {
      every int: Type {
        c.call(function, reading, int) == exact_result(routine, reading)
      }
    }
  }
}

// It declares x and then each stage's value, in the routine's widths, and returns the last.
pub spec fn is_translation(function: Function, routine: Routine) -> Bool {
  function.result_kind == type_of(routine.stages[0].width)
    and function.answer == :a(0)
    and function.lines.size == line_count(routine)
    and every i, line in function.lines { line.declaration == declaration_at(routine, i) }
}

// A constant needs no x.
pub spec fn line_count(routine: Routine) -> Int {
  if routine.stages.size == 1 { 1 } else { routine.stages.size + 1 }
}

pub spec fn declaration_at(routine: Routine, line: Int) -> Declaration {
  k = line_count(routine) - 1 - line
  if 0 <= k < routine.stages.size {
    Declaration {
      kind: type_of(routine.stages[k].width),
      name: :a(k),
      value: stage_tree(routine, k),
    }
  } else {
    Declaration { kind: type_of(routine.input), name: :x, value: x_tree(routine.input) }
  }
}

pub spec fn type_of(width: Width) -> Type {
  if width is :narrow { :int16 } else { :int32 }
}

pub spec fn x_tree(input: Width) -> Expression {
  if input is :wide {
    return :binary(:variable(:reading), :minus, :number(524_288))
  }

  shifted = Expression.group(:binary(:variable(:reading), :shift_right, :number(4)))
  :cast(:int16, :group(:binary(shifted, :minus, :number(32_768))))
}

pub spec fn stage_tree(routine: Routine, k: Int) -> Expression {
  require 0 <= k < routine.stages.size

  stage = routine.stages[k]
  if k + 1 == routine.stages.size { return load_tree(stage) }
  sum_tree(stage, term_tree(stage, :a(k + 1), routine.stages[k + 1].width, routine.input))
}

spec fn load_tree(stage: Stage) -> Expression {
  if stage.coefficient < 0 {
    :negated(:number(-stage.coefficient))
  } else {
    :number(stage.coefficient)
  }
}

pub spec fn term_tree(stage: Stage, previous: Name, width: Width, input: Width) -> Expression {
  kind: Type = if width is :narrow and input is :narrow { :int32 } else { :int64 }
  var term = Expression.binary(:cast(kind, :variable(previous)), :times, :variable(:x))
  if exact_bias(stage) > 0 { term = :binary(term, :plus, :number(exact_bias(stage))) }
  if stage.shift > 0 {
    term = :binary(:group(term), :shift_right, :number(stage.shift))
  }

  term
}

spec fn sum_tree(stage: Stage, term: Expression) -> Expression {
  narrowed = Expression.cast(type_of(stage.width), :group(term))
  if stage.coefficient < 0 {
    :binary(narrowed, :minus, :number(-stage.coefficient))
  } else {
    :binary(narrowed, :plus, :number(stage.coefficient))
  }
}

pub proof fn is_faithful(function: Function, routine: Routine) {
  require is_translation(function, routine)
  claim computes(function, routine)

  prove every reading in 0..reading_count {
    if stays_in_width(routine, reading) {
      every int: Type {
        c.call(function, reading, int) == exact_result(routine, reading)
      }
    }
  } by {
    prove every int: Type {
      c.call(function, reading, int) == exact_result(routine, reading)
    } by {
      stages_are_exact(function, routine, 0, reading, int)
    }
  }
}

spec fn holds(scope: Scope, name: Name, number: Int, width: Width) -> Bool {
  scope.variables.get(name) == Value { number, kind: type_of(width) } and fits(number, width.bits)
}

spec fn comes_to(expression: Expression, scope: Scope, int: Type, number: Int) -> Bool {
  c.is_well_formed(expression) and c.evaluate(expression, scope, int)?.number == number
}

// Stage k has just been declared, and none below it has.
spec fn is_after_stage(scope: Scope, routine: Routine, k: Int, x: Int) -> Bool {
  0 <= k < routine.stages.size
    and holds(scope, :a(k), exact_value(routine.stages[k..], x), routine.stages[k].width)
    and (k == 0 or holds(scope, :x, x, routine.input))
    and every lower in 0..k { not scope.variables.has(:a(lower)) }
}

proof fn stages_are_exact(
  function: Function,
  routine: Routine,
  k: Int,
  reading: Reading,
  int: Type,
) {
  require is_translation(function, routine), stays_in_width(routine, reading)
  require 0 <= k < routine.stages.size
  decreases routine.stages.size - k
  claim c.scope_after(function.lines[..function.lines.size - k], reading, int) is some(scope)
    and is_after_stage(scope, routine, k, exact_x(routine.input, reading, 0))

  x = exact_x(routine.input, reading, 0)
  at = function.lines.size - k - 1
  if k + 1 < routine.stages.size {
    stages_are_exact(function, routine, k + 1, reading, int)
  } else {
    x_is_exact(function.lines[..at], routine, reading, int)
  }

  if c.scope_after(function.lines[..at], reading, int) is some(before) {
    stage_is_exact(routine, k, x, before, int)
  }
}

// The stages above k have been declared, and no others.
spec fn is_before_stage(scope: Scope, routine: Routine, k: Int, x: Int) -> Bool {
  if k + 1 < routine.stages.size { return is_after_stage(scope, routine, k + 1, x) }
  (k == 0 or holds(scope, :x, x, routine.input))
    and every lower in 0..routine.stages.size { not scope.variables.has(:a(lower)) }
}

proof fn x_is_exact(lines: [Line], routine: Routine, reading: Reading, int: Type) {
  require lines.size == line_count(routine) - routine.stages.size
  require every i, line in lines { line.declaration == declaration_at(routine, i) }
  claim c.scope_after(lines, reading, int) is some(scope)
    and is_before_stage(scope, routine, routine.stages.size - 1, exact_x(routine.input, reading, 0))

  if c.scope_after(lines[..0], reading, int) is some(first) {
    x_tree_is_exact(routine.input, reading, first, int)
  }
}

proof fn x_tree_is_exact(input: Width, reading: Reading, scope: Scope, int: Type) {
  require holds(scope, :reading, reading, :wide)
  claim comes_to(x_tree(input), scope, int, exact_x(input, reading, 0))
}

proof fn stage_is_exact(routine: Routine, k: Int, x: Int, scope: Scope, int: Type) {
  require 0 <= k < routine.stages.size, is_before_stage(scope, routine, k, x)
  require sum_fits(routine.stages[k], exact_value(routine.stages[k + 1..], x), x)
  claim c.declare(declaration_at(routine, line_count(routine) - 1 - k), scope, int) is some(next)
    and is_after_stage(next, routine, k, x)

  stage = routine.stages[k]
  previous = exact_value(routine.stages[k + 1..], x)
  prove exact_value(routine.stages[k..], x) == exact_term(stage, previous, x) + stage.coefficient
  if k + 1 < routine.stages.size {
    width = routine.stages[k + 1].width
    term_is_exact(stage, :a(k + 1), previous, width, x, routine.input, scope, int)
    sum_is_exact(stage, term_tree(stage, :a(k + 1), width, routine.input), previous, x, scope, int)
  }
}

proof fn term_is_exact(
  stage: Stage,
  name: Name,
  previous: Int,
  width: Width,
  x: Int,
  input: Width,
  scope: Scope,
  int: Type,
) {
  require holds(scope, name, previous, width), holds(scope, :x, x, input)
  require sum_fits(stage, previous, x)
  claim comes_to(term_tree(stage, name, width, input), scope, int, exact_term(stage, previous, x))

  routine.product_has_room(stage, previous, width, x, input)
}

proof fn sum_is_exact(
  stage: Stage,
  term: Expression,
  previous: Int,
  x: Int,
  scope: Scope,
  int: Type,
) {
  require comes_to(term, scope, int, exact_term(stage, previous, x)), sum_fits(stage, previous, x)
  claim comes_to(
    sum_tree(stage, term),
    scope,
    int,
    exact_term(stage, previous, x) + stage.coefficient,
  )
}
