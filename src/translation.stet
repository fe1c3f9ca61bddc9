// The parse tree of a routine's listing, and the proof that C gives it the routine's meaning.
import ./c { Declaration, Expression, Function, Line, Name, Scope, Table, Type, Value }
import ./routine {
  Routine, SegmentBits, Stage, Width, exact_bias, exact_result, exact_segment, exact_segment_size,
  exact_term, exact_value, exact_x, fits, stays_in_width, sum_fits,
}
import ./sensor { Reading, reading_count }

// On every reading that the routine can take, the function returns its result with no overflow,
// whether an int has 16, 32 or 64 bits.
pub spec fn computes(function: Function, routine: Routine) -> Bool {
  every reading in 0..reading_count {
    if stays_in_width(routine, reading) {
      every int: Type {
        c.call(function, reading, int) == exact_result(routine, reading)
      }
    }
  }
}

// It declares the segment, x and then each stage's value, in the routine's widths, and returns the
// last.
pub spec fn is_translation(function: Function, routine: Routine) -> Bool {
  function.result_kind == type_of(routine.stages[0].width)
    and function.tables == tables_of(routine)
    and function.answer == :a(0)
    and function.lines.size == line_count(routine)
    and every i, line in function.lines { line.declaration == declaration_at(routine, i) }
}

pub spec fn tables_of(routine: Routine) -> [Table] {
  if routine.segment_bits == 0 { return [] }
  routine.stages.map(stage => Table { kind: type_of(stage.width), entries: stage.coefficients })
}

// A constant needs no x.
pub spec fn line_count(routine: Routine) -> Int {
  segment_lines = if routine.segment_bits > 0 { 1 } else { 0 }
  segment_lines + if routine.stages.size == 1 { 1 } else { routine.stages.size + 1 }
}

pub spec fn declaration_at(routine: Routine, line: Int) -> Declaration {
  k = line_count(routine) - 1 - line
  if 0 <= k < routine.stages.size {
    Declaration {
      kind: type_of(routine.stages[k].width),
      name: :a(k),
      value: stage_tree(routine, k),
    }
  } else if line == 0 and routine.segment_bits > 0 {
    Declaration { kind: :int16, name: :i, value: segment_tree(routine.segment_bits) }
  } else {
    Declaration {
      kind: type_of(routine.input),
      name: :x,
      value: x_tree(routine.input, routine.segment_bits),
    }
  }
}

pub spec fn type_of(width: Width) -> Type {
  if width is :narrow { :int16 } else { :int32 }
}

spec fn segment_tree(segment_bits: SegmentBits) -> Expression {
  :cast(:int16, :group(:binary(:variable(:reading), :shift_right, :number(20 - segment_bits))))
}

pub spec fn x_tree(input: Width, segment_bits: SegmentBits) -> Expression {
  (place, size) = (place_tree(segment_bits), exact_segment_size(segment_bits))
  if input is :wide { return :binary(place, :minus, :number(size / 2)) }
  if segment_bits >= 4 {
    return :cast(:int16, :group(:binary(place, :minus, :number(size / 2))))
  }

  shifted = Expression.group(:binary(place, :shift_right, :number(4 - segment_bits)))
  :cast(:int16, :group(:binary(shifted, :minus, :number(32_768))))
}

spec fn place_tree(segment_bits: SegmentBits) -> Expression {
  if segment_bits == 0 { return :variable(:reading) }
  :group(:binary(:variable(:reading), :bit_and, :number(exact_segment_size(segment_bits) - 1)))
}

pub spec fn stage_tree(routine: Routine, k: Int) -> Expression {
  require 0 <= k < routine.stages.size

  stage = routine.stages[k]
  if k + 1 == routine.stages.size {
    return if routine.segment_bits > 0 { :entry(k, :i) } else { load_tree(stage.coefficients[0]) }
  }

  term = term_tree(stage, :a(k + 1), routine.stages[k + 1].width, routine.input)
  if routine.segment_bits > 0 {
    table_sum_tree(stage.width, term, k)
  } else {
    sum_tree(stage.width, term, stage.coefficients[0])
  }
}

spec fn load_tree(coefficient: i32) -> Expression {
  if coefficient < 0 { :negated(:number(-coefficient)) } else { :number(coefficient) }
}

pub spec fn term_tree(stage: Stage, previous: Name, width: Width, input: Width) -> Expression {
  kind: Type = if width is :narrow and input is :narrow { :int32 } else { :int64 }
  var term = Expression.binary(:cast(kind, :variable(previous)), :times, :variable(:x))
  if exact_bias(stage) > 0 { term = :binary(term, :plus, :number(exact_bias(stage))) }
  if stage.shift > 0 {
    term = :binary(:group(term), :shift_right, :number(stage.shift))
  }

  term
}

spec fn sum_tree(width: Width, term: Expression, coefficient: i32) -> Expression {
  narrowed = Expression.cast(type_of(width), :group(term))
  if coefficient < 0 {
    :binary(narrowed, :minus, :number(-coefficient))
  } else {
    :binary(narrowed, :plus, :number(coefficient))
  }
}

spec fn table_sum_tree(width: Width, term: Expression, k: Size) -> Expression {
  :binary(:cast(type_of(width), :group(term)), :plus, :entry(k, :i))
}

pub proof fn is_faithful(function: Function, routine: Routine) {
  require is_translation(function, routine)
  claim computes(function, routine)

  prove every reading in 0..reading_count {
    if stays_in_width(routine, reading) {
      every int: Type {
        c.call(function, reading, int) == exact_result(routine, reading)
      }
    }
  } by {
    prove every int: Type {
      c.call(function, reading, int) == exact_result(routine, reading)
    } by {
      stages_are_exact(function, routine, 0, reading, int)
    }
  }
}

spec fn holds(scope: Scope, name: Name, number: Int, width: Width) -> Bool {
  scope.variables.get(name) == Value { number, kind: type_of(width) } and fits(number, width.bits)
}

spec fn comes_to(expression: Expression, scope: Scope, int: Type, number: Int) -> Bool {
  c.is_well_formed(expression) and c.evaluate(expression, scope, int)?.number == number
}

// The tables and the segment have been declared, if the routine has them.
spec fn has_segment(scope: Scope, routine: Routine, reading: Reading) -> Bool {
  scope.tables == tables_of(routine)
    and (routine.segment_bits == 0
      or holds(scope, :i, exact_segment(reading, routine.segment_bits), :narrow))
}

// The stages from k up have been declared, with all that they need, and none below them has.
spec fn is_declared_from(scope: Scope, routine: Routine, k: Int, reading: Reading) -> Bool {
  (stages, segment) = (routine.stages, exact_segment(reading, routine.segment_bits))
  x = exact_x(routine.input, reading, routine.segment_bits)
  0 <= k <= stages.size
    and has_segment(scope, routine, reading)
    and (stages.size == 1 or holds(scope, :x, x, routine.input))
    and (k == stages.size
      or holds(scope, :a(k), exact_value(stages[k..], segment, x), stages[k].width))
    and every lower in 0..k { not scope.variables.has(:a(lower)) }
}

proof fn stages_are_exact(
  function: Function,
  routine: Routine,
  k: Int,
  reading: Reading,
  int: Type,
) {
  require is_translation(function, routine), stays_in_width(routine, reading)
  require 0 <= k < routine.stages.size
  decreases routine.stages.size - k
  claim c.scope_after(function.tables, function.lines[..function.lines.size - k], reading, int)
      is some(scope)
    and is_declared_from(scope, routine, k, reading)

  at = function.lines.size - k - 1
  if k + 1 < routine.stages.size {
    stages_are_exact(function, routine, k + 1, reading, int)
  } else {
    x_is_exact(function.lines[..at], routine, reading, int)
  }

  if c.scope_after(function.tables, function.lines[..at], reading, int) is some(before) {
    stage_is_exact(routine, k, reading, before, int)
  }
}

proof fn x_is_exact(lines: [Line], routine: Routine, reading: Reading, int: Type) {
  require lines.size == line_count(routine) - routine.stages.size
  require every i, line in lines { line.declaration == declaration_at(routine, i) }
  claim c.scope_after(tables_of(routine), lines, reading, int) is some(scope)
    and is_declared_from(scope, routine, routine.stages.size, reading)

  segment_lines = lines[..min(routine.segment_bits, 1)]
  segment_is_exact(segment_lines, routine, reading, int)
  if c.scope_after(tables_of(routine), segment_lines, reading, int) is some(before) {
    x_tree_is_exact(routine.input, routine.segment_bits, reading, before, int)
  }
}

proof fn segment_is_exact(lines: [Line], routine: Routine, reading: Reading, int: Type) {
  require lines.size == min(routine.segment_bits, 1)
  require every i, line in lines { line.declaration == declaration_at(routine, i) }
  claim c.scope_after(tables_of(routine), lines, reading, int) is some(scope)
    and has_segment(scope, routine, reading)
    and holds(scope, :reading, reading, :wide)
    and not scope.variables.has(:x)
    and every k in 0..routine.stages.size { not scope.variables.has(:a(k)) }

  if routine.segment_bits > 0
      and c.scope_after(tables_of(routine), lines[..0], reading, int) is some(first) {
    segment_tree_is_exact(routine.segment_bits, reading, first, int)
  }
}

proof fn segment_tree_is_exact(bits: SegmentBits, reading: Reading, scope: Scope, int: Type) {
  require holds(scope, :reading, reading, :wide)
  claim comes_to(segment_tree(bits), scope, int, exact_segment(reading, bits))
  claim fits(exact_segment(reading, bits), 16)
}

proof fn x_tree_is_exact(
  input: Width,
  bits: SegmentBits,
  reading: Reading,
  scope: Scope,
  int: Type,
) {
  require holds(scope, :reading, reading, :wide)
  claim comes_to(x_tree(input, bits), scope, int, exact_x(input, reading, bits))
  claim fits(exact_x(input, reading, bits), input.bits)

  routine.reading_splits(reading, bits)
}

proof fn stage_is_exact(routine: Routine, k: Int, reading: Reading, scope: Scope, int: Type) {
  require 0 <= k < routine.stages.size, is_declared_from(scope, routine, k + 1, reading)
  require stays_in_width(routine, reading)
  claim c.declare(declaration_at(routine, line_count(routine) - 1 - k), scope, int) is some(next)
    and is_declared_from(next, routine, k, reading)

  (stages, segment) = (routine.stages, exact_segment(reading, routine.segment_bits))
  x = exact_x(routine.input, reading, routine.segment_bits)
  (stage, previous) = (stages[k], exact_value(stages[k + 1..], segment, x))
  prove sum_fits(stage, segment, previous, x)
  if k + 1 < stages.size {
    width = stages[k + 1].width
    term = term_tree(stage, :a(k + 1), width, routine.input)
    term_is_exact(stage, segment, :a(k + 1), previous, width, x, routine.input, scope, int)
    if routine.segment_bits > 0 {
      table_sum_is_exact(stage, segment, term, k, previous, x, scope, int)
    } else {
      sum_is_exact(stage, segment, term, previous, x, scope, int)
    }
  }

  prove comes_to(stage_tree(routine, k), scope, int, exact_value(stages[k..], segment, x))
}

spec fn finds_entry(scope: Scope, k: Size, stage: Stage, segment: Int, int: Type) -> Bool {
  c.evaluate(:entry(k, :i), scope, int)
    == Value { number: stage.coefficients[segment], kind: type_of(stage.width) }
}

proof fn table_sum_is_exact(
  stage: Stage,
  segment: Int,
  term: Expression,
  k: Size,
  previous: Int,
  x: Int,
  scope: Scope,
  int: Type,
) {
  require 0 <= segment < stage.coefficients.size
  require comes_to(term, scope, int, exact_term(stage, previous, x)),
    sum_fits(stage, segment, previous, x)
  require finds_entry(scope, k, stage, segment, int)
  claim comes_to(
    table_sum_tree(stage.width, term, k),
    scope,
    int,
    exact_term(stage, previous, x) + stage.coefficients[segment],
  )
}

proof fn term_is_exact(
  stage: Stage,
  segment: Int,
  name: Name,
  previous: Int,
  width: Width,
  x: Int,
  input: Width,
  scope: Scope,
  int: Type,
) {
  require holds(scope, name, previous, width), holds(scope, :x, x, input)
  require 0 <= segment < stage.coefficients.size
  require sum_fits(stage, segment, previous, x)
  claim comes_to(term_tree(stage, name, width, input), scope, int, exact_term(stage, previous, x))

  routine.product_has_room(stage, previous, width, x, input)
}

proof fn sum_is_exact(
  stage: Stage,
  segment: Int,
  term: Expression,
  previous: Int,
  x: Int,
  scope: Scope,
  int: Type,
) {
  require 0 <= segment < stage.coefficients.size
  require comes_to(term, scope, int, exact_term(stage, previous, x)),
    sum_fits(stage, segment, previous, x)
  claim comes_to(
    sum_tree(stage.width, term, stage.coefficients[segment]),
    scope,
    int,
    exact_term(stage, previous, x) + stage.coefficients[segment],
  )
}
