// As much of C11 as a listing needs: how it's spelled, and what it means. Only proofs use this, and
// they take it on trust, so it knows nothing of routines and can be read against the standard.
//
// An Expression is a parse tree, parentheses and all. C's grammar gives a text only one tree, so a
// compiler that reads a well-formed one's text gets that tree back.

pub table Type | bits: Int {
  int16        | 16
  int32        | 32
  int64        | 64
}

pub type Name = reading | i | x | a(Size)
pub type Operator = times | plus | minus | shift_right | bit_and

pub spec type Expression =
  | number(Int)
  | variable(Name)
  | entry(Size, Name)  // a table's number, and the variable that indexes it
  | group(Expression)
  | negated(Expression)
  | cast(Type, Expression)
  | binary(Expression, Operator, Expression)

pub spec data Declaration { kind: Type, name: Name, value: Expression }

// The padding and the exponent only go into the comment that ends the line.
pub spec data Line { declaration: Declaration, padding: Int, exponent: Int? }

pub spec data Table { kind: Type, entries: List<i32> }

// Its one parameter is `int32_t reading`. Table k is defined above it, as the array `ck`.
pub spec data Function { tables: List<Table>, result_kind: Type, lines: List<Line>, answer: Name }

// How it's spelled.

// From the last table down to the one with this number.
pub spec fn tables_text(tables: [Table], number: Int) -> [u8] {
  decreases tables.size - number

  if not (0 <= number < tables.size) { return [] }
  tables_text(tables, number + 1) + table_text(tables[number], number)
}

pub spec fn table_text(array: Table, number: Int) -> [u8] {
  "static const ".bytes
    + type_text(array.kind)
    + " c"
    + signed_decimal(number)
    + "["
    + signed_decimal(array.entries.size)
    + "] = \{"
    + entries_text(array.entries)
    + "\n};\n\n"
}

pub spec fn entries_text(entries: [i32]) -> [u8] {
  last = entries.last() else return []
  earlier = entries[..entries.size - 1]
  gap = if earlier.size % 8 == 0 { "\n  ".bytes } else { " ".bytes }
  entries_text(earlier) + gap + signed_decimal(last) + ","
}

pub spec fn function_text(function: Function) -> [u8] {
  type_text(function.result_kind)
    + " temperature(int32_t reading) \{\n"
    + function.lines.flat_map(line => line_text(line))
    + "  return "
    + name_text(function.answer)
    + ";\n}\n"
}

pub spec fn line_text(line: Line) -> [u8] {
  "  ".bytes
    + declaration_text(line.declaration)
    + repeated_byte(' ', line.padding)
    + "  // "
    + comment_text(line.exponent)
    + "\n"
}

pub spec fn comment_text(exponent: Int?) -> [u8] {
  if exponent is some(power) { "units of 2^".bytes + signed_decimal(power) } else { "the segment" }
}

pub spec fn declaration_text(declaration: Declaration) -> [u8] {
  type_text(declaration.kind)
    + " "
    + name_text(declaration.name)
    + " = "
    + text(declaration.value)
    + ";"
}

pub spec fn text(expression: Expression) -> [u8] {
  match expression {
    :number(number) => signed_decimal(number)
    :variable(name) => name_text(name)
    :entry(number, index) => "c".bytes + signed_decimal(number) + "[" + name_text(index) + "]"
    :group(inner) => "(".bytes + text(inner) + ")"
    :negated(inner) => "-".bytes + text(inner)
    :cast(kind, inner) => "(".bytes + type_text(kind) + ")" + text(inner)
    :binary(left, operator, right) => text(left) + operator_text(operator) + text(right)
  }
}

pub spec fn type_text(kind: Type) -> [u8] {
  match kind {
    :int16 => "int16_t"
    :int32 => "int32_t"
    :int64 => "int64_t"
  }
}

spec fn name_text(name: Name) -> [u8] {
  match name {
    :reading => "reading"
    :i => "i"
    :x => "x"
    :a(number) => "a".bytes + signed_decimal(number)
  }
}

spec fn operator_text(operator: Operator) -> [u8] {
  match operator {
    :times => " * "
    :plus => " + "
    :minus => " - "
    :shift_right => " >> "
    :bit_and => " & "
  }
}

// Each operand binds tightly enough to be read as one, and operators group from the left (6.5).
pub spec fn is_well_formed(expression: Expression) -> Bool {
  level = precedence(expression)
  match expression {
    :number(number) => number >= 0
    :variable(_) | :entry(_, _) => true
    :group(inner) => is_well_formed(inner)
    :negated(inner) => is_well_formed(inner) and precedence(inner) > level  // so there's no --
    :cast(_, inner) => is_well_formed(inner) and precedence(inner) >= level
    :binary(left, _, right) => is_well_formed(left)
      and precedence(left) >= level
      and is_well_formed(right)
      and precedence(right) > level
  }
}

spec fn precedence(expression: Expression) -> Int {
  match expression {
    :number(_) | :variable(_) | :entry(_, _) | :group(_) => 5
    :negated(_) | :cast(_, _) => 4
    :binary(_, :times, _) => 3
    :binary(_, :plus | :minus, _) => 2
    :binary(_, :shift_right, _) => 1
    :binary(_, :bit_and, _) => 0
  }
}

// What it means, on a processor whose `int` is of the given type. It has no meaning if it wouldn't
// compile, if an operation overflows, if it reads outside a table, or if a cast or an assignment
// would change a value. That includes the one that stored an entry which it reads.

pub spec data Value { number: Int, kind: Type }
pub spec data Scope { tables: List<Table>, variables: SpecMap<Name, Value> }

pub spec fn call(function: Function, reading: Int, int: Type) -> Int? {
  scope = try scope_after(function.tables, function.lines, reading, int)
  answer = try scope.variables.get(function.answer)
  typed(answer.number, function.result_kind)?.number
}

pub spec fn scope_after(tables: [Table], lines: [Line], reading: Int, int: Type) -> Scope? {
  line = lines.last() else return Scope {
    tables,
    variables: SpecMap<Name, Value>().with_entry(:reading, try typed(reading, :int32)),
  }

  declare(line.declaration, try scope_after(tables, lines[..lines.size - 1], reading, int), int)
}

pub spec fn declare(declaration: Declaration, scope: Scope, int: Type) -> Scope? {
  if scope.variables.has(declaration.name) or not is_well_formed(declaration.value) { return none }
  value = try evaluate(declaration.value, scope, int)
  stored = try typed(value.number, declaration.kind)
  Scope { ..scope, variables: scope.variables.with_entry(declaration.name, stored) }
}

pub spec fn evaluate(expression: Expression, scope: Scope, int: Type) -> Value? {
  match expression {
    // A constant is an int, a long or a long long, whichever is the first to hold it (6.4.4.1).
    :number(number) => typed(number, int) else typed(number, :int32) else typed(number, :int64)
    :variable(name) => scope.variables.get(name)
    :entry(number, index) => {
      array = try scope.tables.get(number)
      typed(try array.entries.get((try scope.variables.get(index)).number), array.kind)
    }
    :group(inner) => evaluate(inner, scope, int)
    :negated(inner) => {
      value = try evaluate(inner, scope, int)
      typed(-value.number, wider(value.kind, int))
    }
    :cast(kind, inner) => typed((try evaluate(inner, scope, int)).number, kind)
    :binary(left, operator, right) => {
      operate(try evaluate(left, scope, int), operator, try evaluate(right, scope, int), int)
    }
  }
}

// Operands are promoted to int, and then to the wider of the two, except in a shift (6.3.1, 6.5.7).
// C leaves open which way >> rounds a negative number, so a listing asserts that it's down.
spec fn operate(left: Value, operator: Operator, right: Value, int: Type) -> Value? {
  promoted = wider(left.kind, int)
  common = wider(promoted, right.kind)
  match operator {
    :times => typed(left.number * right.number, common)
    :plus => typed(left.number + right.number, common)
    :minus => typed(left.number - right.number, common)
    :shift_right => {
      if not (0 <= right.number < promoted.bits) { return none }
      typed(left.number.floor_div(1 << right.number), promoted)
    }
    :bit_and => {
      if left.number < 0 or right.number < 0 { return none }  // That would depend on the processor.
      typed(left.number & right.number, common)
    }
  }
}

spec fn wider(a: Type, b: Type) -> Type {
  if a.bits >= b.bits { a } else { b }
}

spec fn typed(number: Int, kind: Type) -> Value? {
  limit = match kind {
    :int16 => 1 << 15
    :int32 => 1 << 31
    :int64 => 1 << 63
  }

  if -limit <= number < limit { Value { number, kind } } else { none }
}
