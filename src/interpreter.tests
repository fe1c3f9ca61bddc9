// An interpreter for as much of C as a listing uses, with C's precedence and types, on a processor
// whose int has 16 bits. A compiler for this machine can't show what happens there. It checks
// c.stet and listing.stet, so it shares nothing with them.
pub type Overflow {}
data Value { number: i128, bits: Int }

type Interpreter {
  tokens: List<Text> = [],
  variables: Map<Text, Value> = Map(),
  tables: Map<Text, List<Value>>,
}

fn typed(number: i128, bits: Int) -> Value {
  if number < -(i128(1) << (bits - 1)) or number >= i128(1) << (bits - 1) { fail Overflow {} }
  Value { number, bits }
}

fn type_bits(name: Str) -> Int? {
  (try (try name.strip_prefix("int")).strip_suffix("_t")).to_int()
}

fn tables_in(source: Str) -> Map<Text, List<Value>> {
  var tables = Map<Text, List<Value>>()
  for definition in source.split_text("static const ").list()[1..] {
    words = definition.cut('}').0.words().list()
    bits = type_bits(words[0]) else panic("expected a type")
    entries = words[4..].map(word => {
      Value { number: word.trim_suffix(",").to_int() else panic("expected an entry"), bits }
    })

    name = words[1].cut('[').0
    expect words[1] == "{name}[{entries.size}]"
    tables[name] = entries
  }

  tables
}

pub fn run_c(source: Str, reading: Int) -> i128 {
  var c = Interpreter { tables: tables_in(source) }
  c.variables["reading"] = typed(reading, 32)
  for line in source.lines().filter(line => line.starts_with("  ") and line.has(';')) {
    c.tokens =
      line.cut(';').0.replace("(", " ( ").replace(")", " ) ").words().map(word => Text(word))
    c.tokens.reverse()
    if c.accept("return") { return c.masked().number }

    bits = type_bits(c.next()) else panic("expected a type")
    name = c.next()
    expect c.accept("=")
    value = typed(c.masked().number, bits)
    expect c.tokens.is_empty()
    c.variables[name] = value
  }

  panic("expected a return")
}

fn Interpreter.next(edit self) -> Text { @tokens.pop() else panic("the statement ends early") }

fn Interpreter.accept(edit self, token: Str) -> Bool {
  is_next = @tokens.last() is some(last) and last == token
  if is_next { _ = @next() }
  is_next
}

fn Interpreter.masked(edit self) -> Value fails Overflow {
  left = @shift()
  if not @accept("&") { return left }
  right = @shift()
  typed(Int(left.number) & Int(right.number), max(left.bits, right.bits))
}

fn Interpreter.shift(edit self) -> Value fails Overflow {
  left = @sum()
  if not @accept(">>") { return left }
  count = Int(@sum().number)
  if count >= left.bits { fail Overflow {} }
  typed(left.number.floor_div(i128(1) << count), left.bits)
}

fn Interpreter.sum(edit self) -> Value fails Overflow {
  var left = @product()
  loop {
    sign = if @accept("+") { 1 } else if @accept("-") { -1 } else { return left }
    right = @product()
    left = typed(left.number + sign * right.number, max(left.bits, right.bits))
  }
}

fn Interpreter.product(edit self) -> Value fails Overflow {
  left = @operand()
  if not @accept("*") { return left }
  right = @operand()
  typed(left.number * right.number, max(left.bits, right.bits))
}

fn Interpreter.operand(edit self) -> Value fails Overflow {
  token = @next()
  if token.to_int() is some(n) {
    return typed(n, if n.abs() < 1 << 15 { 16 } else if n.abs() < 1 << 31 { 32 } else { 64 })
  }

  if token.cut('[') is (name, some(rest)) {
    entries = @tables.get(name) else panic("{name} isn't declared")
    index = @variables.get(rest.trim_suffix("]")) else panic("the index isn't declared")
    entry = entries.get(Int(index.number)) else fail Overflow {}
    return typed(entry.number, entry.bits)
  }

  if token != "(" {
    return @variables.get(token) else panic("{token} isn't declared")
  }

  if type_bits(@tokens[@tokens.size - 1]) is some(bits) {
    _ = @next()
    expect @accept(")")
    return typed(@operand().number, bits)
  }

  inner = @masked()
  expect @accept(")")
  inner
}

test "the interpreter notices an overflow" {
  expect run_c("  int32_t a0 = 200 * 200;\n  return a0;", 0) fails Overflow {}
  expect run_c("  int32_t a0 = (int16_t)reading;\n  return a0;", 32_768) fails Overflow {}
  expect run_c("  int32_t a0 = (int32_t)200 * 200 - 1 >> 1;\n  return a0;", 0) == 19_999
}

test "the interpreter notices a read outside a table" {
  source = "static const int16_t c0[2] = \{\n  4, -5,\n};\n  return c0[reading];"
  expect run_c(source, 1) == -5
  expect run_c(source, each(-1, 2)) fails Overflow {}
}
