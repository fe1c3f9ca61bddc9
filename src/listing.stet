// Prints a routine as a C function, which is right whether an int has 16 bits or more.
import ./c
import ./grids
import ./routine { Routine, SegmentBits, Width, dropped_bits, midpoint, place_bits, segment_size }
import ./sensor
import ./translation { computes, declaration_at, is_translation, line_count }

const preamble = """
  #include <stdint.h>

  _Static_assert((INT32_C(-3) >> 1) == -2 && (INT64_C(-3) >> 1) == -2, ">> must round down");
  """

const entries_per_line = 8

pub fn c_source(routine: Routine) -> Text {
  claim is_listing_of(result, routine)

  result_width = routine.result_width()
  var source = "{preamble}\n\n"
  spec tables = translation.tables_of(routine)
  if routine.is_segmented() {
    for k, stage in reverse routine.stages {
      invariant source == preamble.bytes + "\n\n" + c.tables_text(tables, k)

      source.add(table_source(k, stage.width, stage.coefficients))
    }
  }

  source.add("// Takes a reading from 0 to {sensor.reading_count - 1}, and returns degrees Celsius")
  source.add(" times 2^{result_width.result_fraction_bits()}.\n")
  source.add("{c_type(result_width)} temperature(int32_t reading) \{\n")

  lines = statements(routine)
  column = lines.map(line => line.code.size).max() else panic("a routine has a stage")
  spec opening = source
  prove opening
    == heading(tables, routine)
      + c.type_text(translation.type_of(result_width))
      + " temperature(int32_t reading) \{\n"
  spec var written = List<c.Line>()
  for at, line in lines {
    invariant written.size == at and source == opening + written.flat_map(each => c.line_text(each))
    invariant every i, each in written { each.declaration == declaration_at(routine, i) }

    spec next = c.Line {
      declaration: declaration_at(routine, at),
      padding: column - line.code.char_count(),
      exponent: exponent_of(line),
    }

    text = "  {line.code.pad_end(column)}  // {line.comment()}\n"
    prove text == c.line_text(next)
    source.add(text)
    spec written = written + [next]
  }

  spec function = c.Function {
    tables,
    result_kind: translation.type_of(result_width),
    lines: written,
    answer: :a(0),
  }

  proof translation.is_faithful(function, routine)
  prove source + "  return a0;\n}\n" == heading(tables, routine) + c.function_text(function)
  source + "  return a0;\n}\n"
}

fn table_source(k: Size, width: Width, entries: [i32]) -> Text {
  claim result == c.table_text(c.Table { kind: translation.type_of(width), entries }, k)

  var rows = ""
  for i, entry in entries {
    invariant rows == c.entries_text(entries[..i])

    rows.add(if i % entries_per_line == 0 { "\n  {entry}," } else { " {entry}," })
  }

  "static const {c_type(width)} c{k}[{entries.size}] = \{{rows}\n};\n\n"
}

// Only the segment's number has no grid.
data Statement { code: Text, grid: Int? }

fn Statement.comment(self) -> Text {
  claim result == c.comment_text(exponent_of(self))

  if @grid is some(grid) { "units of 2^{-grid}" } else { "the segment" }
}

fn statements(routine: Routine) -> List<Statement> {
  claim result.size == line_count(routine) and are_spelled(result, routine)

  var lines = List<Statement>()
  if routine.is_segmented() {
    code = "int16_t i = (int16_t)(reading >> {place_bits(routine.segment_bits)});"
    lines.push(Statement { code, grid: none })
  }

  if routine.degree() > 0 {
    code = "{c_type(routine.input)} x = {x_expression(routine.input, routine.segment_bits)};"
    lines.push(Statement { code, grid: grids.x_fraction_bits(routine.input, routine.segment_bits) })
  }

  for k, grid in reverse grids.fraction_bits(routine) {
    invariant lines.size == line_count(routine) - k and are_spelled(lines, routine)

    code = "{c_type(routine.stages[k].width)} a{k} = {stage_expression(routine, k)};"
    lines.push(Statement { code, grid })
  }

  lines
}

fn x_expression(input: Width, segment_bits: SegmentBits) -> Text {
  claim result == c.text(translation.x_tree(input, segment_bits))

  var place = "reading"
  if segment_bits > 0 { place = "({place} & {segment_size(segment_bits) - 1})" }
  dropped = dropped_bits(input, segment_bits)
  if dropped > 0 { place = "({place} >> {dropped})" }
  centered = "{place} - {midpoint(input, segment_bits)}"
  if input is :narrow { "({c_type(input)})({centered})" } else { centered }
}

fn stage_expression(routine: Routine, k: Int) -> Text {
  require 0 <= k < routine.stages.size
  claim result == c.text(translation.stage_tree(routine, k))

  stage = routine.stages[k]
  if k == routine.degree() {
    return if routine.is_segmented() { "c{k}[i]" } else { "{stage.coefficients[0]}" }
  }

  is_short_product = routine.stages[k + 1].width is :narrow and routine.input is :narrow
  var term = "({if is_short_product { "int32_t" } else { "int64_t" }})a{k + 1} * x"
  if stage.bias() > 0 { term = "{term} + {stage.bias()}" }
  if stage.shift > 0 { term = "({term}) >> {stage.shift}" }
  narrowed = "({c_type(stage.width)})({term})"
  if routine.is_segmented() { return "{narrowed} + c{k}[i]" }
  coefficient = stage.coefficients[0]
  sign = if coefficient < 0 { "-" } else { "+" }
  "{narrowed} {sign} {coefficient.abs()}"
}

fn c_type(width: Width) -> Text {
  claim result == c.type_text(translation.type_of(width))

  "int{width.bits}_t"
}

// The text is a C function that does the routine's arithmetic, under its tables and a comment that
// gives its units.
pub spec fn is_listing_of(text: [u8], routine: Routine) -> Bool {
  any function: c.Function {
    text == heading(function.tables, routine) + c.function_text(function)
      and is_translation(function, routine)
      and computes(function, routine)
  }
}

spec fn heading(tables: [c.Table], routine: Routine) -> [u8] {
  preamble.bytes
    + "\n\n"
    + c.tables_text(tables, 0)
    + "// Takes a reading from 0 to 1048575, and returns degrees Celsius times 2^"
    + if routine.stages[0].width is :narrow { "4.\n" } else { "20.\n" }
}

spec fn are_spelled(lines: [Statement], routine: Routine) -> Bool {
  every i, line in lines { line.code == c.declaration_text(declaration_at(routine, i)) }
}

spec fn exponent_of(line: Statement) -> Int? { -(try line.grid) }
