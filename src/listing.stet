// Prints a routine as a C function, which is right whether an int has 16 bits or more.
import ./grids
import ./routine { Routine, Width, dropped_bits, midpoint }
import ./sensor

const preamble = """
  #include <stdint.h>

  _Static_assert((INT32_C(-3) >> 1) == -2 && (INT64_C(-3) >> 1) == -2, ">> must round down");
  """

pub fn c_source(routine: Routine) -> Text {
  result_width = routine.result_width()
  var source = "{preamble}\n\n"
  source.add("// Takes a reading from 0 to {sensor.reading_count - 1}, and returns degrees Celsius")
  source.add(" times 2^{result_width.result_fraction_bits()}.\n")
  source.add("{c_type(result_width)} temperature(int32_t reading) \{\n")

  lines = statements(routine)
  column = lines.map(line => line.code.size).max() else panic("a routine has a stage")
  for line in lines {
    source.add("  {line.code.pad_end(column)}  // units of 2^{-line.grid}\n")
  }

  source + "  return a0;\n}\n"
}

data Statement { code: Text, grid: Int }

fn statements(routine: Routine) -> List<Statement> {
  var lines = List<Statement>()
  if routine.degree() > 0 {
    code = "{c_type(routine.input)} x = {x_expression(routine.input)};"
    lines.push(Statement { code, grid: grids.x_fraction_bits(routine.input) })
  }

  for k, grid in reverse grids.fraction_bits(routine) {
    code = "{c_type(routine.stages[k].width)} a{k} = {stage_expression(routine, k)};"
    lines.push(Statement { code, grid })
  }

  lines
}

fn x_expression(input: Width) -> Text {
  dropped = dropped_bits(input)
  if dropped == 0 { return "reading - {midpoint(input)}" }
  "({c_type(input)})((reading >> {dropped}) - {midpoint(input)})"
}

fn stage_expression(routine: Routine, k: Int) -> Text {
  stage = routine.stages[k]
  if k == routine.degree() { return "{stage.coefficient}" }

  is_short_product = routine.stages[k + 1].width is :narrow and routine.input is :narrow
  var term = "({if is_short_product { "int32_t" } else { "int64_t" }})a{k + 1} * x"
  if stage.bias() > 0 { term = "{term} + {stage.bias()}" }
  if stage.shift > 0 { term = "({term}) >> {stage.shift}" }
  sign = if stage.coefficient < 0 { "-" } else { "+" }
  "({c_type(stage.width)})({term}) {sign} {stage.coefficient.abs()}"
}

fn c_type(width: Width) -> Text { "int{width.bits}_t" }
