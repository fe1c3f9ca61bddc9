// Runs a routine on every reading, to learn which ones trouble it. This is where the search would
// spend its time, so it uses vectors and all cores. scan.tests has the plain version.
import parallel
import ./accuracy
import ./routine { Routine, Shift, Stage, dropped_bits, x_at }
import ./sensor { Curve, Reading, Ticks, reading_bits, reading_count }

// One scan teaches the search about every peak of the error, and not just the highest.
const stretch_count = 64
const stretch_size = reading_count / stretch_count

// This many values of x go through each stage together.
const block_size = 128

// This many readings share each value of a narrow x, and so share its result.
const narrow_sharing = 1 << (reading_bits - 16)

// Returns the first of the worst readings in each stretch. An overflow is worse than any error.
pub fn worst_readings(routine: Routine, curve: Curve) -> List<Reading> {
  parallel.filled_by(stretch_count, stretch => {
    worst_in(routine, stretch * stretch_size, curve.ticks.chunk(stretch, stretch_size))
  })
}

fn worst_in(routine: Routine, start: Reading, references: [Ticks]) -> Reading {
  require start % narrow_sharing == 0, references.size % (block_size * narrow_sharing) == 0

  steps = routine.stages.reversed().filter_map(stage => Step.of(stage))
  if steps.size < routine.stages.size { return start }

  dropped = dropped_bits(routine.input)
  block_readings = block_size << dropped
  unit = accuracy.ticks_per_unit(routine.result_width())
  var worst_block = 0, largest = 0, results = [i32(0); block_size]
  for at in 0..references.size by block_readings {
    if not run_block(steps, x_at(routine.input, start + at), edit results) {
      return first_overflow(routine, start + at)
    }

    wanted = references[at..at + block_readings]
    error = match routine.input {
      :narrow => largest_error<narrow_sharing>(results, unit, wanted)
      :wide => largest_error<1>(results, unit, wanted)
    }

    if error > largest { (worst_block, largest) = (at, error) }
  }

  // Only the worst block is searched for which reading has its error.
  _ = run_block(steps, x_at(routine.input, start + worst_block), edit results)
  for i, reference in references[worst_block..worst_block + block_readings] {
    if (results[i >> dropped] * unit - reference).abs() == largest {
      return start + worst_block + i
    }
  }

  panic("the worst block has a reading with its error")
}

fn first_overflow(routine: Routine, from: Reading) -> Reading {
  var reading = from
  while routine.run(reading) is not none { reading += 1 }
  reading
}

// A stage, rearranged for vectors. The product is offset so that the lowest one that doesn't
// overflow becomes 0. Then one range test covers both the shifted term and the sum, and the shift
// can be unsigned, which is the only 64-bit kind that AVX2 has.
data Step { offset: Int, highest: Int, shift: Shift, lowest_value: i32 }

// Returns none if the coefficient itself overflows.
fn Step.of(stage: Stage) -> Step? {
  if not stage.width.holds(stage.coefficient) { return none }
  limit = stage.width.limit()
  lowest_term = -limit - min(Int(stage.coefficient), 0)
  term_count = 2 * limit - stage.coefficient.abs()
  Step {
    offset: stage.bias() - lowest_term * (1 << stage.shift),
    highest: (term_count << stage.shift) - 1,
    shift: stage.shift,
    lowest_value: i32(lowest_term + stage.coefficient),
  }
}

// Works out the results for consecutive values of x. Returns false if any of them overflows.
simd fn run_block(steps: [Step], first_x: i32, edit results: [i32; block_size]) -> Bool {
  var xs = [i32(0); block_size], signs = 0
  for i in 0..block_size { xs[i] = first_x +% i32(i) }
  results.fill(0)

  for step in steps {
    for i in 0..block_size {
      // Nothing wraps unless a stage overflows, and that leaves `signs` negative.
      product = Int(results[i]) * xs[i] +% step.offset
      signs |= product | (step.highest -% product)
      results[i] = i32.wrap(u64.wrap(product) >> step.shift) +% step.lowest_value
    }
  }

  signs >= 0
}

simd fn largest_error<sharing>(results: [i32; block_size], unit: Int, references: [Ticks]) -> Int {
  require references.size == block_size * sharing

  var largest = 0
  for i in 0..block_size {
    // A result and a reference are both within 2^54 ticks of 0, so nothing wraps.
    ticks = Int(results[i]) *% unit
    for k in 0..sharing {
      reference = references[i * sharing + k]
      largest = max(largest, max(ticks -% reference, reference -% ticks))
    }
  }

  largest
}
