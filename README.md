# pyrofit
A foundry pyrometer gives a strongly curved response, and its processor has only integer arithmetic
for turning a reading into a temperature. pyrofit writes the C function that does that. You say how
much error you'll tolerate, and it prints the cheapest polynomial routine that it can find, after
checking it on all 1,048,576 readings.

The sensor is simulated. It follows Planck's law at 2.3 µm, and its 20-bit reading spans 700 to
1,600 °C.

## Running it
Build the program, which takes about half a minute, and ask for a routine that's within 8 °C:

    stet build -o tmp/pyrofit
    tmp/pyrofit 8

```c
// Degree:      4
// Cost:        31 cycles
// Tolerance:   8.000000 C
// Worst error: 7.880927 C, at reading 0
// All 1048576 readings were checked, and no value overflows on any of them.

#include <stdint.h>

_Static_assert((INT32_C(-3) >> 1) == -2 && (INT64_C(-3) >> 1) == -2, ">> must round down");

// Takes a reading from 0 to 1048575, and returns degrees Celsius times 2^20.
int32_t temperature(int32_t reading) {
  int16_t x = (int16_t)((reading >> 4) - 32768);            // units of 2^-15
  int16_t a4 = -16260;                                      // units of 2^-7
  int16_t a3 = (int16_t)(((int32_t)a4 * x) >> 15) + 13683;  // units of 2^-7
  int16_t a2 = (int16_t)(((int32_t)a3 * x) >> 15) - 2319;   // units of 2^-7
  int16_t a1 = (int16_t)(((int32_t)a2 * x) >> 17) + 10728;  // units of 2^-5
  int32_t a0 = (int32_t)((int32_t)a1 * x) + 1358075974;     // units of 2^-20
  return a0;
}
```

**To read the result as degrees Celsius, divide it by the scale in the comment above the function.**
That's 2^20 for an `int32_t` result, and 2^4 for an `int16_t` one. Here `temperature(524288)` returns
1,358,075,974, which is 1,295.16 °C.

**The units can change.** Another tolerance, budget or trim can bring a routine with the other
scale, and your firmware would still compile. So check that comment whenever you replace the routine.

**A cheaper routine may exist,** since the search doesn't try everything. NOTES.md lists some that it
misses. Likewise, a refusal only means that no routine was found.

The program exits with 0 if it printed a routine, and with 1 if it found none, as with
`tmp/pyrofit 0.0001`. It exits with 2 for a bad command line, such as one that repeats an option, and
with 3 if its output couldn't be written. On four cores, a run takes from a few milliseconds to about a
second.

## Options
    pyrofit TOLERANCE [--table-bytes N] [--trim D]

`TOLERANCE` is the largest error to allow, in °C. It has at most six decimal places, and can't be
negative. An error that equals it passes.

`--table-bytes N` spends memory to save cycles. It allows up to N bytes of tables, from 0, the
default, to 65536. The search then also tries splitting the readings into 2, 4, 8 and so on up to
1,024 equal segments. They share one routine, in which each coefficient has a table with a 2-byte or
4-byte entry for each segment. If such a routine wins, the figures gain `Segments:` and `Tables:`
lines. At 0.1 °C, a routine takes 151 cycles with no tables, 67 with 64 bytes, and 17 with 1,024.

`--trim D` adds a calibration offset of D °C to every temperature, so an instrument that reads 2.5 °C
low takes `--trim 2.5`. D runs from -100 to 100, has at most six decimal places, and is 0 by default.
Unless it's zero, the figures gain a `Trim:` line.

The trim is added to the routine's constant term, or to every entry of that term's table, as the
nearest whole number of the result's units. A half goes away from zero. Errors are measured against
the exact trim, so that rounding can move an error by half a unit either way. A trim can therefore
bring a cheaper routine, a costlier one or a refusal. A multiple of 0.0625 needs no rounding.

So a run with a trim also searches without it, and says on standard error if anything but the
constant term differs. For `tmp/pyrofit 0.08 --table-bytes 128 --trim 0.2`, it says:

    pyrofit: the trim brought a different routine (cycles: 58 with no trim, 55 with it)
    pyrofit: warning: the result's units changed (degrees times 2^20 with no trim, 2^4 with it)

If the trim caused a refusal, it says that there's a routine with no trim, and gives its cycles.
**The comparison is only with no trim,** so nothing warns you if the units differ between two trims.

## The cost model
The cheapest routine has the fewest cycles, then the fewest table bytes, then the lowest degree.

The processor has 16-bit words, and each value is one or two of them. A load, an addition or a shift
takes a cycle for each word, and a multiplication takes 4 for each pair of words. A product has as
many words as its two factors together. Converting the result for display isn't counted.

The polynomial's variable, x, is the reading's place in its segment, or in the whole range. Centering
it takes a cycle for each word. A 16-bit x takes 2 more to drop low bits, if it spans over 65,536
readings. Degree 0 has no x.

With segments, picking one takes 2 cycles, and masking out the place within it takes 2. Reading a
table's entry takes 2 cycles a word, on top of the load or addition that uses it.

## What's proved
These hold for every run that ends without a panic. The right temperature is the sensor's formula, as
computed in 64-bit floats, plus your exact trim.

- **Your routine is within your tolerance on every reading,** and its tables are within your budget.
  For a routine with no tables, the tolerance is checked on every run: the program would stop rather
  than print one that failed.
- **The worst error is the true one,** rounded up to a millionth of a degree. The reading that's named
  is the worst before that rounding, and the lowest of those that tie. The other figures are right too.
- **The printed C does the arithmetic that was checked.** Nothing overflows, and nothing is read
  outside a table, whether an `int` has 16, 32 or 64 bits.
- **Your trim is part of the constant term,** and is never a step of its own.
- **You get the cheapest routine that the search finds to pass,** and you're refused exactly when it
  finds none. A polynomial that it takes up, and that passes as soon as it's rounded to integers, is
  never lost by trying to improve it.
- **A looser tolerance or a larger budget never gets you a costlier routine,** or a refusal where you
  had a routine, for the same trim.
- **You're told exactly when your trim changed more than the constant term, changed the units, or
  caused a refusal.** Those notices come only after the routine or the refusal.
- **The exit code is 3 exactly when standard output couldn't be written.**

### Where the proofs stop
- They don't say that the search finds anything, or finds the best. They take as given which
  polynomials it tries, how it improves them, and when it gives up on one.
- They take the sensor's formula as the reference, right or wrong.
- They take C's meaning from src/c.stet, a short model of the part of C11 that's printed. They don't
  cover the `#include`, the assertion that `>>` rounds down, or the comment at the end of each line.
  The scale in the comment above the function is covered.
- They rest on checks that would stop the program if a bug broke them. Each build checks the stored
  polynomials' costs and order, and the stored bounds on the curve. Each run checks that the threads
  finished their work, and that a routine which passes with the trim doesn't overflow without it.

## What's only tested
`stet prove --thorough` checks the proofs, and `stet test --thorough --scripts` runs these tests.

- Runs end without a panic, in whatever order their threads finish, and print the same on any number
  of cores.
- The search finds routines. With no tables or trim, the cost changes at 62 tolerances. Both sides of
  each are tested, and so is that no polynomial which the search skips as hopeless would have won.
  Tables are tested to save cycles at seven tolerances and budgets.
- The fast search makes the same choices as a slow model, the fits are the best for their degrees, and
  the formula follows Planck's law.
- The model of C is right. A separate interpreter runs printed routines with a 16-bit `int`. Where
  there's a C compiler, about 90 are also compiled, and compared on every reading with a curve that's
  worked out separately.
- A trim of zero is the same as none, and a trim changes only the constant term where there's accuracy
  to spare. The notices have the right figures, in the right order.
- The command line is read correctly, and the help is as it should be. A closed, full or broken
  standard output is noticed, and a broken standard error leaves the exit code at 0.
- A run ends within five seconds on four cores. slow/timing.sh tests that, and is run by hand.

## Finding your way in src/
main.stet reads the command line, search.stet finds the routine, report.stet prints it, and
notice.stet speaks about the trim. routine.stet says what a routine is, and target.stet judges one on
every reading, with the trim folded in.

The search first tries routines with no tables (unsegmented.stet). When the program is built, each
degree is fitted by Remez exchange, and rounded to integers in many *layouts*, or choices of widths
(starts.stet). A run takes those cheapest first, and *nudges* their coefficients among neighboring
values to win back accuracy (refine.stet). If tables are allowed, it then fits and rounds each
segment, with no nudging (segments.stet). Fitting and nudging ignore the trim.
