# pyrofit
Finds a cheap integer polynomial that turns a simulated foundry pyrometer's readings into
temperatures, and checks it on all 1,048,576 of them. Give it the error that you'll tolerate, in °C,
and it prints the routine as C.

    stet build -o tmp/pyrofit
    tmp/pyrofit 8

```c
// Degree:      4
// Cost:        31 cycles
// Tolerance:   8.000000 C
// Worst error: 7.880927 C, at reading 0
// All 1048576 readings were checked, and no value overflows on any of them.

#include <stdint.h>

_Static_assert((INT32_C(-3) >> 1) == -2 && (INT64_C(-3) >> 1) == -2, ">> must round down");

// Takes a reading from 0 to 1048575, and returns degrees Celsius times 2^20.
int32_t temperature(int32_t reading) {
  int16_t x = (int16_t)((reading >> 4) - 32768);            // units of 2^-15
  int16_t a4 = -16260;                                      // units of 2^-7
  int16_t a3 = (int16_t)(((int32_t)a4 * x) >> 15) + 13683;  // units of 2^-7
  int16_t a2 = (int16_t)(((int32_t)a3 * x) >> 15) - 2319;   // units of 2^-7
  int16_t a1 = (int16_t)(((int32_t)a2 * x) >> 17) + 10728;  // units of 2^-5
  int32_t a0 = (int32_t)((int32_t)a1 * x) + 1358075974;     // units of 2^-20
  return a0;
}
```

If nothing passes, it says so on standard error and exits with 1, as `tmp/pyrofit 0.0001` does. It
exits with 2 for a bad command line, such as one that gives `--table-bytes` or `--trim` twice, and 3
if its output was lost, whether that's a routine or the help.

On four cores with AVX-512, most searches without tables take a few milliseconds, and the slowest
about a tenth of a second and 3 MB. With only AVX2 they take about twice as long.

| Tolerance, °C | 10 | 1 | 0.1 | 0.01 | 0.001 | 0.00025 |
|-|-|-|-|-|-|-|
| Degree | 4 | 8 | 13 | 17 | 22 | 25 |
| Cycles | 31 | 59 | 151 | 368 | 478 | 544 |

## Spending memory to save cycles
    tmp/pyrofit 0.1 --table-bytes 1024

`--table-bytes N` allows up to N bytes of tables, from 0, the default, to 65536. The search then also
tries splitting the readings into 2, 4, 8 and so on up to 1,024 equal segments. They share one Horner
routine, and each coefficient has a table with a 2-byte or 4-byte entry for each segment. The winner
has the fewest cycles, then the fewest table bytes, then the lowest degree. If it's segmented, the
figures gain `Segments:` and `Tables:` lines, and the tables are printed above the routine. These
searches take about a tenth of a second on four cores, and the slowest known about half a second.

| Tolerance, °C | 0.1 | 0.1 | 0.1 | 0.01 | 0.01 | 0.001 | 0.0001 | 0.000001 |
|-|-|-|-|-|-|-|-|-|
| Table bytes | 64 | 256 | 1024 | 384 | 1024 | 2048 | 3072 | 14336 |
| Segments | 4 | 32 | 256 | 32 | 128 | 256 | 256 | 1024 |
| Degree | 6 | 3 | 1 | 4 | 2 | 2 | 3 | 3 |
| Cycles | 67 | 35 | 17 | 47 | 29 | 29 | 46 | 52 |

## Trimming by a calibration offset
    tmp/pyrofit 8 --trim 2.5

`--trim D` adds D °C to the reference curve, so an instrument that reads 2.5 °C low takes
`--trim 2.5`. D runs from -100 to 100, has at most six decimal places, and is 0 by default. It works
with or without `--table-bytes`. Unless it's zero, the figures gain a `Trim:` line.

The trim is folded into the constant term, or into every entry of that term's table, so it's never a
step of its own. It's added as the nearest whole number of the result's units, with a half going away
from zero: 2.5 adds 40 to a 16-bit term, and 2,621,440 to a 32-bit one.

Errors are measured against the curve plus the exact trim, so that rounding can move a 16-bit
result's error by up to 1/32 °C, and a 32-bit one's by about half a millionth. If that takes a routine
across your tolerance, either way, you can get a different routine than with no trim, or a refusal.
A multiple of 0.0625 needs no rounding.

So a run with a trim also searches without it. If anything but the constant term differs, even at the
same cost, it says so on standard error once the routine has been written. If the result's units
differ too, a warning follows. For `0.08 --table-bytes 128 --trim 0.2`, that's:

    pyrofit: the trim brought a different routine (cycles: 58 with no trim, 55 with it)
    pyrofit: warning: the result's units changed (degrees times 2^20 with no trim, 2^4 with it)

The exit code is still 0, even if standard error can't be written. Nothing is said if there's no
routine without the trim. If there is one but you're refused, as with
`0.000001 --table-bytes 65536 --trim 0.1`, the exit code is 1, and the refusal is followed by:

    pyrofit: with no trim, a routine was found (cycles: 52)

**The comparison is only with no trim.** The program can't know which routine your firmware was
written for. Another trim, tolerance or budget can also change the units, with no warning, and your
firmware would still compile. So check the comment above the function whenever you replace it.

The slowest known run with a trim takes about a second on four cores.

## The sensor and the processor
The sensor follows Planck's law at 2.3 µm, and its 20-bit reading spans 700 to 1,600 °C. The curve
is about six times as steep at the cold end as at the hot one.

The processor has 16-bit words, and each value is one or two of them. A load, an addition or a shift
takes a cycle for each word, and a multiplication takes 4 for each pair of words. A product has as
many words as its two factors together.

With segments, picking one takes 2 cycles, and masking out the place within it takes 2. As without
them, dropping low bits takes 2 more, and centering x takes 1 a word. A 16-bit x only drops bits where
a segment has over 65,536 readings, and degree 0 has no x. Reading a table's entry takes 2 cycles a
word, on top of the load or addition that uses it.

## How it searches
The first two steps depend only on the sensor, so they run when the program is built
(src/starts.stet). So does drawing a sketch of the curve, in 1,024 cubic pieces (src/sketch.stet).
That makes a fresh build take some tens of seconds. The other steps happen on every run.

1. Remez exchange fits each degree (src/remez.stet).
2. Each fit is rounded onto grids in many layouts, which differ in the width of x, in how many stages
   are 16-bit, and in how the last shift rounds (src/grids.stet). Each rounded fit is a *start*.
3. The layouts that might meet the tolerance are refined, cheapest first and several at once, until
   one passes (src/unsegmented.stet, src/refine.stet).
4. Refining tries the fit as it was rounded, then nudges coefficients among their neighbors
   (src/nudge.stet), and keeps the most accurate routine that passes. A candidate is tried on known
   troublesome readings first (src/trouble.stet). A promising one is scanned for its worst readings
   (src/scan.stet), which finds more such readings. The scan skips those that a bound on the routine
   rules out (src/envelope.stet).
5. The winner is run on every value of x, with none skipped and every overflow checked
   (src/accuracy.stet), and that's what is reported. Each result is compared with the sketch, and
   with the curve's formula if it could be the worst.

If tables are allowed, the run then fits every segment and rounds those fits in the same layouts,
without nudging (src/segments.stet). The ones that are within the budget and take fewer cycles than
the winner so far are tried cheapest first (src/search.stet). Each is run on the readings that
failed earlier ones, then on the coldest, where most that fail do so, and then on every reading,
against the curve's formula.

Fitting and nudging ignore a trim. It's folded into each candidate just before that's judged
(src/calibration.stet). Then the whole search runs again with no trim, and the two answers are
compared (src/notice.stet).

## What's proved
These hold with or without tables, for every run that ends without a panic. That runs do end that way
is only tested. The right temperature is the curve's formula, as computed in 64-bit floats, plus your
exact trim.

About the routine that you're given:

- **It's within your tolerance on every reading, and none of its values overflows its width.** For a
  routine without tables, this is checked on every run: the program would stop rather than print one
  that failed.
- **Its tables are within your budget.**
- **The worst error is the true one,** over every reading, rounded up to a millionth of a degree. The
  reading that's named is the worst before that rounding, and the lowest of those that tie.
- **The printed C does the arithmetic that was checked.** On every reading, no operation, cast or
  assignment overflows, and nothing is read outside a table, whether an `int` has 16, 32 or 64 bits.
- **The figures above it are its own:** its degree, segments, table bytes and cycles by the cost
  model, with your tolerance and trim.
- **Your trim is part of the constant term, and never a step of its own.** The rounded trim is added
  to that term, or to every entry of its table, and nothing else in the routine changes. But the
  routine is chosen with your trim in it, so it may be a different one than you'd get with no trim,
  and a costlier one.

About which routine you're given:

- **You get the cheapest routine that the search finds:** the fewest cycles, then the fewest table
  bytes, then the lowest degree. No segmented routine that it makes is cheaper and within your
  tolerance and budget.
- **Nudging never loses a routine.** If the search takes up a fit that's within your tolerance just as
  it was rounded, you get a routine that's at least as cheap.
- **A looser tolerance or a larger budget never gets a costlier routine,** or a refusal where there
  was a routine, for the same trim.
- **You're refused exactly when the search finds no routine within your tolerance and budget.** The
  program then exits with 1, and prints no routine.

About what you're told:

- **You're told exactly when your trim changed anything in the routine but its constant term, and
  warned exactly when it changed the result's units.** Both come only once the routine is written.
- **A refusal says that there's a routine with no trim exactly when there is one.**
- **The exit code is 3 exactly when standard output couldn't be written,** whether that was a routine
  or the help.

### Where the proofs stop
- They don't say that the search finds anything, or finds the best. They take as given which fits and
  layouts it makes, which it drops as hopeless, how it nudges and scans them, and when it gives up on
  one. So a cheaper routine may exist, and NOTES.md lists some that do. Likewise, a refusal only means
  that none was found.
- They take the curve's formula as the reference, right or wrong.
- They take C's meaning from src/c.stet, a short model of the part of C11 that's printed. They don't
  cover the `#include`, the assertion that `>>` rounds down, or the units in the comment at the end
  of each line. The result's units, in the comment above the function, are covered.
- They cover when each line about a trim is written, and its opening words. Its figures, and the
  order of the lines, are only tested.
- Reading the command line is only tested, and so is the help's text.

## What's checked on every build
The proofs rest on these, and the build stops if one doesn't hold.

- The sketch's bounds hold the formula's value at every reading.
- Each start is listed with its routine's true cost and degree, and they're in that order.

## What's checked on every run
If a bug broke one of these, the program would stop and print no routine.

- The unsegmented winner gets through the final measurement, with no overflow and within the
  tolerance.
- A start that passes with the trim folded in doesn't overflow without it.
- The threads have finished refining the winner and every hopeful start that's ranked before it.

## What's only tested
- That the search finds routines. With no tables or trim, its cost changes at 62 tolerances, and both
  sides of each are tested, to the millionth of a degree (src/prices.tests). With the proof about
  looser tolerances, that fixes the cost at every tolerance.
- That segments save cycles, at seven tolerances and budgets (src/search.tests), and that each entry
  at degree 0 is the nearest to halfway between its segment's ends (src/segments.tests).
- That it passes over no unsegmented layout that would win. Every one, hopeless or not, is
  measured as it was rounded, and then refined, at the loosest tolerance where it would beat the
  search. It has to fail both. The only ones left out are those that can't be rounded, or that
  overflow before any nudging. This is only tried with no trim.
- That the search comes to an end in any order of rounds. Just below each step in cost, 30 schedules
  are simulated (src/agenda.tests). Both ends of each step also run on 1, 2, 3 and 8 cores
  (test/steps.sh).
- That src/c.stet is right about C. An interpreter that shares none of it runs the text of generated
  routines, as on a processor with a 16-bit `int`. Where there's a C compiler, test/compiled.sh also
  compiles each step's routine, one for every number of segments and seven trimmed ones, traps
  overflows and reads outside a table, and compares every reading with a curve that's worked out
  separately.
- That the fast nudging and scanning make the same choices as plain versions (src/plain.tests,
  src/scan.tests), and that a sweep of 41 tolerances prints the routines that are on record
  (test/sweep.sh).
- That the answers with no trim are the ones from before there were trims (src/main.tests,
  test/sweep.sh), that a trim of zero is the same as none (test/trims.sh), and that a trim leaves the
  winner as it was where there's accuracy to spare (src/unsegmented.tests, src/search.tests).
- That what's said about a trim matches the C that's printed with it and without it, for 64 requests
  (test/notices.sh).
- That a run ends within five seconds on four cores. slow/timing.sh tries the slowest kind known, and
  is run by hand.
- That the formula follows Planck's law, that Remez finds the best fit, that an error equal to the
  tolerance passes, and that a bad command line or a repeated option is refused.
- That a closed, full or broken standard output is noticed and reported, and that a closed or broken
  standard error leaves the exit code at 0 (test/lost.sh).
