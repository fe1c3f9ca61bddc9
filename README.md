# pyrofit
Finds a cheap integer polynomial that turns a simulated foundry pyrometer's readings into
temperatures, and checks it on all 1,048,576 of them. Give it the error that you'll tolerate, in °C,
and it prints the routine as C.

    stet build -o tmp/pyrofit
    tmp/pyrofit 8

```c
// Degree:      4
// Cost:        31 cycles
// Tolerance:   8.000000 C
// Worst error: 7.880927 C, at reading 0
// All 1048576 readings were checked, and no value overflows on any of them.

#include <stdint.h>

_Static_assert((INT32_C(-3) >> 1) == -2 && (INT64_C(-3) >> 1) == -2, ">> must round down");

// Takes a reading from 0 to 1048575, and returns degrees Celsius times 2^20.
int32_t temperature(int32_t reading) {
  int16_t x = (int16_t)((reading >> 4) - 32768);            // units of 2^-15
  int16_t a4 = -16260;                                      // units of 2^-7
  int16_t a3 = (int16_t)(((int32_t)a4 * x) >> 15) + 13683;  // units of 2^-7
  int16_t a2 = (int16_t)(((int32_t)a3 * x) >> 15) - 2319;   // units of 2^-7
  int16_t a1 = (int16_t)(((int32_t)a2 * x) >> 17) + 10728;  // units of 2^-5
  int32_t a0 = (int32_t)((int32_t)a1 * x) + 1358075974;     // units of 2^-20
  return a0;
}
```

If nothing passes, it says so on standard error and exits with 1, as `tmp/pyrofit 0.0001` does. It
exits with 2 for a bad command line, and 3 if its output was lost. On four cores with AVX-512, most
searches take a few milliseconds, and the slowest about a tenth of a second and 3 MB. With only AVX2
they take about twice as long.

| Tolerance, °C | 10 | 1 | 0.1 | 0.01 | 0.001 | 0.00025 |
|-|-|-|-|-|-|-|
| Degree | 4 | 8 | 13 | 17 | 22 | 25 |
| Cycles | 31 | 59 | 151 | 368 | 478 | 548 |

## The sensor and the processor
The sensor follows Planck's law at 2.3 µm, and its 20-bit reading spans 700 to 1,600 °C. The curve
is about six times as steep at the cold end as at the hot one.

The processor has 16-bit words, and each value is one or two of them. A load, an addition or a shift
takes a cycle for each word, and a multiplication takes 4 for each pair of words. A product has as
many words as its two factors together.

## How it searches
The first two steps depend only on the sensor, so they run when the program is built
(src/starts.stet). So does drawing a sketch of the curve, in 1,024 cubic pieces (src/sketch.stet).
That makes a fresh build take some tens of seconds. The other steps happen on every run.

1. Remez exchange fits each degree (src/remez.stet).
2. Each fit is rounded onto grids in many layouts, which differ in the width of x, in how many stages
   are 16-bit, and in how the last shift rounds (src/grids.stet).
3. The layouts that might meet the tolerance are refined, cheapest first and several at once, until
   one passes (src/search.stet, src/refine.stet).
4. Refining nudges coefficients among their neighbors (src/nudge.stet). A candidate is tried on known
   troublesome readings first (src/trouble.stet). A promising one is scanned for its worst readings
   (src/scan.stet), which finds more such readings. The scan skips those that a bound on the routine
   rules out (src/envelope.stet).
5. The winner is run on every value of x, with none skipped and every overflow checked
   (src/accuracy.stet), and that's what is reported. Each result is compared with the sketch, and
   with the curve's formula if it could be the worst.

## What's proved
- The final measurement gives the true worst error over every reading, against the curve's formula
  as computed in 64-bit floats, rounded up to a millionth of a degree. The reading that it names has
  that error, once it's rounded the same way.
- That measurement refuses a routine exactly when some coefficient, product, shifted term or sum
  overflows its width on some reading.

## What's checked on every build
The first proof needs the sketch's bounds to hold the formula's value at every reading. The build
tests all of them, and stops if one doesn't.

## What's checked on every run
The winner has to get through that measurement, with no overflow and within the tolerance. If a bug
in the search chose one that didn't, the program would stop and print no routine.

## What's only tested
- That the printed C and its figures are what was measured. One test interprets the text of
  generated routines, as on a processor with a 16-bit `int`. Another compiles the program's output,
  traps overflows, and compares every reading with a curve that's worked out separately.
- That the formula follows Planck's law, that Remez finds the best fit, and the cycle counts.
- That the fast nudging and scanning make the same choices as plain versions (src/plain.tests,
  src/scan.tests), and that a sweep of 41 tolerances prints what the untuned program did, on one
  core and on four (test/sweep.sh).
- That the search finds routines, picks the cheapest of those that pass, and never picks a costlier
  one for a looser tolerance. It's a heuristic, so a cheaper routine than the one printed may exist.
