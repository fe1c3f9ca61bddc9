# Notes

## Open questions
- How hard should the search look? The brief asks for the cheapest routine that it finds, and these
  cheaper ones are known to pass. Finding them would change the routines that are printed.
  - A layout's nudging ends at the first overflow that a scan finds. Going back a round and learning
    that reading would give 192 cycles for 205 at 0.036 °C, 208 for 218 at 0.031, and 166 for 173 at
    0.07.
  - Some routines pay 3 or 4 cycles to round their last shift, and only win because their nudges went
    another way. At 0.1 °C, deleting `+ 32768` gives 148 cycles for 151, with the same error.
  - A stage always gets its finest grid, even if a coarser one would save a shift. At 100 °C, a line
    could take 10 cycles for 11.
- The brief doesn't say what units the routine returns. A 16-bit result counts sixteenths of a
  degree, and a 32-bit one counts 2^-20 °C. Converting them for display isn't part of the cost.
- Must the fitting happen in each run? The Remez fits and their costs don't depend on the tolerance,
  so they're worked out when the program is built. Nudging, choosing the winner and checking it on
  every reading still happen in each run, and no answer is stored.

## Rules that must always hold
1. The worst error that I'm told is the true worst over every reading, against the reference curve.
2. A routine that I'm given is within my tolerance on every reading.
3. No value in that routine overflows its width, on any reading.
4. The printed routine does exactly the arithmetic that was checked, with the same shifts and
   rounding.
5. I get the cheapest routine that was found to pass, and loosening my tolerance never gets me a
   costlier one.
6. If nothing passes, I'm told so, and I'm given no routine.

## Other rules
- A tolerance has at most six decimal places, and can't be negative. An error that equals it passes.
- The reference curve is the sensor's formula as computed in 64-bit floats.
- Degrees run from 0 to 30. Past about 25, 32-bit rounding loses more than the better fit gains, so
  nothing is found below about 0.00025 °C.
- Of two routines that cost the same, the one with the lower degree is printed.
- If several readings share the worst error, the lowest of them is named.
- The same tolerance always gives the same output, on any number of cores.
