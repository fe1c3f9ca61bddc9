# Notes

## Open questions
- Should I be told if a trim picks a routine that differs only in its constant term, but not by the
  rounded trim? The ticket says both that I'm told of anything but the untrimmed routine with the trim
  folded in, and that I'm not if only the constant term moved. Rule 11 is kept, so I'm not told. No
  request is known to do this.

## Rules that must always hold
These hold for segmented routines too, on the first and last reading of each segment as on any other.
With a trim, they're about the trimmed routine, and the reference curve plus the exact trim.

1. The worst error that I'm told is the true worst over every reading, against the reference curve.
2. A routine that I'm given is within my tolerance on every reading.
3. No value in that routine overflows its width, and it never reads outside a table, on any reading.
4. The printed routine does exactly the arithmetic that was checked, with the same shifts and
   rounding.
5. I get the cheapest routine that was found to pass: the fewest cycles, then the fewest table bytes,
   then the lowest degree.
6. Allowing more bytes, or loosening my tolerance, never gets me a costlier routine, or a refusal
   where I had a routine.
7. The tables that I'm given never take more bytes than I allowed, and the printed bytes and cycles
   are the routine's own.
8. If nothing passes, I'm told so, and I'm given no routine.
9. My trim is part of the constant term, and is never a step of its own for the processor to run.
10. With no trim, or a trim of zero, I get exactly the answer that I did before there were trims, as
    fast.
11. I'm told whenever my trim changes anything in the routine but its constant term, and warned
    whenever it changes the result's units. Otherwise I'm told neither. The comparison is with the
    *untrimmed routine*, which is the answer to the same request with no trim, if there is one.
12. A refusal mentions the trim exactly when I'd have had a routine without it.
13. Lost output exits with 3, whatever was being printed. That means standard output: a message that's
    lost on standard error never changes the exit code.

## Other rules
- A tolerance has at most six decimal places, and can't be negative. An error that equals it passes.
- The reference curve is the sensor's formula as computed in 64-bit floats. The trim is added to that
  with no rounding.
- A trim is written as a tolerance is, so `+2.5`, `25e-1` and `2.5000000` all mean 2.5.
- A repeated option is refused even if its values are equal, or if `--help` comes after it.
- The constant term only moves by whole units, so a trim can change a routine's error by up to half
  of one. Every candidate is judged with the trim folded in. So a trim can bring a costlier routine
  or a refusal, and sometimes a cheaper routine. The tolerance and the cost come before keeping the
  untrimmed routine, or its units.
- Fitting and nudging ignore the trim. Of a layout's candidates that pass with it, the one that's
  most accurate without it is chosen, so that the other coefficients stay as they were if they can.
- A 16-bit result counts sixteenths of a degree, and a 32-bit one counts 2^-20 °C, with or without
  segments. Converting them for display isn't part of the cost.
- Degrees run from 0 to 30. Without segments, 32-bit rounding loses more than the better fit gains
  past about 25, so nothing is found below about 0.00025 °C.
- Segmented routines are rounded and not nudged. Their degree rises no further once every segment's
  fit is within 0.00000001 °C.
- At degree 0, a table's entry is the value nearest to halfway between its segment's lowest and
  highest temperatures.
- Tables are printed from the highest coefficient down, eight entries to a line, with a blank line
  after each. The counts of segments and bytes have no commas, so they can be passed back as they are.
- If an unsegmented routine wins, the output is the same as with no `--table-bytes`.
- If several readings share the worst error, the lowest of them is named.
- The same command always gives the same output, on any number of cores.
- Fitting may happen when the program is built, but each run chooses its winner and checks it on
  every reading.
- Users are told that a cheaper routine may exist. The owner has chosen to leave these kinds unfound:
  - A layout's nudging ends at the first overflow that a scan finds. Going back a round and learning
    that reading would give 192 cycles for 205 at 0.036 °C, 208 for 218 at 0.031, and 166 for 173 at
    0.07.
  - Some routines pay 3 or 4 cycles to round their last shift, and only win because their nudges went
    another way. At 0.1 °C, deleting `+ 32768` gives 148 cycles for 151, with the same error.
  - A stage always gets its finest grid, even if a coarser one would save a shift. At 100 °C, a line
    could take 10 cycles for 11.
