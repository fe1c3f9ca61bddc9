# Notes

## Rules that must always hold
These hold with or without tables, on the first and last reading of each segment as on any other.
With a trim, they're about the trimmed routine, and the reference curve plus the exact trim.

1. A routine that I'm given is within my tolerance on every reading, and the worst error that I'm
   told is its true worst, against the reference curve.
2. The printed routine does exactly the arithmetic that was checked, with the same shifts and
   rounding. No value in it overflows its width, and it never reads outside a table, on any reading.
3. The printed bytes and cycles are the routine's own, and its tables never take more bytes than I
   allowed.
4. I get the cheapest routine that was found to pass: the fewest cycles, then the fewest table bytes,
   then the lowest degree. If nothing passes, I'm told so, and I'm given no routine.
5. Allowing more bytes, or loosening my tolerance, never gets me a costlier routine, or a refusal
   where I had a routine.
6. My trim is part of the constant term, and is never a step of its own for the processor to run. A
   trim of zero is the same as none.
7. If the same request with no trim has a routine, I'm told whenever my trim changes anything in it
   but its constant term, warned whenever my trim changes the result's units, and told of that routine
   whenever I'm refused. Otherwise I get no notice about the trim. So there's none if the two routines
   differ only in the constant term, whatever the size of the difference.
8. Lost standard output exits with 3, whatever was being printed. A message that's lost on standard
   error never changes the exit code.

## Other rules
- A tolerance and a trim are written alike, so `+2.5`, `25e-1` and `2.5000000` all mean 2.5.
- A repeated option is refused even if its values are equal, or if `--help` comes after it.
- Every candidate is judged with the trim folded in, and the tolerance and the cost come before
  keeping the untrimmed routine, or its units. Of a layout's candidates that pass, the one that's most
  accurate without the trim is chosen, so that the other coefficients stay as they were if they can.
- Degrees run from 0 to 30. Without segments, 32-bit rounding loses more than the better fit gains
  past about 25, so nothing is found below about 0.00025 °C. With segments, the degree rises no
  further once every segment's fit is within 0.00000001 °C.
- At degree 0, a table's entry is the value nearest to halfway between its segment's lowest and
  highest temperatures.
- Tables are printed from the highest coefficient down, eight entries to a line, with a blank line
  after each. The counts of segments and bytes have no commas, so they can be passed back as they are.
- If an unsegmented routine wins, the output is the same as with no `--table-bytes`.
- The same command always gives the same output, on any number of cores.
- Fitting may happen when the program is built, but each run chooses its winner and checks it on
  every reading.
- The owner has chosen to leave these kinds of cheaper routine unfound:
  - A layout's nudging ends at the first overflow that a scan finds. Going back a round and learning
    that reading would give 192 cycles for 205 at 0.036 °C, 208 for 218 at 0.031, and 166 for 173 at
    0.07.
  - Some routines pay 3 or 4 cycles to round their last shift, and only win because their nudges went
    another way. At 0.1 °C, deleting `+ 32768` gives 148 cycles for 151, with the same error.
  - A stage always gets its finest grid, even if a coarser one would save a shift. At 100 °C, a line
    could take 10 cycles for 11.
