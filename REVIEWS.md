# Reviews

## 2027-01-07, at b12f8f8
No wrong routine, wrong figure, panic or slow run was found. There's one trivial bug, in an exit code.

### What was tried
- Every step in cost for eight budgets (400 routines), 1,600 trims at or just above those steps, and
  1,391 random trimmed requests. A separate checker ran each printed routine on every reading against
  its own curve, and checked widths, table reads, the worst error and its reading, cycles and bytes.
- On those steps, the cost never fell as the tolerance tightened, and the units in the comments were
  right. A trim that's a multiple of 0.0625 only ever moved the constant term.
- 200 requests with no trim or a zero one gave the same output as the build from before trims, in the
  same time. 40 trimmed ones gave the same output on 1, 2, 3 and 4 cores, and their C ran under a
  sanitizer.
- The given cases, README.md's tables, about 80 odd command lines, and a full or closed output.
- The slowest run took 1.4 s on four cores: `0.000001 --table-bytes 65536 --trim -21.145461`.

### Bugs
1. Trivial: `pyrofit --help >/dev/full` should exit with 3, as README.md says of lost output. It says
   "The program couldn't write its standard output." and exits with 101. A lost routine does give 3.

### For the owner to decide
None of these breaks a written rule.

1. **An everyday trim can cost many cycles.** `0.1 --table-bytes 1024` takes 17 cycles, and with
   `--trim 0.1` it takes 26. The trim is rounded to 0.125, which puts the first routine's error at
   0.104. Nothing in the output says that a nearby trim, such as 0.125, would keep the 17. At exactly a
   routine's own error, or 3% above it, 135 of 800 random trims brought a costlier routine.
2. **At the tightest tolerance, most trims bring a refusal or a far slower routine.**
   `0.000001 --table-bytes 65536` takes 52 cycles. With `--trim 0.2` it takes 368, and with 0.1, 0.3 or
   0.4 it's refused, in words that don't mention the trim.
3. **A trim can change the other coefficients when the untrimmed winner would still pass.**
   `12.998396 --table-bytes 32` takes 23 cycles, and that routine passes with `--trim 44.434356` folded
   in. But that trim gets another routine, of 19 cycles. This is NOTES.md's open question. It matters to
   someone who expects a recalibration to change only the constants.
4. **A repeated option silently takes its last value.** `8 --trim 1 --trim 2` trims by 2, where someone
   who's adding a second calibration might expect 3 or an error. The `Trim:` line does show the 2.

The cheaper routines that NOTES.md says go unfound are already the owner's choice. The one at 0.1 °C
is as it says: without `+ 32768`, the error is the same.
