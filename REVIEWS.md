# Reviews

## 2027-01-07, at b12f8f8
No wrong routine, wrong figure, panic or slow run was found. There's one trivial bug, in an exit code.

### What was tried
- Every step in cost for eight budgets (400 routines), 1,600 trims at or just above those steps, and
  1,391 random trimmed requests. A separate checker ran each printed routine on every reading against
  its own curve, and checked widths, table reads, the worst error and its reading, cycles and bytes.
- On those steps, the cost never fell as the tolerance tightened, and the units in the comments were
  right. A trim that's a multiple of 0.0625 only ever moved the constant term.
- 200 requests with no trim or a zero one gave the same output as the build from before trims, in the
  same time. 40 trimmed ones gave the same output on 1, 2, 3 and 4 cores, and their C ran under a
  sanitizer.
- The given cases, README.md's tables, about 80 odd command lines, and a full or closed output.
- The slowest run took 1.4 s on four cores: `0.000001 --table-bytes 65536 --trim -21.145461`.

### Bugs
1. Trivial: `pyrofit --help >/dev/full` should exit with 3, as README.md says of lost output. It says
   "The program couldn't write its standard output." and exits with 101. A lost routine does give 3.

### For the owner to decide
None of these breaks a written rule.

1. **An everyday trim can cost many cycles.** `0.1 --table-bytes 1024` takes 17 cycles, and with
   `--trim 0.1` it takes 26. The trim is rounded to 0.125, which puts the first routine's error at
   0.104. Nothing in the output says that a nearby trim, such as 0.125, would keep the 17. At exactly a
   routine's own error, or 3% above it, 135 of 800 random trims brought a costlier routine.
2. **At the tightest tolerance, most trims bring a refusal or a far slower routine.**
   `0.000001 --table-bytes 65536` takes 52 cycles. With `--trim 0.2` it takes 368, and with 0.1, 0.3 or
   0.4 it's refused, in words that don't mention the trim.
3. **A trim can change the other coefficients when the untrimmed winner would still pass.**
   `12.998396 --table-bytes 32` takes 23 cycles, and that routine passes with `--trim 44.434356` folded
   in. But that trim gets another routine, of 19 cycles. This is NOTES.md's open question. It matters to
   someone who expects a recalibration to change only the constants.
4. **A repeated option silently takes its last value.** `8 --trim 1 --trim 2` trims by 2, where someone
   who's adding a second calibration might expect 3 or an error. The `Trim:` line does show the 2.

The cheaper routines that NOTES.md says go unfound are already the owner's choice. The one at 0.1 °C
is as it says: without `+ 32768`, the error is the same.

## 2027-01-07, second review, at ad74910
No new bug was found. Bug 1 above is still there, and `--help >&-` also exits with 101. There's one
new matter for the owner, which could hurt a user.

### What was tried
- README.md's gap about layouts that are passed over with a trim. A scratch build listed all 21,299
  candidates: every start, hopeless or not, every round of its nudging, and every segmented routine.
  A separate checker ran each on every reading. The program's cycles, bytes and degree were those of
  the cheapest that passes, on both sides of every step in cost. That's 7,644 requests over 60 trims
  without tables, and 2,440 over 25 budgets from 3 to 65536 bytes.
- The time at the tightest tolerance, for 314 trims spread evenly over the ways that a trim can round.
  The slowest took 1.4 s on four cores, and 4 s on one.
- The release build gave the same output as the ordinary one on 204 requests, and on 41 of those under
  valgrind, which has no AVX-512.
- A slow or non-blocking pipe, a limit on file size, a closed or full standard error, a small stack,
  and signals during the search and the write. No routine was cut short with an exit code of 0.
- 44 odd command lines, with huge exponents, 100,000 digits, numbers that would wrap at 64 bits,
  decimal commas and a Unicode minus. None was misread.

### For the owner to decide
1. **A trim can change the result's units by a factor of 65,536, with no warning.** The trim's ticket
   says that "the result's units and the notation stay as they are". But when a trim brings another
   routine, that one may have the other width. Only the return type and the comments show it, so a
   caller that was written for the untrimmed routine still compiles, even with `-Wall -Wextra
   -Wconversion`. These are what such a caller got at reading 524288:

   | Request | Cycles | Returns | The caller's °C |
   |-|-|-|-|
   | `0.3 --table-bytes 64` | 57 | `int16_t`, times 2^4 | 1,301.5 |
   | the same with `--trim 0.1` | 58 | `int32_t`, times 2^20 | 85,304,117.8 |
   | `0.08 --table-bytes 128` | 58 | `int32_t`, times 2^20 | 1,301.5 |
   | the same with `--trim 0.2` | 55 | `int16_t`, times 2^4 | 0.02 |

   In the second pair, the tolerance doesn't force the change: the 58-cycle routine passes with that
   trim folded in, at 0.039793 °C. The units changed in 74 of 1,584 requests with round tolerances
   from 0.01 to 20, budgets from 0 to 65536, and trims of 0.1 to 0.4. All 74 allowed tables.

   This isn't listed as a bug, since each printed routine is right by its own comment, and NOTES.md's
   rule 5 asks for the cheapest. It raises the stakes of NOTES.md's open question, though: neither
   that nor README.md says that "a different routine" can have different units. Should a trim keep the
   untrimmed winner's units, or else warn that they've changed?
