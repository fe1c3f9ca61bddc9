#!/bin/sh
# Tries trims where their rounding matters: at the very error of each routine, and just below it.
set -e
. "$(dirname "$0")/common.sh"

# The cost may never fall on the way down, and someone who asks for just the error that they were
# shown pays no more.
check_step() {
  test "$cycles" -ge "$previous"
  "$PROGRAM" "$error" "$@" >again
  test "$(figure Cost again)" -eq "$cycles"
}

for options in "--trim 0.03125" "--trim -99.99" "--trim -0.02 --table-bytes 64"; do
  walk check_step 500 $options
  test "$previous" -gt 100
done

# A trim of zero is the same as none.
for request in 0.1 "0.01 --table-bytes 512"; do
  "$PROGRAM" $request >printed
  "$PROGRAM" $request --trim 0 | cmp - printed
done

# At the tightest tolerance, a trim's rounding can fail most of the segmented routines, or them all.
# slow/timing.sh times these.
"$PROGRAM" 0.000001 --table-bytes 65536 --trim 0.002493 >printed
test "$(figure Cost printed)" -eq 390
check_refusal 0.000001 --table-bytes 65536 --trim -99.999989
