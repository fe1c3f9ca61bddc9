#!/bin/sh
# Tightens the tolerance until nothing passes. The cost may never fall on the way.
set -e

previous=0
for tolerance in 9000000000000 450 449 34 7.88 2.3 0.76 0.75 0.2 0.19 0.035 0.024 0.023 0.0007; do
  "$PROGRAM" $tolerance >printed.c
  cycles=$(sed -n 's/.*Cost: *\([0-9]*\) cycles*$/\1/p' printed.c)
  echo "$tolerance: $cycles cycles"
  test "$cycles" -ge "$previous"
  previous=$cycles
done

# Some degrees fit this well, but 32 bits aren't enough to evaluate them.
status=0
"$PROGRAM" 0.0001 >printed.c 2>message || status=$?
test $status -eq 1
test ! -s printed.c
grep -q 'no routine was found' message
