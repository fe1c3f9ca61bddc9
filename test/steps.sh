#!/bin/sh
# Walks down every step in cost, each time asking for a millionth of a degree less than the last
# routine's error. The tests only play at overlapping rounds, and here they run on real threads.
set -e

# Prints the output and the exit code, without the line that repeats the tolerance.
answer() {
  status=0
  STET_CORES=$2 "$PROGRAM" "$1" >printed 2>&1 || status=$?
  sed '/^\/\/ Tolerance:/d' printed
  echo "exit $status"
}

# The tolerance has to get the expected answer, however many cores race for it.
check() {
  for cores in 1 2 3 8; do
    answer "$1" $cores >found
    diff expected found || { echo "at $1 on $cores cores"; exit 1; }
  done
}

tolerance=9000000000000 previous=0 steps=0
while answer $tolerance 1 >expected && grep -qx 'exit 0' expected; do
  cycles=$(sed -n 's/.*Cost: *\([0-9]*\) cycles*$/\1/p' expected)
  error=$(sed -n 's/.*Worst error: \([0-9.]*\) C.*/\1/p' expected)
  echo "$tolerance down to $error: $cycles cycles"
  test "$cycles" -gt "$previous"
  check $tolerance

  # Someone who asks for just the error that they were shown gets the same routine.
  check "$error"

  tolerance=$(LC_ALL=C awk "BEGIN { printf \"%.6f\", $error - 0.000001 }")
  previous=$cycles steps=$((steps + 1))
done

# src/prices.tests lists the steps.
test $steps -eq 62
printf 'pyrofit: no routine was found within 0.000244 °C\nexit 1\n' >expected
check $tolerance
