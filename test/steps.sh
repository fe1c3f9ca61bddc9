#!/bin/sh
# Walks down every step in cost. The tests only play at overlapping rounds, and here they run on
# real threads.
set -e
. "$(dirname "$0")/common.sh"

# Prints the output and the exit code, without the line that repeats the tolerance.
answer() {
  status=0
  STET_CORES=$2 "$PROGRAM" "$1" >output 2>&1 || status=$?
  sed '/^\/\/ Tolerance:/d' output
  echo "exit $status"
}

# The tolerance has to get the expected answer, however many cores race for it.
check() {
  for cores in 1 2 3 8; do
    answer "$1" $cores >found
    diff expected found || { echo "at $1 on $cores cores"; exit 1; }
  done
}

check_step() {
  test "$cycles" -gt "$previous"
  { sed '/^\/\/ Tolerance:/d' printed; echo 'exit 0'; } >expected
  check $tolerance

  # Someone who asks for just the error that they were shown gets the same routine.
  check "$error"
}

walk check_step 9000000000000

# src/prices.tests lists the steps.
test $steps -eq 62
printf 'pyrofit: no routine was found within 0.000244 °C\nexit 1\n' >expected
check $tolerance

# Some degrees fit this well, but 32 bits aren't enough to evaluate them.
check_refusal 0.0001
