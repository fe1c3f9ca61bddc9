#!/bin/sh
# Tries trims where their rounding matters: at the very error of each routine, and just below it.
set -e

figure() { sed -n "s|^// $1: *\([0-9.]*\).*|\1|p" printed; }

# Walks down until nothing passes. The cost may never fall on the way, and someone who asks for just
# the error that they were shown pays no more.
walk() {
  tolerance=500 previous=0 status=0
  while :; do
    "$PROGRAM" $tolerance "$@" >printed || { status=$?; break; }
    cycles=$(figure Cost) error=$(figure 'Worst error')
    echo "$tolerance $*: $cycles cycles"
    test "$cycles" -ge "$previous"
    "$PROGRAM" "$error" "$@" >printed
    test "$(figure Cost)" -eq "$cycles"
    tolerance=$(LC_ALL=C awk "BEGIN { printf \"%.6f\", $error - 0.000001 }") previous=$cycles
  done

  test $status -eq 1
  test "$previous" -gt 100
}

walk --trim 0.03125
walk --trim -99.99
walk --trim -0.02 --table-bytes 64

# A trim of zero is the same as none.
for request in 0.1 "0.01 --table-bytes 512"; do
  "$PROGRAM" $request >printed
  "$PROGRAM" $request --trim 0 | cmp - printed
done

# At the tightest tolerance, a trim's rounding can fail most of the segmented routines, or them all.
# slow/timing.sh times these.
"$PROGRAM" 0.000001 --table-bytes 65536 --trim 0.002493 >printed
test "$(figure Cost)" -eq 390

status=0
"$PROGRAM" 0.000001 --table-bytes 65536 --trim -99.999989 >printed || status=$?
test $status -eq 1
test ! -s printed
