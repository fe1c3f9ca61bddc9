#!/bin/sh
# Every run has to end within five seconds on four cores. Give this an optimized build and an idle
# machine, which is why it isn't among the scripts in test/, that run side by side:
#
#     stet build -o tmp/pyrofit && PROGRAM=tmp/pyrofit slow/timing.sh
set -e

# The slowest runs have the tightest tolerance and the largest budget. Their time depends on how far
# the trim is from a whole number of units, and these steps of a millionth cover that range.
for trim in 0.002493 -99.999989 $(LC_ALL=C seq -f %.6f 0 0.000001 0.0002); do
  status=0
  timeout 5 "$PROGRAM" 0.000001 --table-bytes 65536 --trim "$trim" >/dev/null 2>&1 || status=$?
  test $status -le 1 || { echo "exit $status at a trim of $trim"; exit 1; }
done
