#!/bin/sh
# Tries a grid of tolerances and budgets. The tables have to be the size that's printed and within
# the budget, and neither more bytes nor a looser tolerance may cost more.
set -e
. "$(dirname "$0")/common.sh"

refused=9999

for tolerance in 0 0.000001 0.0001 0.019112 0.1 34; do
  "$PROGRAM" $tolerance >unsegmented 2>&1 || test $? -eq 1
  with_fewer=$refused
  for budget in 0 3 84 672 4096 65536; do
    status=0
    "$PROGRAM" $tolerance --table-bytes $budget >printed 2>&1 || status=$?
    cycles=$refused
    if [ $status -ne 1 ]; then test $status -eq 0; cycles=$(figure Cost printed); fi
    echo "$tolerance in $budget bytes: $cycles cycles"

    if grep -q '^static' printed; then
      bytes=$(awk '/^static/ { size = $3 == "int16_t" ? 2 : 4 } /,$/ { total += NF * size }
        END { print total }' printed)
      test "$bytes" -eq "$(figure Tables printed)"
      test "$bytes" -le $budget
    else
      cmp printed unsegmented
    fi

    test "$cycles" -le "$with_fewer"
    if [ -f tighter.$budget ]; then test "$cycles" -le "$(cat tighter.$budget)"; fi
    with_fewer=$cycles
    echo "$cycles" >tighter.$budget
  done

  # The largest budget prints the same on one core.
  STET_CORES=1 "$PROGRAM" $tolerance --table-bytes 65536 2>&1 | cmp - printed
done
