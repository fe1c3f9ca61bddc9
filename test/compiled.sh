#!/bin/sh
# Compiles what the program prints, and checks its figures by running that C on every reading.
set -e
here=$(dirname "$0")
. "$here/common.sh"

if ! command -v cc >/dev/null; then
  echo "there's no C compiler" >"$SKIP_FILE"
  exit 0
fi

# Checks the file `printed` against $tolerance and $trim.
trim=0
check() {
  bits=$(fraction_bits printed)
  worst="$(figure 'Worst error' printed) $(worst_reading printed)"

  cp printed routine.c
  cc -std=c11 -O1 -Wall -Werror -I. "$here/measure.c" -lm -o measure
  ./measure "$bits" $tolerance $worst $trim

  # Again, stopping at any cast, assignment or operation that overflows.
  sed -E -e 's/\(int(16|32)_t\)\(/(int\1_t)fits(\1, /' \
    -e 's/^(  int(16|32)_t [a-z0-9]+ = )(.*);/\1fits(\2, \3);/' printed >routine.c
  grep -q 'a0 = fits(' routine.c
  cc -std=c11 -O1 -fsanitize=undefined -fsanitize-undefined-trap-on-error -I. "$here/measure.c" \
    -lm -o measure
  ./measure "$bits" $tolerance $worst $trim
}

for tolerance in 500 100 8 1 0.2 0.1 0.035 0.01 0.0003; do
  "$PROGRAM" $tolerance >printed
  check
done

# Then the routine of every step in cost.
walk check 450
test $steps -eq 62

# Segmented routines, as TOLERANCE:BYTES. The sanitizer also stops at a read outside a table.
for request in 301:4 0.00005:200 0.1:64 0.01:100 20:32 0.000001:672 100:32 0.01:512 1:256 \
  0.01:1024 0.1:1024 0.0001:4096 0.000002:65536 2:2048 0.000001:65536; do
  tolerance=${request%:*}
  "$PROGRAM" $tolerance --table-bytes ${request#*:} >printed
  figure Segments printed | grep . >>counts
  check
done

# Those have every number of segments among them.
test "$(sort -u counts | wc -l)" -eq 10

# Trimmed routines, as TOLERANCE:BYTES:TRIM. None of these trims is a whole number of units.
for request in 450:0:0.01 85.875:0:-0.03125 0.2:0:99.999999 0.001:0:-12.345678 0.1:1024:0.03125 \
  0.000002:65536:-99.999989 0.000001:65536:0.002493; do
  tolerance=${request%%:*} trim=${request##*:} rest=${request#*:}
  "$PROGRAM" $tolerance --table-bytes ${rest%:*} --trim $trim >printed
  check
done
