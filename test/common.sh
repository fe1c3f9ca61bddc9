# What the scripts share: reading a printed routine's figures, and walking down the steps in cost.

# Takes a figure's name, such as Cost, and a file.
figure() { sed -n "s|^// $1: *\([0-9.]*\).*|\1|p" "$2"; }

# These two take a file.
worst_reading() { sed -n 's|^// Worst error: .*, at reading \([0-9]*\)$|\1|p' "$1"; }
fraction_bits() { sed -n 's|^// .* times 2^\([0-9]*\)\.$|\1|p' "$1"; }

# The program has to refuse these arguments, say so on standard error, and print no routine.
check_refusal() {
  status=0
  "$PROGRAM" "$@" >printed 2>message || status=$?
  test $status -eq 1
  test ! -s printed
  grep -q 'no routine was found' message
}

# Usage: walk VISIT TOLERANCE [OPTION...]
#
# Asks for a routine, and then again for a millionth of a degree less than its error, until it's
# refused. VISIT is called with the options for each routine, which is in the file `printed`. It can
# read $tolerance, $cycles, $error and the $previous routine's cycles. Afterward, $steps counts the
# routines, and $tolerance is the one that was refused.
walk() {
  visit=$1 tolerance=$2 previous=0 steps=0
  shift 2
  while "$PROGRAM" $tolerance "$@" >printed; do
    cycles=$(figure Cost printed) error=$(figure 'Worst error' printed)
    echo "$tolerance down to $error: $cycles cycles $*"
    $visit "$@"
    tolerance=$(LC_ALL=C awk "BEGIN { printf \"%.6f\", $error - 0.000001 }")
    previous=$cycles steps=$((steps + 1))
  done

  check_refusal $tolerance "$@"
}
