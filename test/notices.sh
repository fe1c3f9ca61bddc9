#!/bin/sh
# Works out what has to be said about a trim from the C that's printed with it and without it, and
# compares that with standard error.
set -e
. "$(dirname "$0")/common.sh"

# The C, without the constant term or its table's entries. Their length can move the comments.
code() {
  sed -e '1,/^#include/d' -e '/ c0\[.*{$/,/^}/{/,$/d;}' -e '/ a0 = /s/ [0-9]*;/;/' "$1" | tr -s ' '
}

# Takes the tolerance.
notices() {
  if [ ! -s given ]; then
    LC_ALL=C printf 'pyrofit: no routine was found within %.6f °C\n' "$1"
    if [ -s untrimmed ]; then
      echo "pyrofit: with no trim, a routine was found (cycles: $(figure Cost untrimmed))"
    fi
  fi

  if [ ! -s untrimmed ] || [ ! -s given ]; then return; fi

  if [ "$(code untrimmed)" != "$(code given)" ]; then
    echo "pyrofit: the trim brought a different routine" \
      "(cycles: $(figure Cost untrimmed) with no trim, $(figure Cost given) with it)"
  fi

  if [ "$(fraction_bits untrimmed)" != "$(fraction_bits given)" ]; then
    echo "pyrofit: warning: the result's units changed" \
      "(degrees times 2^$(fraction_bits untrimmed) with no trim," \
      "2^$(fraction_bits given) with it)"
  fi
}

# As TOLERANCE:BYTES. Each is close to some routine's error, where a trim's rounding matters.
for request in 450:0 449.99:0 85.875:0 85.865:0 7.880927:0 0.097551:0 0.000244:0 300.8:64 \
  85.875:4 33.744626:64 2.181727:64 1.898148:1024 0.3:64 0.08:128 0.077822:1024 \
  0.000001:672; do
  set -- ${request%:*} --table-bytes ${request#*:}
  "$PROGRAM" "$@" >untrimmed 2>/dev/null || test $? -eq 1
  for trim in 0.003757 -0.03 0.2 -99.9375; do
    echo "$* --trim $trim"
    status=0
    "$PROGRAM" "$@" --trim $trim >given 2>said || status=$?
    if [ -s given ]; then test $status -eq 0; else test $status -eq 1; fi
    notices "$1" >expected
    diff expected said
    echo "$status $(wc -l <said)" >>kinds
  done
done

# Those include silence, a different routine, different units, and both kinds of refusal.
test "$(sort -u kinds | wc -l)" -eq 5
