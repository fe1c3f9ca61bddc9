#!/bin/sh
# Output that can't be written mustn't look like a success, a refusal or a crash.
set -e

# The loss is all that's reported, so nothing is said about the trim of a routine that was lost.
check_lost() {
  status=0
  "$PROGRAM" "$@" 2>message || status=$?
  test $status -eq 3 || { echo "$* exited with $status" >&2; exit 1; }
  grep -q 'output was lost' message
  test "$(wc -l <message)" -eq 1
}

# Descriptor 4 is a pipe whose reader has gone.
mkfifo pipe
exec 3<>pipe 4>pipe 3<&-

for request in 8 "85.865 --trim 0.01" --help -h; do
  check_lost $request >&-
  check_lost $request >&4
  if [ -c /dev/full ]; then check_lost $request >/dev/full; fi
done

# A notice comes after the routine, and losing it changes neither that nor the exit code.
"$PROGRAM" 85.865 --trim 0.01 >printed 2>message
"$PROGRAM" 85.865 --trim 0.01 >both 2>&1
cat printed message | cmp - both
"$PROGRAM" 85.865 --trim 0.01 >again 2>&-
cmp printed again
"$PROGRAM" 85.865 --trim 0.01 >again 2>&4
cmp printed again
