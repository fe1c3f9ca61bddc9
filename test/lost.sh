#!/bin/sh
# A routine that can't be written mustn't look like a success, or like a refusal.
set -e

status=0
"$PROGRAM" 8 >&- 2>message || status=$?
test $status -eq 3
grep -q 'output was lost' message

# Nothing is said about the trim of a routine that was lost.
status=0
"$PROGRAM" 85.865 --trim 0.01 >&- 2>message || status=$?
test $status -eq 3
test "$(wc -l <message)" -eq 1

# What's said comes after the routine, and losing it changes neither that nor the exit code.
"$PROGRAM" 85.865 --trim 0.01 >printed 2>message
"$PROGRAM" 85.865 --trim 0.01 >both 2>&1
cat printed message | cmp - both
"$PROGRAM" 85.865 --trim 0.01 >again 2>&-
cmp printed again
