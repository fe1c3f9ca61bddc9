#!/bin/sh
# A routine that can't be written mustn't look like a success, or like a refusal.
set -e

status=0
"$PROGRAM" 8 >&- 2>message || status=$?
test $status -eq 3
grep -q 'output was lost' message
