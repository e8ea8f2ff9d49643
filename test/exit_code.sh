#!/bin/bash
# A mistake in a script has its own exit code.
set -eu

code=0
echo 'wait a while' | "$PROGRAM" run 2> err || code=$?
[ "$code" -eq 1 ]
grep -q 'line 1: expected a time' err
