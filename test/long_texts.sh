#!/bin/bash
# Sections of a real length make a run take at most twice as long as short ones do.
set -eu
export LC_ALL=C

# Runs the program, and prints how many milliseconds of the processor's time that took.
cost() {
  local TIMEFORMAT='%U %S'
  { time "$PROGRAM" run "$@" > out; } 2> times
  grep -q '^Failovers: [1-9][0-9][0-9]' out
  awk '{ print int(1000 * ($1 + $2)) }' times
}
shopt -s inherit_errexit

# Takes what the short script cost, the edit for sed that lengthens it, and any options.
check() {
  sed -E "$2" short > long
  long_ms=$(cost "${@:3}" long)
  echo "$1ms with short texts, and ${long_ms}ms after ${2:0:60}"
  [ "$long_ms" -le $((2 * $1)) ]
}

english=$(printf ' Staff need their manager’s approval.%.0s' $(seq 55))

"$PROGRAM" generate --length 1h > short
short_ms=$(cost --quiet short)
check "$short_ms" "/^edit/s/\$/$english/" --quiet
