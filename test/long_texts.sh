#!/bin/bash
# Sections of a real length make a run take at most twice as long as short ones do.
set -eu
export LC_ALL=C
source "$(dirname "$0")/helpers.sh"

# Plays a script, and saves how many milliseconds of the processor's time that took.
measure() {
  local TIMEFORMAT='%U %S'
  { time "$PROGRAM" run "$@" > "$1.out"; } 2> "$1.times"
  grep -q '^Failovers: [1-9][0-9][0-9]' "$1.out"
  awk '{ print int(1000 * ($1 + $2)) }' "$1.times" > "$1.ms"
}

# Takes an edit for sed that lengthens the texts, and the run's options. Other work on the machine
# can double a time, so the two scripts are played side by side, and the best of three counts.
check() {
  sed -E "$1" short > long
  for _ in 1 2 3; do
    measure short "${@:2}" &
    (measure long "${@:2}")  # In a shell of its own, or its time would take in the other's.
    wait $!
    echo "$(< short.ms)ms with short texts, and $(< long.ms)ms after ${1:0:30}"
    if [ "$(< long.ms)" -le $((2 * $(< short.ms))) ]; then return; fi
  done
  false
}

"$PROGRAM" generate --length 1h > short
check "/^edit/s/\$/$english/" --quiet

# It's the same if revisions differ only at their ends, if they don't differ, and in any alphabet.
check "s/^edit [a-z]+/&$english/" --quiet
check "s/^(edit [a-z]+).*/\\1$english/" --quiet
check "/^edit/s/\$/$russian/" --quiet

# And with the timeline, and lost edits that are sent again.
check "/^edit/s/\$/$english/" --resend
