#!/bin/bash
# A long generated script is told of and reported in full.
set -eu
source "$(dirname "$0")/helpers.sh"

# Ten minutes with faults, on five nodes. The report's totals have to match the timeline.
"$PROGRAM" generate --length 10m --seed 3 > script
"$PROGRAM" run --nodes 5 script > out
edits=$(grep -cE '^(edit|remove) ' script)
reads=$(grep -cE '^(read|contents|search)' script)
lost=$(count ' is LOST$')
waited=$(count ' answered after ')
[ "$(count ' is durable$')" -eq $((edits - lost)) ]
[ "$(count ' answered at once')" -eq $((reads - waited)) ]
grep -qx "Unread edits that were lost: $lost of $edits" out
grep -q "^Reads that had to wait: $waited of $reads " out

# It plays the same with either of the other line ends, however the reader's chunks divide them.
tr '\n' '\r' < script | "$PROGRAM" run --nodes 5 | cmp - out
awk '{ printf "%s\r\n", $0 }' script | "$PROGRAM" run --nodes 5 | cmp - out

# The same with --resend, and a save after each edit. Each edit becomes durable once, in order.
awk '{ print } /^(edit|remove) / { print "save" }' script | "$PROGRAM" run --nodes 5 --resend > out
seq "$edits" > numbers
sed -nE 's/^ *[0-9.]+s  e([0-9]+)(\.[0-9]+)? is durable$/\1/p' out | cmp - numbers
resent=$(grep -cE ' e[0-9]+ is LOST$' out)
grep -qx "Unread edits that were lost and sent again: $resent of $edits" out
grep -qx "Saves that failed: 0 of $edits" out
