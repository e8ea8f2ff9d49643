#!/bin/sh
# Runs the built program on long and large scripts.
set -eu

count() { grep -c -- "$1" out; }

# Ten minutes with faults, on five nodes. The report's totals have to match the timeline.
"$PROGRAM" generate --length 10m --seed 3 > script
"$PROGRAM" run --nodes 5 script > out
edits=$(grep -cE '^(edit|remove) ' script)
reads=$(grep -cE '^(read|contents|search)' script)
lost=$(count ' is LOST$')
waited=$(count ' answered after ')
[ "$(count ' is durable$')" -eq $((edits - lost)) ]
[ "$(count ' answered at once')" -eq $((reads - waited)) ]
grep -qx "Unread edits that were lost: $lost of $edits" out
grep -q "^Reads that had to wait: $waited of $reads " out

# It plays the same with either of the other line ends, however the reader's chunks divide them.
tr '\n' '\r' < script | "$PROGRAM" run --nodes 5 | cmp - out
awk '{ printf "%s\r\n", $0 }' script | "$PROGRAM" run --nodes 5 | cmp - out

# The same with --resend, and a save after each edit. Each edit becomes durable once, in order.
awk '{ print } /^(edit|remove) / { print "save" }' script | "$PROGRAM" run --nodes 5 --resend > out
seq "$edits" > numbers
sed -nE 's/^ *[0-9.]+s  e([0-9]+)(\.[0-9]+)? is durable$/\1/p' out | cmp - numbers
resent=$(grep -cE ' e[0-9]+ is LOST$' out)
grep -qx "Unread edits that were lost and sent again: $resent of $edits" out
grep -qx "Saves that failed: 0 of $edits" out

# A burst of 100,000 sections. The read in the middle saves the first half of them from the crash.
{
  seq 100000 | sed 's/.*/edit s& text &/'
  printf 'read s50000\nwait 50ms\ncrash leader\nread s50000\nread s50001\n'
} | "$PROGRAM" run > out
grep -qx 'Unread edits that were lost: 50000 of 100000' out
[ "$(count 'read s50000 => "text 50000"')" -eq 2 ]
grep -q 'read s50001 => no such section' out

# 100,000 reads that are all held at the same time. Each gets the text that it asked for.
seq 100000 | awk '{ print "edit s " $1; print "read s" }' | "$PROGRAM" run > out
[ "$(grep -cE ' r([0-9]+) answered after .* => "\1"$' out)" -eq 100000 ]

# 100,000 misses that are all held for the edit that added their section, and for no later wording.
seq 100000 | awk '{ print "edit pay " $1; print "read PA" }' | "$PROGRAM" run > out
[ "$(count ' waits for e1 to be copied: read PA$')" -eq 100000 ]
[ "$(count ' => no such section (did you mean pay?)$')" -eq 100000 ]

# 100 misses among 100,000 sections that aren't durable. Each waits only for the one it's offered.
{
  seq 100000 | sed 's/.*/edit s& text/'
  seq 100 | sed 's/.*/read S&/'
} | "$PROGRAM" run > out
[ "$(grep -cE ' waits for e([0-9]+) to be copied: read S\1$' out)" -eq 100 ]
[ "$(grep -cE ' read S([0-9]+) => no such section \(did you mean s\1\?\)$' out)" -eq 100 ]

# 100,000 saves of every section that are all held through a failover, and follow their edits.
{
  seq 100000 | awk '{ print "edit s" $1 " text"; print "save" }'
  printf 'crash leader\nwait 1s\n'
} | "$PROGRAM" run --resend > out
[ "$(count ' answered after .*: save => saved$')" -eq 100000 ]
grep -qx 'Unread edits that were lost and sent again: 100000 of 100000' out

# 100,000 sections are lost, and all but one are written again. A save needn't look at each.
{
  seq 100000 | sed 's/.*/edit s& old/'
  echo 'crash leader'
  seq 2 100000 | sed 's/.*/edit s& new/'
  seq 100000 | sed 's/.*/save/'
} | "$PROGRAM" run --quiet > out
[ "$(count ' save => lost \[s1\]$')" -eq 100000 ]

# The largest cluster that's allowed gets through a failover.
printf 'edit a 1\nread a\nwait 50ms\nedit a 2\ncrash leader\nread a\n' | "$PROGRAM" run --nodes 1000 > out
[ "$(count 'read a => "1"')" -eq 2 ]
grep -qx 'Unread edits that were lost: 1 of 2' out

# A bare majority of 301 nodes, of which only the last has the edit, has a leader within the bound.
{
  echo crash $(seq -f n%g 150)
  printf 'edit a 1\nwait 10s\nrestart all\n'
  echo crash $(seq -f n%g 151 300)
  printf 'wait 32100ms\nread a\n'
} | "$PROGRAM" run --nodes 301 > out
grep -q 'answered at once: read a => "1"' out

# A mistake in a script has its own exit code.
code=0
echo 'wait a while' | "$PROGRAM" run 2> err || code=$?
[ "$code" -eq 1 ]
grep -q 'line 1: expected a time' err
