#!/bin/bash
# Reads get the right answers when there are 100,000 of them, or as many sections.
set -eu
source "$(dirname "$0")/helpers.sh"

# A burst of 100,000 sections. The read in the middle saves the first half of them from the crash.
{
  seq 100000 | sed 's/.*/edit s& text &/'
  printf 'read s50000\nwait 50ms\ncrash leader\nread s50000\nread s50001\n'
} | "$PROGRAM" run > out
grep -qx 'Unread edits that were lost: 50000 of 100000' out
[ "$(count 'read s50000 => "text 50000"')" -eq 2 ]
grep -q 'read s50001 => no such section' out

# 100,000 reads that are all held at the same time. Each gets the text that it asked for.
seq 100000 | awk '{ print "edit s " $1; print "read s" }' | "$PROGRAM" run > out
[ "$(grep -cE ' r([0-9]+) answered after .* => "\1"$' out)" -eq 100000 ]

# 100,000 misses that are all held for the edit that added their section, and for no later wording.
seq 100000 | awk '{ print "edit pay " $1; print "read PA" }' | "$PROGRAM" run > out
[ "$(count ' waits for e1 to be copied: read PA$')" -eq 100000 ]
[ "$(count ' => no such section (did you mean pay?)$')" -eq 100000 ]

# 100 misses among 100,000 sections that aren't durable. Each waits only for the one it's offered.
{
  seq 100000 | sed 's/.*/edit s& text/'
  seq 100 | sed 's/.*/read S&/'
} | "$PROGRAM" run > out
[ "$(grep -cE ' waits for e([0-9]+) to be copied: read S\1$' out)" -eq 100 ]
[ "$(grep -cE ' read S([0-9]+) => no such section \(did you mean s\1\?\)$' out)" -eq 100 ]
