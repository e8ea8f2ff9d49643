#!/bin/bash
# The largest clusters get a leader.
set -eu
source "$(dirname "$0")/helpers.sh"

# The largest cluster that's allowed gets through a failover.
printf 'edit a 1\nread a\nwait 50ms\nedit a 2\ncrash leader\nread a\n' | "$PROGRAM" run --nodes 1000 > out
[ "$(count 'read a => "1"')" -eq 2 ]
grep -qx 'Unread edits that were lost: 1 of 2' out

# A bare majority of 301 nodes, of which only the last has the edit, has a leader within the bound.
{
  echo crash $(seq -f n%g 150)
  printf 'edit a 1\nwait 10s\nrestart all\n'
  echo crash $(seq -f n%g 151 300)
  printf 'wait 32100ms\nread a\n'
} | "$PROGRAM" run --nodes 301 > out
grep -q 'answered at once: read a => "1"' out
