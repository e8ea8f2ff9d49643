#!/bin/bash
# Saves get the right answers when there are 100,000 of them.
set -eu
source "$(dirname "$0")/helpers.sh"

# 100,000 saves of every section that are all held through a failover, and follow their edits.
{
  seq 100000 | awk '{ print "edit s" $1 " text"; print "save" }'
  printf 'crash leader\nwait 1s\n'
} | "$PROGRAM" run --resend > out
[ "$(count ' answered after .*: save => saved$')" -eq 100000 ]
grep -qx 'Unread edits that were lost and sent again: 100000 of 100000' out

# 100,000 sections are lost, and all but one are written again. A save needn't look at each.
{
  seq 100000 | sed 's/.*/edit s& old/'
  echo 'crash leader'
  seq 2 100000 | sed 's/.*/edit s& new/'
  seq 100000 | sed 's/.*/save/'
} | "$PROGRAM" run --quiet > out
[ "$(count ' save => lost \[s1\]$')" -eq 100000 ]
