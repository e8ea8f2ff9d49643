#!/bin/bash
# Reads are quick however many edits aren't yet durable.
set -eu
export LC_ALL=C
source "$(dirname "$0")/helpers.sh"

# Plays standard input, which has to take under 15 seconds of the processor's time.
play() { (ulimit -t 15; "$PROGRAM" run --quiet "$@" > out); }

# Has the searches take turns among this many words that no section has.
search_for_missing() { awk -v words="$1" '/^search/ { $0 = "search pension" n++ % words } 1'; }

outage() { echo 'crash n1 n2'; cat; }

"$PROGRAM" generate --length 1h | grep -vE '^(crash|restart|isolate|heal|loss)' > short
sed "/^edit/s/\$/$english/" short > long
reads=$(grep -cE '^(read|contents|search)' short)

# Every read waits for a leader through an hour's outage, but no search then waits for a copy.
for words in 1 20; do
  search_for_missing "$words" < long | outage | play
  grep -q "^Reads that had to wait: $reads of $reads " out
  [ "$(grep -cE ' search pension[0-9]+ +[0-9]+ms for a leader$' out)" -eq "$(grep -c ^search long)" ]
done

# It's the same for any answer that the edits leave alone: a phrase that every text has, in any
# alphabet, the contents, and a section that's missing.
grep -v ^remove long | sed 's/^search.*/search STAFF NEED/' | outage | play
sed "/^edit/s/\$/$russian/" short | search_for_missing 20 | outage | play
grep -v ^remove long | sed -E 's/^(read|search).*/contents/' | outage | play
sed -E 's/^(contents|read|search).*/read pension/' long | outage | play

# And however the backlog comes about: from copies that are put off, or from edits with no wait.
grep -vE '^(read|contents)' long | search_for_missing 20 | play --copy-after 1h
grep -q '^Reads that had to wait: 0 of ' out
seq 100000 | awk '{ print "edit pay " $1; print "search"; print "contents" }' |
  search_for_missing 20 | play
[ "$(grep -c ' contents  .*ms for e1 to be copied$' out)" -eq 100000 ]
grep -q '^Reads that had to wait: 100000 of 200000 ' out

# A section that's read after each autosave of the same text waits only for the first of them.
seq 100000 | awk '{ print "edit pay Weekly."; print "read pay" }' | play
[ "$(grep -c ' read pay  .*ms for e1 to be copied$' out)" -eq 100000 ]
