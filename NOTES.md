# Notes

## Open questions about the spec

- **Does "isn't yet durable" mean as far as the leader knows?** Here it does, since no node can know
  more. A read may wait while the confirmations are on their way back.
- **May a failover include copying?** Here it does. A new leader serves nobody until the log that it
  inherited is durable, which takes a round trip or two, and the report counts that as waiting for a
  leader. If it answered sooner, a second failover could bring back an old edit that it lacked, and
  so take away what it had shown.
- **When does an answer "depend on" an edit?** Here, when losing the log from that edit on would
  change the answer. So a contents list doesn't wait for a change of wording, and nothing waits for
  an autosave that changed nothing. A search does wait for the edit that took a match away, and a
  read waits for an undo, even one that puts the durable text back.
- **How many nodes are "several"?** Here, 1 to 1,000. Memory grows with the square of the number,
  and without a limit a slip of the finger takes all that there is.
- **How long a run has to be quick?** Here, an hour or two of simulated time. Each new leader
  replays its whole log, so a generated working day takes minutes. Snapshots would mend that, but
  they'd be new state on each disk, with proofs of their own.
- **Should `--copy-after 0ms` copy an edit before it's acknowledged?** Here it doesn't, because of
  rule 4. The copy starts in the next millisecond, so a crash with no wait loses the edit.
- **Should a search match an accent however it was typed?** Here it ignores only case, so "STRASSE"
  finds "Straße", but an é that's one character doesn't find one that's two.

## Rules that must always hold

1. Nothing that I have read is ever lost in a failover, whether it was a section, the contents or a
   search result.
2. My read waits for copying only if its answer depends on an edit that isn't yet durable.
3. If one of a leader's edits survives, so do all that it accepted before, in the same order.
4. While there's a leader, my edit is acknowledged at once, without waiting for any copy.
5. I never read an older handbook than someone has already read, even if the network is split.
6. The report tells me of every edit that was lost and every read that waited, and of no others.

## Other rules that a user would notice

- A read copies the log only as far as the edit that it depends on. Later edits stay provisional.
- An unread edit is copied along with the oldest provisional one, so later autosaves don't put off
  a copy.
- A read that waits returns the handbook as it was when the leader took the read.
- A leader that stops leading drops its provisional edits, even if it hasn't crashed. It stops once
  200ms pass without word from a majority, or when it hears of a later term.
- While there's no leader, edits and reads wait in order. The reads that the old leader was holding
  are asked again first, in order, but an edit that was lost isn't sent again.
- Editors and readers always reach the leader, at once, even one that's isolated.
- An edit is reported lost when a later leader takes over without it. One that was copied in part
  may survive, though nobody read it. An autosave that changed nothing may be reported lost after
  its section was read, though the text is still there.
- A script starts once the first leader has taken over. When it ends, every fault is mended and all
  that's left is copied, so each edit ends as durable or lost, and each read is answered.
- `crash leader` does nothing while there's no leader, and `isolate leader` then isolates no node,
  which ends any split.
- A message takes 2ms to 10ms. Lower-numbered nodes stand for election sooner.
- Section names are case-sensitive, and are listed in byte order. A search looks only at texts.
- A name ends at ASCII whitespace, so a no-break space is part of it.
- In the report, a read that's over 40 columns wide overruns its column.
- Editing a section to a blank text keeps it in the contents. Removing one that isn't there is
  accepted, and changes nothing.
