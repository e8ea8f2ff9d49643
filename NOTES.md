# Notes

## Open questions about the spec

- **Does "isn't yet durable" mean as far as the leader knows?** Here it does, since no node can know
  more. A read may wait while the confirmations are on their way back.
- **May a failover include copying?** Here it does. A new leader serves nobody until the log that it
  inherited is durable, which takes a round trip or two, and the report counts that as waiting for a
  leader. If it answered sooner, a second failover could bring back an old edit that it lacked, and
  so take away what it had shown.
- **When does an answer "depend on" an edit?** Here, when losing the log from that edit on would
  change the answer. So a contents list doesn't wait for a change of wording, and nothing waits for
  an autosave that changed nothing. A search does wait for the edit that took a match away, and a
  read waits for an undo, even one that puts the durable text back.

## Rules that must always hold

1. Nothing that I have read is ever lost in a failover, whether it was a section, the contents or a
   search result.
2. My read waits for copying only if its answer depends on an edit that isn't yet durable.
3. If one of a leader's edits survives, so do all that it accepted before, in the same order.
4. While there's a leader, my edit is acknowledged at once, without waiting for any copy.
5. I never read an older handbook than someone has already read, even if the network is split.
6. The report tells me of every edit that was lost and every read that waited, and of no others.
