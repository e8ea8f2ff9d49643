# Notes

## Open questions about the spec

None.

## Rules that must always hold

1. Nothing that I have read is ever lost in a failover, whether it was a section, a suggestion, the
   contents or a search result. Nor do I ever read an older handbook than someone has already read,
   even if the network is split.
2. My read waits for copying only if its answer depends on an edit that isn't yet durable.
3. If one of a leader's edits survives, so do all that it accepted before, in the same order.
4. While there's a leader, my edit is acknowledged at once, without waiting for any copy.
5. The report tells me of every edit that was lost and every read that waited, and of no others.
6. Once I'm told `saved`, no failover loses an edit that the save covered. I'm told that a section
   is lost only if its covered edit was.
7. With `--resend`, whatever the faults, each of the script's edits becomes durable exactly once, in
   the script's order. So old wording never overwrites newer, and a read takes in every edit that's
   before it in the script.
8. A read of a section that exists gives its text, and never a suggestion. Otherwise I'm offered the
   best of the sections that fit, whenever one does.
9. Whenever a majority is up and can talk without loss, I get my answer, whatever the cluster's size
   and its earlier faults. The leader comes within 2 seconds plus 100ms for each node.
10. A script plays the same whichever line ends it has.

Rules 1 to 5 hold with saves and with `--resend`, taking each try as an edit. No shortcut that makes
a run quicker may weaken rule 1 or 2.

## Other rules that a user would notice

These are the ones that neither SPEC.md nor README.md gives.

### Reads

- An answer depends on an edit if losing the log from that edit on would change it. So no read waits
  for an autosave that changed nothing, but one waits for an undo, even one that puts the durable
  text back. A search waits for the edit that took a match away. The contents don't wait for a
  change of wording.
- A read of a missing section waits for the edit that added the suggested section, and for the
  removal of the section that was asked for or of one that would have been suggested instead. It
  doesn't wait for a change of wording, or for a worse fit to come or go.
- A read or a save may wait while the confirmations of a copy are on their way back to the leader.

### Names and texts

- Section names are case-sensitive, and are listed in byte order. A name ends at ASCII whitespace,
  so a no-break space is part of it.
- A section with a blank text is in the contents, and can be suggested. A removed one can't be.
  Removing a section that isn't there is accepted, and changes nothing.
- A search looks only at texts. It and a suggestion ignore only case, so "STRASSE" finds "Straße",
  but an é that's one character doesn't find one that's two.
- A name that differs only in case from what was asked for can be suggested. Its bytes are counted
  as it's written.

### Copies and losses

- An unread edit is copied along with the oldest provisional one. Even with `--copy-after 0ms`, the
  copy starts in the next millisecond, so a crash with no wait loses the edit.
- An edit is reported lost when a later leader takes over without it. One that was copied in part
  may survive, though nobody read it. An autosave that changed nothing may be reported lost after
  its section was read, though the text is still there.
- A save waits even for an autosave that changed nothing, and holds up no other request. It lists
  lost sections in the contents' order.
- A lost edit is sent again only with `--resend`, and then even after the script's end. None is
  skipped, and a read that's asked again takes them all in, even those that are after it in the
  script.

### Leaders and faults

- Editors and readers always reach the leader, at once, even one that's isolated.
- A leader stops leading once 200ms pass without word from a majority, or when it hears of a later
  term. It then drops its provisional edits, even if it hasn't crashed.
- A new leader serves nobody until the log that it inherited is durable. The report counts that as
  waiting for a leader.
- Edits, reads and saves wait for a leader in the script's order, behind any that the old leader was
  holding. Reads and saves that stop waiting together are answered in that order too.
- `crash leader` does nothing while there's no leader, and `isolate leader` then isolates no node,
  which ends any split.
- A message takes 2ms to 10ms. Lower-numbered nodes stand for election sooner.

### A run

- A script starts once the first leader has taken over. When it ends, every fault is mended and all
  that's left is copied, so each read and save is answered.
- In the report, a read that's over 40 columns wide overruns its column.
- Except as README.md's limits say, a run has to be quick for an hour or two of simulated time, even
  through an outage, and about as quick with `--resend`. With sections of 2 KB it takes at most
  about twice as long as with short ones.
