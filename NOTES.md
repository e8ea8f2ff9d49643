# Notes

## Open questions about the spec

None.

## Rules that must always hold

1. Nothing that I have read is ever lost in a failover, whether it was a section, a suggestion, the
   contents or a search result.
2. My read waits for copying only if its answer depends on an edit that isn't yet durable.
3. If one of a leader's edits survives, so do all that it accepted before, in the same order.
4. While there's a leader, my edit is acknowledged at once, without waiting for any copy.
5. I never read an older handbook than someone has already read, even if the network is split.
6. The report tells me of every edit that was lost and every read that waited, and of no others.
7. Once I'm told `saved`, no failover loses an edit that the save covered. I'm told that a section
   is lost only if its covered edit was.
8. With `--resend`, whatever the faults, each of the script's edits becomes durable exactly once, in
   the script's order. So old wording never overwrites newer, and a read takes in every edit that's
   before it in the script.
9. A read of a section that exists gives its text, and never a suggestion.
10. Otherwise I'm offered a section whenever one fits, and it's the best of those that do.
11. Whenever a majority is up and can talk without loss, I soon get a leader and my answer, whatever
    the cluster's size and its earlier faults. The leader comes within 2 seconds plus 100ms for each
    node.
12. A script plays the same whichever line ends it has.

Rules 1 to 6 hold with saves and with `--resend`, taking each try as an edit. No shortcut that
makes a run quicker may weaken rule 1 or 2.

## Other rules that a user would notice

- "Durable" means that the leader knows it to be, so a read may wait while the confirmations are on
  their way back.
- A new leader serves nobody until the log that it inherited is durable. The report counts that as
  waiting for a leader.
- An answer depends on an edit if losing the log from that edit on would change it. So a contents
  list doesn't wait for a change of wording, and no read waits for an autosave that changed nothing.
  A search does wait for the edit that took a match away, and a read waits for an undo, even one
  that puts the durable text back.
- A section fits a read if its name starts with the name that was asked for, or is that name,
  ignoring case as a search does. A blank section can fit, and a removed one can't. The best has the
  fewest bytes in its name as it's written, and then is first in the contents.
- A suggestion, or the lack of one, is part of the answer. So a read of a missing section waits for
  the edit that added the suggested section, and for the removal of the section that was asked for
  or of one that would have been suggested instead. It doesn't wait for a change of wording, or for
  a worse fit to come or go.
- A cluster has 1 to 1,000 nodes.
- A run has to be quick for an hour or two of simulated time, even through an outage, and about as
  quick with `--resend`. With sections of 2 KB it takes at most about twice as long as with short
  ones. README.md's limits are the exceptions: over a few dozen nodes, `--resend` when leaders fail
  sooner than they copy, misses among long or removed names, and many different searches of a long
  backlog.
- Heavy loss may keep a large cluster without a leader for long.
- Even with `--copy-after 0ms`, an edit is acknowledged before it's copied. The copy starts in the
  next millisecond, so a crash with no wait loses the edit.
- A search ignores only case, so "STRASSE" finds "Straße", but an é that's one character doesn't
  find one that's two. Turkish İ isn't paired with i, nor I with ı.
- A read copies the log only as far as the edit that it depends on. Later edits stay provisional.
- An unread edit is copied along with the oldest provisional one, so later autosaves don't put off
  a copy.
- A read that waits returns the handbook as it was when the leader took the read.
- A leader that stops leading drops its provisional edits, even if it hasn't crashed. It stops once
  200ms pass without word from a majority, or when it hears of a later term.
- While there's no leader, edits, reads and saves wait in one order. The reads and saves that the
  old leader was holding are asked again first, in that order.
- Editors and readers always reach the leader, at once, even one that's isolated.
- An edit is reported lost when a later leader takes over without it. One that was copied in part
  may survive, though nobody read it. An autosave that changed nothing may be reported lost after
  its section was read, though the text is still there.
- A script starts once the first leader has taken over. When it ends, every fault is mended and all
  that's left is copied, so each edit ends as durable or lost, and each read and save is
  answered.
- `crash leader` does nothing while there's no leader, and `isolate leader` then isolates no node,
  which ends any split.
- A message takes 2ms to 10ms. Lower-numbered nodes stand for election sooner.
- Section names are case-sensitive, and are listed in byte order. A search looks only at texts.
- A name ends at ASCII whitespace, so a no-break space is part of it.
- In the report, a read that's over 40 columns wide overruns its column.
- Editing a section to a blank text keeps it in the contents. Removing one that isn't there is
  accepted, and changes nothing.
- A save covers the last `edit` or `remove` of its section that's earlier in the script, or of each
  section if it names none. Later edits don't change what it covers, and it holds up no request.
- A save waits while a covered edit isn't durable or lost, even an autosave that changed nothing.
  The log is copied as far as the last such edit. Any other save that a leader takes is answered at
  once, and starts no copy.
- A save's answer is `saved`, `nothing to save`, or the sections whose covered edit was lost, in the
  contents' order. Reads and saves that stop waiting together are answered in the script's order.
- Saves aren't counted as reads. The report lists those that failed, if the script has any save.
- A lost edit is sent again only with `--resend`, and then even after the script's end. A new leader
  accepts all that were just lost, in their old order, before any waiting request. None is skipped,
  and a read that's asked again takes them all in, even those that are after it in the script.
- The tries of e4 are e4, e4.2, e4.3 and so on, each with its own fate. A save follows its edits
  through their tries. The report's heading counts the script's edits, and it lists each lost try.
