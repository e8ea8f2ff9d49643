# Durable Before Anyone Reads

A simulator of a replicated handbook. The leader acknowledges an edit at once and copies it later,
but a read first makes the edits that it depends on durable on a majority of nodes. You crash
leaders from a script, and it reports which unread edits were lost and which reads had to wait.
Editors can `save` to learn whether their work is safe, and with `--resend` they send lost edits
again.

## Running it

Build it with `stet build`, which writes `tmp/main`. Then play [a script](examples/failover.txt):

```
$ tmp/main run --quiet examples/failover.txt
Failovers: 1
Unread edits that were lost: 1 of 4
  e4  accepted by n1 at 1.283s  edit pay Salaries are paid weekly.
Reads that had to wait: 1 of 5 (1 for copying, 0 only for a leader)
  r3  read leave  6ms for e3 to be copied
```

Without `--quiet`, [a timeline](examples/failover.out) with every answer comes first.
[Another script](examples/split.txt) splits the network. To play a random minute of autosaves, reads
and faults:

```
$ tmp/main generate --length 1m --seed 7 | tmp/main run --nodes 5
```

`run` has 3 nodes unless you give `--nodes`, which can be up to 1,000. It starts to copy an unread
edit within 500ms unless you give `--copy-after`. The same script, options and `--seed` always give
the same output. It exits with 1 for a mistake in the script, and with 2 for a wrong option, a file
that it can't read or output that it can't write.

With `run --resend`, a new leader first accepts again the edits that were just lost. The second try
of e4 is e4.2. The report then lists each lost try, and no save fails. If the script has a save, the
report ends with those that failed:

```
$ printf 'edit pay Weekly.\ncrash leader\nsave\n' | tmp/main run --quiet | tail -2
Saves that failed: 1 of 1
  s1  save => lost [pay]
```

A read of a section that isn't there suggests one whose name starts with what was asked for, in any
case. If several do, it's the one with the fewest bytes in its name, and then the first in the
contents. If none does, the answer is just `no such section`. The hint is part of the answer, so the
read waits for any edit that it depends on:

```
$ printf 'edit expenses Keep receipts.\nread exp\n' | tmp/main run | grep answered
  0.289s  r1 answered after 6ms: read exp => no such section (did you mean expenses?)
```

| A script's line | What it does |
|-|-|
| `edit leave Staff get 25 days.` | Sets a section's text. A section's name is one word. |
| `remove leave` | Removes a section. |
| `save leave` | Waits for the section's last edit or removal, and answers `saved`, `lost [leave]` or `nothing to save`. |
| `save` | Does the same for every section. |
| `read leave` | Reads a section, or suggests one if it isn't there. |
| `contents` | Lists the sections. |
| `search 25 days` | Lists the sections whose text has this phrase, in any case. |
| `wait 50ms` | Lets time pass. No other line takes any, so wait after a read or a save to let it finish. |
| `crash leader` | Stops nodes, which keep only their disks. Name `leader`, `all` or some, as in `n1 n2`. |
| `restart all` | Starts those of the named nodes that are down. |
| `isolate n1 n2` | Splits the named nodes from the rest, until `heal` or the next `isolate`. |
| `heal` | Ends the split. |
| `loss 20%` | Loses this share of messages, until `loss 0%`. |
| `# a comment` | Nothing. |

A line ends at a line feed, a carriage return, or a carriage return and then a line feed, which
counts once. A script may mix them.

## How it works

- [book.stet](src/book.stet) tracks which edit last touched each section, and finds the last edit
  that an answer depends on. It remembers how far it has looked for each search's phrase.
- [node.stet](src/node.stet) keeps provisional edits in memory. It holds back an answer, and copies
  the log as far as that edit.
- [replica.stet](src/replica.stet) elects leaders and copies their logs, as Raft does, with a lease
  so that a read needs no round trip.
- [cluster.stet](src/cluster.stet) joins the nodes, and [simulation.stet](src/simulation.stet)
  drives them over a simulated network.
- [ledger.stet](src/ledger.stet) follows each try of an edit to its fate, and
  [editors.stet](src/editors.stet) works out what a save covers and how it's answered.

## Limits

Logs are never compacted, and each new leader replays its own. A generated hour, with 60,000 edits
and 900 failovers, takes about 3 seconds with or without `--resend`, and each doubling takes four
times as long. Sections of 2 KB add under a second for each hour. Even a wait is played a
millisecond at a time, at about 6 seconds for a day.

- **An hour is quick only up to a few dozen nodes.** At 1,000 it takes minutes and gigabytes. So can
  one election there, if hundreds of nodes lack an edit and only the last can win.
- **Heavy loss can keep a large cluster without a leader for long.** Without loss, a majority that
  can talk has one within 2 seconds plus 100ms for each node.
- **`--resend` takes much time and memory when leaders fail sooner than they copy,** since the same
  edits are lost and sent again over and over, and the report lists each try.
- **A read of a missing section costs more among long or removed names.** It looks at every name, as
  a contents list does. 20,000 such reads among 20,000 short names take about 10 seconds, even if
  those sections have been removed, and longer names take several times that.
- **Ignoring case doesn't pair Turkish İ with i, or I with ı,** in a search or a suggestion.
- **Each different phrase costs one pass through the edits that aren't yet durable.** An hour's
  outage with sections of 2 KB takes about a second if its searches take turns among twenty missing
  words, and about a minute if all 2,700 of them differ.

## What's proved

These hold for any number of nodes, whichever of them crash, and however messages are delayed,
reordered, repeated or lost. They take it that a write to a disk is whole and is kept, and that all
nodes share one clock, as they do here. Real clocks that drift would need a margin on the lease.
They hold with saves and with `--resend`, taking each try as an edit. None of them says that a
leader is ever elected, or covers what's printed: see [what's only tested](#whats-only-tested).

**Of the nodes,** in [cluster.stet](src/cluster.stet) and [guarantees.stet](src/guarantees.stet):

- **Nothing that a reader has seen is lost.** Every answer comes from a part of the log that's on a
  majority of disks, and that every later leader has. If a failover loses other edits that came
  before the read, the answer is still right.
- **No read goes back in time.** Only one node at a time takes reads. Its answer takes in all that
  any node knew to be durable when it took the read, and so all that anyone had been shown.
- **A leader holds a read only if it must.** It does so only for an edit that no node knows to be
  durable, and only if losing the log from that edit on would change the answer. It copies no
  further than that edit. Any other read is answered at once, from its latest edits, and starts no
  copy.
- **A read of a section that exists gives its text,** and never a suggestion.
- **Any other read of a section is offered the best fit, whenever one fits.** The rules above take
  the suggestion, or the lack of one, as part of the answer. The proof trusts Stet's Unicode library
  to say which letters differ only in case.
- **Survivors are an unbroken prefix.** A node that has one of a leader's edits has all that the
  leader accepted before it, unchanged and in order.
- **A leader that's serving accepts every edit,** without touching a disk or the network.
- **No autosave puts off a copy.** An edit's copy is due within the delay. From the first tick at
  or after that time, the edit is in its leader's log, unless that node has stopped leading.

**Of a run's events,** in [findings.stet](src/findings.stet), from when each is told and ever after:

- **An edit that's called durable stays so.** It's on a majority of disks, and whoever leads has it.
- **An edit that's called lost is gone.** Whoever leads lacks it, and it's in no durable log. Each
  answer is right for a durable log, so no reader was or will be shown it.
- **No edit is called lost if a later one of the same leader's is called durable.**
- **Once a run has ended, each edit that it recorded has had its fate told, once.**

**Of saves and resending,** in the same file and [simulation.stet](src/simulation.stet):

- **What was saved stays.** After `saved`, each edit that the save covered is on a majority of
  disks, and whoever leads has it. A section is called lost exactly when its covered edit is gone,
  and `nothing to save` means that the save covered none.
- **A leader holds a save only for a covered edit whose fate hasn't been told,** and copies no
  further than the last of those. It answers any other save at once, and starts no copy.
- **With `--resend`, once a run has ended, each of the script's edits has been called durable.**
  Just one of its tries was, with the script's wording, and those tries are in the log in the
  script's order. No save is told of a loss.
- **With `--resend`, the leader that takes a read has every edit that's before it in the script.**

**Of answers and the report,** in [book.stet](src/book.stet), [simulation.stet](src/simulation.stet)
and [report.stet](src/report.stet):

- **A leader's answer is passed to its reader unchanged,** even if it was held. It comes from the
  edits that the leader had when it took the read.
- **The contents have every section, and a search lists just those whose text has the phrase,** in
  any case, as Stet's Unicode library has it. A list of names is in order, with no repeats.
- **The report picks out the lost edits, the reads that waited and the saves that failed,** and no
  others. That it's given every event, and prints all that it picks, is only tested.

## What's only tested

The proofs say what can't happen. They don't say that a run gets anywhere, and they stop at the
events. These are tested:

- That a leader is elected, keeps serving, sends its copies, and answers every read and save,
  whenever a majority can talk, and so that a run ends. How soon the leader comes is tested with
  random faults at up to 31 nodes, and with fixed ones at up to 301.
- How long a run takes, with long texts and with many edits that aren't yet durable.
- That the simulator hands each request to the leader at once, or else queues it in order, and
  passes on the leader's answer as soon as it's ready, and that it answers a read in no other way.
- That saves are answered in one order with reads, and that lost edits are sent again before any
  request that waits.
- That a log has no edit besides those that the run tells of.
- The numbers of tries, and the report's totals.
- The waits that are told of: that there was one, its cause and its length.
- That `crash`, `restart`, `isolate`, `heal` and `loss` do what they say, and a message's delay.
- The script language, the options, and the wording of the timeline and the report. A tab in a
  text or a phrase is printed as a tab, and counts as one column where the report lines up its
  reads. Any other control character or a direction mark is printed as `�`, even in an answer or a
  suggestion.

The tests drive clusters through a hostile network. They also [audit](src/audit.tests) whole runs,
with faults that overlap, against their scripts, their reports and a slow model of the handbook.

## What's checked at run time

The program stops if the simulator gives a request to a node that isn't serving, or gets an answer
for a read that isn't waiting, or answers a plain `save` after one that covers later edits. It also
checks the indexes and arithmetic that aren't proved safe.
