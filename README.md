# Durable Before Anyone Reads

This program simulates a staff handbook that's kept on several machines, called nodes. One node, the
leader, takes every edit and every read. Editors autosave all the time, so the leader acknowledges
an edit at once and copies it to the other nodes later. But it never shows a reader anything that a
crash could still take back. You give the program a script of edits, reads and crashes, and it tells
you which unread edits were lost and which reads had to wait.

## A first run

Build the program with `stet build`, which writes `tmp/main`. This script makes two edits, reads one
of them, and then crashes the leader:

```
$ cat examples/crash.txt
edit leave Staff get 25 days.
edit pay Paid weekly.
read leave
wait 50ms
crash leader
wait 1s
read leave
read pay
```

```
$ tmp/main run examples/crash.txt
  0.283s  n1 leads term 1
  0.283s  e1 accepted by n1: edit leave Staff get 25 days.
  0.283s  e2 accepted by n1: edit pay Paid weekly.
  0.283s  r1 waits for e1 to be copied: read leave
  0.289s  e1 is durable
  0.289s  r1 answered after 6ms: read leave => "Staff get 25 days."
  0.333s  crashed n1
  0.333s  n1 no longer leads
  0.625s  n2 leads term 2
  0.625s  e2 is LOST
  1.333s  r2 answered at once: read leave => "Staff get 25 days."
  1.333s  r3 answered at once: read pay => no such section
  1.333s  the script ends: any faults are mended, and what's left is copied

Failovers: 1
Unread edits that were lost: 1 of 2
  e2  accepted by n1 at 0.283s  edit pay Paid weekly.
Reads that had to wait: 1 of 3 (1 for copying, 0 only for a leader)
  r1  read leave  6ms for e1 to be copied
```

The first part is the timeline, and each of its lines begins with the simulated time. The nodes are
n1, n2 and n3, the script's edits are e1 and e2, and its reads are r1, r2 and r3.

1. The nodes elect n1 as their leader. Each election has a number, which is called its **term**.
2. n1 accepts both edits. They're **provisional**, which means that they're only in its memory.
3. The first read would show e1, so it waits while n1 copies that edit. After 6ms, e1 is
   **durable**: it's on the disks of a majority of the nodes, and the leader knows that it is. Only
   then is the read answered.
4. n1 crashes, and n2 takes over. That's a **failover**. Nobody had read e2 and it hadn't been
   copied, so it's **lost**. Every edit ends up either durable or lost, and that's called its
   **fate**.
5. The last two reads don't have to wait. What the first reader saw is still there, but the section
   on pay is gone.

The second part is the report, which lists the edits that were lost and the reads that waited.

There are two longer scripts to try. [failover.txt](examples/failover.txt) has a search and a
contents list, and prints [this](examples/failover.out). [split.txt](examples/split.txt) splits the
network, and prints [this](examples/split.out) with the options in its first line.

## Writing a script

A script has one step on each line.

| A script's line | What it does |
|-|-|
| `edit leave Staff get 25 days.` | Sets a section's text. A section's name is one word. |
| `remove leave` | Removes a section. |
| `save leave` | Waits for the section's last edit or removal, and answers `saved`, `lost [leave]` or `nothing to save`. |
| `save` | Does the same for every section. |
| `read leave` | Reads a section, or suggests one if it isn't there. |
| `contents` | Lists the sections. |
| `search 25 days` | Lists the sections whose text has this phrase, in any case. |
| `wait 50ms` | Lets time pass. No other line takes any, so wait after a read or a save to let it finish. |
| `crash leader` | Stops nodes, which keep only their disks. Name `leader`, `all` or some, as in `n1 n2`. |
| `restart all` | Starts those of the named nodes that are down. |
| `isolate n1 n2` | Splits the named nodes from the rest, until `heal` or the next `isolate`. |
| `heal` | Ends the split. |
| `loss 20%` | Loses this share of messages, until `loss 0%`. |
| `# a comment` | Nothing. |

A line ends at a line feed, a carriage return, or a carriage return and then a line feed, which
counts once. A script may mix them.

A tab in a text or a phrase is printed as a tab, and counts as one column where the report lines up
its reads. Any other control character or a direction mark is printed as `�`, even in an answer or a
suggestion.

## Commands and options

`run` plays the script in a file, or the one on standard input if you name no file. The same script
and options always give the same output.

| Option | What it does |
|-|-|
| `--nodes 5` | Sets the number of nodes, from 1 to 1,000. There are 3 by default. |
| `--copy-after 2s` | Sets how soon the leader starts to copy an unread edit. It's 500ms by default. |
| `--seed 7` | Chooses the network's delays and losses. It's 1 by default. |
| `--resend` | Has the editors send each lost edit again. |
| `--quiet` | Prints only the report. |

`generate` prints a random script of autosaves, reads and faults. This plays a minute of them on
five nodes:

```
tmp/main generate --length 1m --seed 7 | tmp/main run --nodes 5
```

The program exits with 1 for a mistake in the script. It exits with 2 for a wrong option, a file
that it can't read or output that it can't write.

## Suggestions

A read of a section that isn't there suggests one whose name starts with what was asked for, in any
case. If several fit, the best is the one with the fewest bytes in its name, and then the first in
the contents. If none does, the answer is just `no such section`. The suggestion is part of the
answer, so the read waits for any edit that it depends on:

```
$ printf 'edit expenses Keep receipts.\nread exp\n' | tmp/main run | grep answered
  0.289s  r1 answered after 6ms: read exp => no such section (did you mean expenses?)
```

## Saves

An editor can `save` to learn whether their work is safe. A save covers the last edit or removal of
its section that's earlier in the script, or of each section if it names none. It waits until each
of those has its fate, and then answers `saved`, or lists the sections whose covered edit was lost.
If it covers no edit, it answers `nothing to save`.

Saves are numbered s1, s2 and so on, and aren't counted as reads. If the script has a save, the
report ends with those that failed:

```
$ printf 'edit pay Weekly.\ncrash leader\nsave\n' | tmp/main run --quiet | tail -2
Saves that failed: 1 of 1
  s1  save => lost [pay]
```

## Sending lost edits again

With `--resend`, a new leader first accepts again the edits that were just lost, in their old order.
Each sending of an edit is called a **try**, and has a fate of its own. The tries of e1 are e1,
e1.2, e1.3 and so on. A save follows its edits through their tries, so no save fails. The report
counts the script's edits that were lost, and lists each lost try.

```
$ printf 'edit pay Weekly.\ncrash leader\nsave\n' | tmp/main run --resend | grep -E 'LOST|e1.2|=>'
  0.552s  e1 is LOST
  0.552s  e1.2 accepted by n1: edit pay Weekly.
  0.552s  s1 waits for e1.2 to be copied: save
  0.557s  e1.2 is durable
  0.557s  s1 answered after 274ms: save => saved
```

[NOTES.md](NOTES.md) has the rules that must always hold, and the finer points of all of these.

## How it works

Each node keeps a **log** on its disk, which is the list of edits that have been copied to it. The
nodes elect a leader and copy its log as in the Raft algorithm. A node that hears from its leader
promises not to vote for another for a short while. As long as a majority's promises last, the
leader has a **lease**: it knows that nobody has replaced it, so it can answer a read without asking
the others.

- [book.stet](src/book.stet) tracks which edit last touched each section, and finds the last edit
  that an answer depends on. [answers.stet](src/answers.stet) defines a right answer for the proofs.
- [node.stet](src/node.stet) keeps provisional edits in memory. It holds back an answer, and copies
  the log as far as the edit that the answer depends on.
- [replica.stet](src/replica.stet) elects leaders, keeps their leases and copies their logs.
- [cluster.stet](src/cluster.stet) joins the nodes, and [simulation.stet](src/simulation.stet) plays
  a script on them over a simulated network. [serving.stet](src/serving.stet) takes its reads and
  saves to the leader, and [faults.stet](src/faults.stet) carries out its faults.
- [ledger.stet](src/ledger.stet) follows each try of an edit to its fate, and
  [editors.stet](src/editors.stet) works out what a save covers and how it's answered.
- [timeline.stet](src/timeline.stet) and [report.stet](src/report.stet) turn a run's events into
  what's printed.

A module's tests are in the .tests file beside it. Those in [src/runs](src/runs) play whole scripts,
and the shell scripts in [test](test) run the built program on large ones. To check a change, run
`stet prove --thorough` and then `stet test --thorough --scripts`.

## Limits

Logs are never compacted, and each new leader replays its own. A generated hour, with 60,000 edits
and 900 failovers, takes about 3 seconds with or without `--resend`, and each doubling takes four
times as long. Sections of 2 KB add under a second for each hour. Even a wait is played a
millisecond at a time, at about 6 seconds for a day.

- **An hour is quick only up to a few dozen nodes.** At 1,000 it takes minutes and gigabytes. So can
  one election there, if hundreds of nodes lack an edit and only the last can win.
- **Heavy loss can keep a large cluster without a leader for long.** Without loss, a majority that
  can talk has one within 2 seconds plus 100ms for each node.
- **`--resend` takes much time and memory when leaders fail sooner than they copy,** since the same
  edits are lost and sent again over and over, and the report lists each try.
- **A read of a missing section costs more among long or removed names.** It looks at every name, as
  a contents list does. 20,000 such reads among 20,000 short names take about 10 seconds, even if
  those sections have been removed, and longer names take several times that.
- **Ignoring case doesn't pair Turkish İ with i, or I with ı,** in a search or a suggestion.
- **Each different phrase costs one pass through the edits that aren't yet durable.** An hour's
  outage with sections of 2 KB takes about a second if its searches take turns among twenty missing
  words, and about a minute if all 2,700 of them differ.

## What's proved

Stet's prover checks the rules below for every possible run, and not just for those that a test
tries.

They hold for any number of nodes, whichever of them crash, and however messages are delayed,
reordered, repeated or lost. They assume that a write to a disk is whole and is kept, and that all
nodes share one clock, as they do here. Real clocks that drift would need a margin on the lease.
They hold with saves and with `--resend`, taking each try as an edit. None of them says that a
leader is ever elected, or covers what's printed: see [what's only tested](#whats-only-tested).

**Of the nodes,** in [cluster.stet](src/cluster.stet) and [guarantees.stet](src/guarantees.stet):

- **Nothing that a reader has seen is lost.** Every answer comes from a part of the log that's on a
  majority of disks, and that every later leader has. If a failover loses other edits that came
  before the read, the answer is still right.
- **No read goes back in time.** Only one node at a time takes reads. Its answer takes in all that
  any node knew to be durable when it took the read, and so all that anyone had been shown.
- **A leader holds a read only if it must.** It does so only for an edit that no node knows to be
  durable, and only if losing the log from that edit on would change the answer. It copies no
  further than that edit. Any other read is answered at once, from its latest edits, and starts no
  copy.
- **A read of a section that exists gives its text,** and never a suggestion.
- **Any other read of a section is offered the best fit, whenever one fits.** The rules above take
  the suggestion, or the lack of one, as part of the answer. The proof trusts Stet's Unicode library
  to say which letters differ only in case.
- **Survivors are an unbroken prefix.** A node that has one of a leader's edits has all that the
  leader accepted before it, unchanged and in order.
- **A leader that's serving accepts every edit,** without touching a disk or the network.
- **No autosave puts off a copy.** An edit's copy is due within the delay. From the first tick at
  or after that time, the edit is in its leader's log, unless that node has stopped leading.

**Of a run's events,** in [findings.stet](src/findings.stet), from when each is told and ever after:

- **An edit that's called durable stays so.** It's on a majority of disks, and whoever leads has it.
- **An edit that's called lost is gone.** Whoever leads lacks it, and it's in no durable log. Each
  answer is right for a durable log, so no reader was or will be shown it.
- **No edit is called lost if a later one of the same leader's is called durable.**
- **Once a run has ended, each edit that it recorded has had its fate told, once.**

**Of saves and resending,** in the same file, [simulation.stet](src/simulation.stet) and
[serving.stet](src/serving.stet):

- **What was saved stays.** After `saved`, each edit that the save covered is on a majority of
  disks, and whoever leads has it. A section is called lost exactly when its covered edit is gone,
  and `nothing to save` means that the save covered none.
- **A leader holds a save only for a covered edit whose fate hasn't been told,** and copies no
  further than the last of those. It answers any other save at once, and starts no copy.
- **With `--resend`, once a run has ended, each of the script's edits has been called durable.**
  Just one of its tries was, with the script's wording, and those tries are in the log in the
  script's order. No save is told of a loss.
- **With `--resend`, the leader that takes a read has every edit that's before it in the script.**

**Of answers and the report,** in [book.stet](src/book.stet), [serving.stet](src/serving.stet) and
[report.stet](src/report.stet):

- **A leader's answer is passed to its reader unchanged,** even if it was held. It comes from the
  edits that the leader had when it took the read.
- **The contents have every section, and a search lists just those whose text has the phrase,** in
  any case, as Stet's Unicode library has it. A list of names is in order, with no repeats.
- **The report picks out the lost edits, the reads that waited and the saves that failed,** and no
  others. That it's given every event, and prints all that it picks, is only tested.

## What's only tested

The proofs say what can't happen. They don't say that a run gets anywhere, and they stop at the
events. The tests check the rest:

- A leader is elected, keeps serving, sends its copies, and answers every read and save, whenever a
  majority can talk, and so a run ends. How soon the leader comes is tested with random faults at up
  to 31 nodes, and with fixed ones at up to 301.
- A run is quick, even with long texts and with many edits that aren't yet durable.
- The simulator hands each request to the leader at once, or else queues it in order. It passes on
  the leader's answer as soon as that's ready, and answers a read in no other way.
- Saves are answered in one order with reads, and lost edits are sent again before any request that
  waits.
- A log has no edit besides those that the run tells of.
- Tries are numbered rightly, and the report's totals are right.
- Each wait that's told of did happen, with that cause and that length.
- `crash`, `restart`, `isolate`, `heal` and `loss` do what they say, and messages take as long as
  they should.
- Scripts and options are read rightly, and the timeline and the report are worded as they should
  be.

The tests drive clusters through a hostile network. They also [audit](src/audit.tests) whole runs,
with faults that overlap, against their scripts, their reports and a slow model of the handbook.

## What's checked at run time

The program stops if the simulator gives a request to a node that isn't serving, or gets an answer
out of order or for a read that isn't waiting, or answers a plain `save` after one that covers later
edits. It also checks the indexes and arithmetic that aren't proved safe.
