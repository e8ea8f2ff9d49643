# Durable Before Anyone Reads

A simulator of a replicated handbook. The leader acknowledges an edit at once and copies it later,
but a read first makes the edits that it depends on durable on a majority of nodes. You crash
leaders from a script, and it reports which unread edits were lost and which reads had to wait.

## Running it

Build it with `stet build`, which writes `tmp/main`. Then play [a script](examples/failover.txt):

```
$ tmp/main run --quiet examples/failover.txt
Failovers: 1
Unread edits that were lost: 1 of 4
  e4  accepted by n1 at 1.283s  edit pay Salaries are paid weekly.
Reads that had to wait: 1 of 5 (1 for copying, 0 only for a leader)
  r3  read leave  6ms for e3 to be copied
```

Without `--quiet`, [a timeline](examples/failover.out) with every answer comes first. To play a
random minute of autosaves, reads and faults:

```
$ tmp/main generate --length 1m --seed 7 | tmp/main run --nodes 5
```

`run` has 3 nodes unless you give `--nodes`, and starts to copy an unread edit within 500ms unless
you give `--copy-after`. The same script, options and `--seed` always give the same output. It exits
with 1 for a mistake in the script, and with 2 for a wrong option or a file that it can't read.

| A script's line | What it does |
|-|-|
| `edit leave Staff get 25 days.` | Sets a section's text. A section's name is one word. |
| `remove leave` | Removes a section. |
| `read leave` | Reads a section. |
| `contents` | Lists the sections. |
| `search 25 days` | Lists the sections whose text has this phrase, in any case. |
| `wait 50ms` | Lets time pass. No other line takes any, so wait after a read to let it finish. |
| `crash leader` | Stops nodes, which keep only their disks. Name `leader`, `all` or some, as in `n1 n2`. |
| `restart all` | Starts those of the named nodes that are down. |
| `isolate n1 n2` | Splits the named nodes from the rest, until `heal` or the next `isolate`. |
| `heal` | Ends the split. |
| `loss 20%` | Loses this share of messages, until `loss 0%`. |
| `# a comment` | Nothing. |

## How it works

- [book.stet](src/book.stet) tracks which edit last touched each section, and finds the last edit
  that an answer depends on.
- [node.stet](src/node.stet) keeps provisional edits in memory. It holds back an answer, and copies
  the log as far as that edit.
- [replica.stet](src/replica.stet) elects leaders and copies their logs, as Raft does, with a lease
  so that a read needs no round trip.
- [cluster.stet](src/cluster.stet) joins the nodes, and [simulation.stet](src/simulation.stet)
  drives them over a simulated network.

Logs are never compacted, and each new leader replays its own. A generated hour, with 60,000 edits
and 900 failovers, takes about 4 seconds, and four hours take over a minute.

## What's proved

These hold for any number of nodes, whichever of them crash, and however messages are delayed,
reordered, repeated or lost. They take it that a write to a disk is whole and is kept.

- **Nothing that a reader has seen is lost.** Every answer is right for a durable part of the log.
  That part is on a majority of disks, and a node that knows it to be durable never changes it.
  Whoever leads that node's term or a later one has it. See [guarantees.stet](src/guarantees.stet).
- **A leader holds a read only if it must.** It does so only for an edit that it doesn't know to be
  durable, and without which the answer would differ. Any other read is answered at once, from its
  latest edits, and starts no copy.
- **Survivors are an unbroken prefix.** A leader's log is a prefix of what it inherited and accepted.
  A node that has one of its entries has all that came before it, in order.
- **A leader that's serving accepts every edit,** without touching its disk or the network.

## What's only tested

- That only one node leads at a time, so that no read goes back in time. This rests on leases, and
  so on clocks that run at the same rate.
- That a new leader knows of all that was durable before, so that no read waits for an edit twice.
- That a leader is elected and every read is answered once faults are mended.
- Which texts match a search, and that lists are in order and have no repeats.
- The script language, the simulator's bookkeeping, the timeline and the report.

The tests drive clusters through a hostile network, and check whole runs against a slow model of
the handbook. Indexes and arithmetic that aren't proved safe are checked at run time.
