# Reviews

Bugs 1 and 2 below have been fixed. The questions have been settled, by a fix or as one of
[README.md's limits](README.md#limits).

## 2027-01-08, at 52849a2

### Bugs

**1. A large cluster can go without a leader for an hour, though a majority is up and can talk.**
Crash a minority, make an edit, bring them back, and then crash as many of the others:

```sh
{ echo crash $(seq -f n%g 1 50); echo 'edit pay Weekly.'; echo 'wait 10s'
  echo 'restart all'; echo crash $(seq -f n%g 51 100); echo 'read pay'; echo 'wait 10m'
} | tmp/main run --nodes 101
```

*The right answer:* n101 leads, and the read is answered, within seconds. 51 of the 101 nodes are
up, n101 has the edit, and there's no split and no loss. README.md says that a leader is elected and
answers every read whenever a majority can talk, and NOTES.md allows up to 1,000 nodes.

*What it did:* nobody led until the script ended and the other nodes were restarted. With `wait 1h`
it's the same for the whole hour, up to term 846. No data is lost, but the report's wait is wrong
for these faults.

```
 10.274s  r1 waits for a leader: read pay
610.274s  the script ends: any faults are mended, and what's left is copied
611.823s  n101 leads term 143
611.823s  r1 answered after 601549ms: read pay => "Weekly."
```

Splits in place of the crashes do it too. Smaller clusters get a leader late. With the same script
scaled down, and seeds 1 to 8, the read waited this long:

| Nodes | 3 | 5 | 9 | 15 | 21 | 31 | 51 |
|-|-|-|-|-|-|-|-|
| Least | 0.35s | 0.4s | 0.6s | 0.8s | 1.1s | 5.9s | 104s |
| Most | 0.37s | 0.9s | 2.4s | 6.6s | 5.4s | 57s | all 10 minutes |

README.md now warns of this under "What's only tested". That sentence can go once it's fixed.

### For the owner to decide

- **Should an hour be quick at 1,000 nodes?** NOTES.md asks for a quick hour and allows that many
  nodes, and README.md's timings hold only for a few. At 1,000, a generated hour took over 6 minutes
  and 8 GB, `wait 1h` took 2 minutes, and a minute of `loss 100%` took a minute. At 25 nodes the
  generated hour took 4 seconds.
- **Is the cost of a missing section acceptable?** README.md gives 10 seconds for 20,000 misses among
  20,000 sections, which holds for names such as `s123`. It was 19 seconds for names of 30 bytes,
  and about 40 for German and Russian ones. Removed sections count too, so it was still 9 seconds
  when all 20,000 had been removed. The other slow case that README.md names, 20,000 edits and as
  many searches, took 14 seconds.
- **Should a tab in a text be shown as `�`?** After `edit a x<tab>y`, `read a` prints `"x�y"`. The
  text is kept whole. Control characters and direction marks are shown the same way, in names too,
  so a hint can be `did you mean pay�?`, which finds nothing if it's typed back. It looks deliberate,
  but nothing told of it. README.md now does.

### What I tried

- 20,000 random scripts against a model that I wrote from the spec and the notes, with 1 to 12
  nodes, overlapping faults, saves, `--resend`, and `--copy-after` from 0ms to 1h. It checked 630,000
  answers (150,000 of them hints), the very edit that each read waited for, each save's answer, and
  the report's lists and its counts of failovers and losses. Nothing differed.
- 6,000 more, with up to 30 nodes, that end with a bare majority able to talk. Three found bug 1.
- Hints for tied, blank and removed names, and for all 1,530 characters that case folding changes.
- An empty script, one cut short, CRLF, a byte order mark, bad UTF-8, a line of 100 MB, numbers out
  of range, a link, a folder, a full disk, and the program's output piped back into it.
- Generated runs of one and two hours, with and without `--resend`. They're as quick as README.md
  says.

## 2027-01-08, at 47dc033

A second look at the same code, where the review above didn't go. Its bug 1 is still open.

### Bugs

**2. An hour's outage takes four minutes to play, if readers search for something that isn't there.**
Take a generated hour, give each section 2 KB of ordinary text, and have two of the three nodes down
throughout:

```sh
text=$(printf ' Staff need their manager’s approval.%.0s' $(seq 55))
tmp/main generate --length 1h | grep -vE '^(crash|restart|isolate|heal|loss)' |
  sed "/^edit/s/\$/$text/; s/^search.*/search pension/" > tmp/hour
{ echo 'crash n1 n2'; cat tmp/hour; } | tmp/main run --quiet
```

*The right answer:* the report, within seconds. NOTES.md says that a run has to be quick for an hour
or two of simulated time. This one has 60,706 edits, 2,659 searches and one failover, and it takes
0.6 seconds without either the `crash` line or the searches.

*What it did:* it took over 4 minutes. With a plain `'` for the `’` it took 70 seconds. With the
generator's own short texts it took 15, and 40 for two hours. An outage of only ten minutes took 7.
README.md does say that a search looks back through edits, but it warns only of 20 seconds, for
20,000 searches with no wait between them.

### For the owner to decide

- **Should a run be quick with sections of a real length?** README.md's timings hold for texts of
  about 30 bytes. With 2 KB in each edit, the generated hour took 17 seconds and 0.9 GB, and two
  hours took 69 seconds and 1.7 GB.
- **Should `--resend` be "about as quick" when leaders fail sooner than they copy?** Each new leader
  starts the delay afresh, so unread edits are lost and sent again over and over. The generated hour
  with no reads and `--copy-after 10s` took 0.3 seconds and 54 MB, and with `--resend` 8 seconds and
  3.2 GB. The report has to list every lost try, so the rules as they stand ask for this.
- **Should a large cluster get a leader under heavy loss?** After `loss 60%` and `crash leader`, a
  read waited under 5 seconds at 3 or 5 nodes. At 101 it waited 35 seconds at best, and for four of
  six seeds there was no leader in the script's whole minute. Try it again once bug 1 is fixed.
- **Should case be ignored in Turkish too?** `read İZİN` and `read izin` don't suggest `İzin`, and
  `search YILLIK` doesn't find "Yıllık". That's Unicode's default, which README.md says it trusts.
- **Should a lone carriage return end a line?** A script with only those is taken as one line. If it
  starts with a comment or an edit, the rest isn't played, and the run exits with 0.

### What I tried

- 30,000 scripts of 1 to 7 nodes, each grown a step at a time so that its faults land within
  milliseconds of a takeover or a copy. A checker of my own went through 430,000 answers, the order
  and time at which each request was taken, and every line of each report, with 40,000 reads that
  waited three times or more. Nothing differed. Each script ended with a bare majority, which always
  answered within 2 seconds.
- Every Unicode character, in a lost edit and in a search that waited. The timeline and the report
  show the edit alike. Besides those that README.md names, U+2028, U+2029 and the private U+10FE80
  to U+10FEFF are printed as `�`.
- An hour at 50% to 80% loss, with and without `--resend`, and 50 of 101 nodes catching up on 30,000
  edits. 1,000 searches of 200 long sections, in English and Russian. Each took under 7 seconds.
- Odd forms of times, nodes, percentages and options, UTF-16, and a closed input or output.
