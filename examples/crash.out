  0.283s  n1 leads term 1
  0.283s  e1 accepted by n1: edit leave Staff get 25 days.
  0.283s  e2 accepted by n1: edit pay Paid weekly.
  0.283s  r1 waits for e1 to be copied: read leave
  0.289s  e1 is durable
  0.289s  r1 answered after 6ms: read leave => "Staff get 25 days."
  0.333s  crashed n1
  0.333s  n1 no longer leads
  0.625s  n2 leads term 2
  0.625s  e2 is LOST
  1.333s  r2 answered at once: read leave => "Staff get 25 days."
  1.333s  r3 answered at once: read pay => no such section
  1.333s  the script ends: any faults are mended, and what's left is copied

Failovers: 1
Unread edits that were lost: 1 of 2
  e2  accepted by n1 at 0.283s  edit pay Paid weekly.
Reads that had to wait: 1 of 3 (1 for copying, 0 only for a leader)
  r1  read leave  6ms for e1 to be copied
