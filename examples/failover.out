  0.283s  n1 leads term 1
  0.283s  e1 accepted by n1: edit leave Staff get 20 days of leave.
  0.283s  e2 accepted by n1: edit pay Salaries are paid monthly.
  0.787s  e1 is durable
  0.787s  e2 is durable
  1.283s  e3 accepted by n1: edit leave Staff get 25 days of leave.
  1.283s  e4 accepted by n1: edit pay Salaries are paid weekly.
  1.283s  r1 answered at once: contents => [leave pay]
  1.283s  r2 answered at once: search salaries => [pay]
  1.283s  r3 waits for e3 to be copied: read leave
  1.289s  e3 is durable
  1.289s  r3 answered after 6ms: read leave => "Staff get 25 days of leave."
  1.333s  crashed n1
  1.333s  n1 no longer leads
  1.619s  n2 leads term 2
  1.619s  e4 is LOST
  2.333s  r4 answered at once: read leave => "Staff get 25 days of leave."
  2.333s  r5 answered at once: read pay => "Salaries are paid monthly."
  2.333s  the script ends: any faults are mended, and what's left is copied

Failovers: 1
Unread edits that were lost: 1 of 4
  e4  accepted by n1 at 1.283s  edit pay Salaries are paid weekly.
Reads that had to wait: 1 of 5 (1 for copying, 0 only for a leader)
  r3  read leave  6ms for e3 to be copied
