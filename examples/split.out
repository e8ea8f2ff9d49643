  0.274s  n1 leads term 1
  0.274s  crashed n1
  0.274s  n1 no longer leads
  0.274s  r1 waits for a leader: read leave
  0.590s  n2 leads term 2
  0.590s  e1 accepted by n2: edit leave Staff get 20 days of leave.
  0.590s  r1 waits for e1 to be copied: read leave
  0.597s  e1 is durable
  0.597s  r1 answered after 323ms: read leave => "Staff get 20 days of leave."
  1.274s  e2 accepted by n2: edit pay Salaries are paid weekly.
  1.874s  restarted n1
  1.874s  isolated n2 n5
  1.874s  e3 accepted by n2: edit leave Staff get 30 days of leave.
  1.874s  r2 waits for e3 to be copied: read leave
  2.066s  n2 no longer leads
  2.066s  r2 waits for a leader: read leave
  2.231s  n3 leads term 3
  2.231s  e2 is LOST
  2.231s  e3 is LOST
  2.231s  r2 answered after 357ms: read leave => "Staff get 20 days of leave."
  2.874s  the network is whole
  2.874s  the network loses 100% of messages
  2.874s  e4 accepted by n3: edit dress Hats are optional.
  3.050s  n3 no longer leads
  3.874s  r3 waits for a leader: contents
  3.874s  the script ends: any faults are mended, and what's left is copied
  3.908s  n1 leads term 4
  3.908s  e4 is LOST
  3.908s  r3 answered after 34ms: contents => [leave]

Failovers: 3
Unread edits that were lost: 3 of 4
  e2  accepted by n2 at 1.274s  edit pay Salaries are paid weekly.
  e3  accepted by n2 at 1.874s  edit leave Staff get 30 days of leave.
  e4  accepted by n3 at 2.874s  edit dress Hats are optional.
Reads that had to wait: 3 of 3 (2 for copying, 1 only for a leader)
  r1  read leave  316ms for a leader, then 7ms for e1 to be copied
  r2  read leave  192ms for e3 to be copied, then 165ms for a leader
  r3  contents    34ms for a leader
