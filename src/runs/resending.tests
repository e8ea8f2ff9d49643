// Runs with --resend, in which editors send each lost edit again.
import server/scenarios { run_command }
import /src/main { expect_output, with_tool }

with scenarios

test "with --resend, a lost edit is sent again, and a read waits for that try" {
  script = """
    edit leave Staff get 25 days.
    edit pay Paid weekly.
    read leave
    wait 50ms
    crash leader
    wait 400ms
    read leave
    read pay
    wait 50ms
    """
  printed = """
      0.283s  n1 leads term 1
      0.283s  e1 accepted by n1: edit leave Staff get 25 days.
      0.283s  e2 accepted by n1: edit pay Paid weekly.
      0.283s  r1 waits for e1 to be copied: read leave
      0.289s  e1 is durable
      0.289s  r1 answered after 6ms: read leave => "Staff get 25 days."
      0.333s  crashed n1
      0.333s  n1 no longer leads
      0.625s  n2 leads term 2
      0.625s  e2 is LOST
      0.625s  e2.2 accepted by n2: edit pay Paid weekly.
      0.733s  r2 answered at once: read leave => "Staff get 25 days."
      0.733s  r3 waits for e2.2 to be copied: read pay
      0.739s  e2.2 is durable
      0.739s  r3 answered after 6ms: read pay => "Paid weekly."
      0.783s  the script ends: any faults are mended, and what's left is copied

    Failovers: 1
    Unread edits that were lost and sent again: 1 of 2
      e2  accepted by n1 at 0.283s  edit pay Paid weekly.
    Reads that had to wait: 2 of 3 (2 for copying, 0 only for a leader)
      r1  read leave  6ms for e1 to be copied
      r3  read pay    6ms for e2.2 to be copied

    """
  expect_output("run --resend", script, printed)
}

test "with --resend, a save follows its edits through their tries" {
  script = """
    edit dress No hats.
    edit pay Monthly.
    remove dress
    crash leader
    edit pay Weekly.
    wait 400ms
    restart all
    isolate leader
    save pay
    contents
    wait 250ms
    edit dress Hats.
    wait 1s
    """
  printed = """
      0.283s  n1 leads term 1
      0.283s  e1 accepted by n1: edit dress No hats.
      0.283s  e2 accepted by n1: edit pay Monthly.
      0.283s  e3 accepted by n1: remove dress
      0.283s  crashed n1
      0.283s  n1 no longer leads
      0.591s  n2 leads term 2
      0.591s  e1 is LOST
      0.591s  e2 is LOST
      0.591s  e3 is LOST
      0.591s  e1.2 accepted by n2: edit dress No hats.
      0.591s  e2.2 accepted by n2: edit pay Monthly.
      0.591s  e3.2 accepted by n2: remove dress
      0.591s  e4 accepted by n2: edit pay Weekly.
      0.683s  restarted n1
      0.683s  isolated n2
      0.683s  s1 waits for e4 to be copied: save pay
      0.683s  r1 waits for e3.2 to be copied: contents
      0.861s  n2 no longer leads
      0.861s  s1 waits for a leader: save pay
      0.861s  r1 waits for a leader: contents
      1.031s  n3 leads term 3
      1.031s  e1.2 is LOST
      1.031s  e2.2 is LOST
      1.031s  e3.2 is LOST
      1.031s  e4 is LOST
      1.031s  e1.3 accepted by n3: edit dress No hats.
      1.031s  e2.3 accepted by n3: edit pay Monthly.
      1.031s  e3.3 accepted by n3: remove dress
      1.031s  e4.2 accepted by n3: edit pay Weekly.
      1.031s  s1 waits for e4.2 to be copied: save pay
      1.031s  r1 waits for e3.3 to be copied: contents
      1.031s  e5 accepted by n3: edit dress Hats.
      1.036s  e1.3 is durable
      1.036s  e2.3 is durable
      1.036s  e3.3 is durable
      1.036s  e4.2 is durable
      1.036s  s1 answered after 353ms: save pay => saved
      1.036s  r1 answered after 353ms: contents => [pay]
      1.538s  e5 is durable
      1.933s  the script ends: any faults are mended, and what's left is copied

    Failovers: 2
    Unread edits that were lost and sent again: 4 of 5
      e1    accepted by n1 at 0.283s  edit dress No hats.
      e2    accepted by n1 at 0.283s  edit pay Monthly.
      e3    accepted by n1 at 0.283s  remove dress
      e1.2  accepted by n2 at 0.591s  edit dress No hats.
      e2.2  accepted by n2 at 0.591s  edit pay Monthly.
      e3.2  accepted by n2 at 0.591s  remove dress
      e4    accepted by n2 at 0.591s  edit pay Weekly.
    Reads that had to wait: 1 of 1 (1 for copying, 0 only for a leader)
      r1  contents  178ms for e3.2 to be copied, then 170ms for a leader, then 5ms for e3.3 to be copied
    Saves that failed: 0 of 1

    """
  expect_output("run --resend", script, printed)
}

test "with --resend, an edit that's lost after the script's end is sent again" {
  script = """
    edit pay Monthly.
    wait 1s
    loss 100%
    edit pay Weekly.
    edit leave 25 days.
    wait 1s
    """
  printed = """
      0.283s  n1 leads term 1
      0.283s  e1 accepted by n1: edit pay Monthly.
      0.787s  e1 is durable
      1.283s  the network loses 100% of messages
      1.283s  e2 accepted by n1: edit pay Weekly.
      1.283s  e3 accepted by n1: edit leave 25 days.
      1.458s  n1 no longer leads
      2.283s  the script ends: any faults are mended, and what's left is copied
      2.307s  n1 leads term 2
      2.307s  e2 is LOST
      2.307s  e3 is LOST
      2.307s  e2.2 accepted by n1: edit pay Weekly.
      2.307s  e3.2 accepted by n1: edit leave 25 days.
      2.317s  e2.2 is durable
      2.317s  e3.2 is durable

    Failovers: 1
    Unread edits that were lost and sent again: 2 of 3
      e2  accepted by n1 at 1.283s  edit pay Weekly.
      e3  accepted by n1 at 1.283s  edit leave 25 days.
    Reads that had to wait: 0 of 0 (0 for copying, 0 only for a leader)

    """
  expect_output("run --resend", script, printed)
}

test "with --resend, the heading changes even if nothing is lost" {
  with_tool(() => {
    printed = run_command("run -q --resend", input: "edit a 1").stdout
    expect printed.contains("\nUnread edits that were lost and sent again: 0 of 1\n")
  })
}
