// What a save waits for, and how it's answered and reported.
import server/scenarios
import /src/main { expect_mistake, expect_output }

with scenarios

test "a save says which of its edits were lost, until they're written again" {
  script = """
    edit leave Staff get 25 days.
    edit pay Paid weekly.
    save leave
    save laeve
    wait 50ms
    crash leader
    wait 1s
    save leave
    save pay
    edit dress Hats are optional.
    save
    wait 50ms
    edit pay Paid weekly.
    save
    wait 50ms
    """
  printed = """
      0.283s  n1 leads term 1
      0.283s  e1 accepted by n1: edit leave Staff get 25 days.
      0.283s  e2 accepted by n1: edit pay Paid weekly.
      0.283s  s1 waits for e1 to be copied: save leave
      0.283s  s2 answered at once: save laeve => nothing to save
      0.289s  e1 is durable
      0.289s  s1 answered after 6ms: save leave => saved
      0.333s  crashed n1
      0.333s  n1 no longer leads
      0.625s  n2 leads term 2
      0.625s  e2 is LOST
      1.333s  s3 answered at once: save leave => saved
      1.333s  s4 answered at once: save pay => lost [pay]
      1.333s  e3 accepted by n2: edit dress Hats are optional.
      1.333s  s5 waits for e3 to be copied: save
      1.341s  e3 is durable
      1.341s  s5 answered after 8ms: save => lost [pay]
      1.383s  e4 accepted by n2: edit pay Paid weekly.
      1.383s  s6 waits for e4 to be copied: save
      1.391s  e4 is durable
      1.391s  s6 answered after 8ms: save => saved
      1.433s  the script ends: any faults are mended, and what's left is copied

    Failovers: 1
    Unread edits that were lost: 1 of 4
      e2  accepted by n1 at 0.283s  edit pay Paid weekly.
    Reads that had to wait: 0 of 0 (0 for copying, 0 only for a leader)
    Saves that failed: 2 of 6
      s4  save pay => lost [pay]
      s5  save => lost [pay]

    """
  expect_output("run", script, printed)
}

test "a save is asked again after a failover, in one order with the reads" {
  script = """
    edit pay Paid monthly.
    wait 1s
    isolate leader
    edit pay Paid weekly.
    save pay
    read pay
    wait 250ms
    edit pay Paid daily.
    save pay
    wait 1s
    """
  printed = """
      0.283s  n1 leads term 1
      0.283s  e1 accepted by n1: edit pay Paid monthly.
      0.787s  e1 is durable
      1.283s  isolated n1
      1.283s  e2 accepted by n1: edit pay Paid weekly.
      1.283s  s1 waits for e2 to be copied: save pay
      1.283s  r1 waits for e2 to be copied: read pay
      1.458s  n1 no longer leads
      1.458s  s1 waits for a leader: save pay
      1.458s  r1 waits for a leader: read pay
      1.533s  s2 waits for a leader: save pay
      1.574s  n2 leads term 2
      1.574s  e2 is LOST
      1.574s  s1 answered after 291ms: save pay => lost [pay]
      1.574s  r1 answered after 291ms: read pay => "Paid monthly."
      1.574s  e3 accepted by n2: edit pay Paid daily.
      1.574s  s2 waits for e3 to be copied: save pay
      1.588s  e3 is durable
      1.588s  s2 answered after 55ms: save pay => saved
      2.533s  the script ends: any faults are mended, and what's left is copied

    Failovers: 1
    Unread edits that were lost: 1 of 3
      e2  accepted by n1 at 1.283s  edit pay Paid weekly.
    Reads that had to wait: 1 of 1 (1 for copying, 0 only for a leader)
      r1  read pay  175ms for e2 to be copied, then 116ms for a leader
    Saves that failed: 1 of 2
      s1  save pay => lost [pay]

    """
  expect_output("run", script, printed)
}

test "a save waits for an autosave that changed nothing, and holds up no request" {
  script = """
    edit leave 25 days.
    edit dress No hats.
    wait 1s
    edit leave 25 days.
    read leave
    save leave
    wait 50ms
    remove dress
    edit pay Weekly.
    save
    read pay
    edit leave 30 days.
    wait 50ms
    """
  printed = """
      0.283s  n1 leads term 1
      0.283s  e1 accepted by n1: edit leave 25 days.
      0.283s  e2 accepted by n1: edit dress No hats.
      0.787s  e1 is durable
      0.787s  e2 is durable
      1.283s  e3 accepted by n1: edit leave 25 days.
      1.283s  r1 answered at once: read leave => "25 days."
      1.283s  s1 waits for e3 to be copied: save leave
      1.289s  e3 is durable
      1.289s  s1 answered after 6ms: save leave => saved
      1.333s  e4 accepted by n1: remove dress
      1.333s  e5 accepted by n1: edit pay Weekly.
      1.333s  s2 waits for e5 to be copied: save
      1.333s  r2 waits for e5 to be copied: read pay
      1.333s  e6 accepted by n1: edit leave 30 days.
      1.339s  e4 is durable
      1.339s  e5 is durable
      1.339s  s2 answered after 6ms: save => saved
      1.339s  r2 answered after 6ms: read pay => "Weekly."
      1.383s  the script ends: any faults are mended, and what's left is copied
      1.388s  e6 is durable

    Failovers: 0
    Unread edits that were lost: 0 of 6
    Reads that had to wait: 1 of 2 (1 for copying, 0 only for a leader)
      r2  read pay  6ms for e5 to be copied
    Saves that failed: 0 of 2

    """
  expect_output("run", script, printed)
}

test "a lone node saves at once, and names the lost sections in order" {
  script = """
    edit leave 25 days.
    edit pay Weekly.
    edit dress No hats.
    save leave
    crash all
    save
    restart all
    wait 1s
    """
  printed = """
      0.250s  n1 leads term 1
      0.250s  e1 accepted by n1: edit leave 25 days.
      0.250s  e2 accepted by n1: edit pay Weekly.
      0.250s  e3 accepted by n1: edit dress No hats.
      0.250s  s1 waits for e1 to be copied: save leave
      0.250s  e1 is durable
      0.250s  s1 answered after 0ms: save leave => saved
      0.250s  crashed n1
      0.250s  n1 no longer leads
      0.250s  s2 waits for a leader: save
      0.250s  restarted n1
      0.500s  n1 leads term 2
      0.500s  e2 is LOST
      0.500s  e3 is LOST
      0.500s  s2 answered after 250ms: save => lost [dress pay]
      1.250s  the script ends: any faults are mended, and what's left is copied

    Failovers: 1
    Unread edits that were lost: 2 of 3
      e2  accepted by n1 at 0.250s  edit pay Weekly.
      e3  accepted by n1 at 0.250s  edit dress No hats.
    Reads that had to wait: 0 of 0 (0 for copying, 0 only for a leader)
    Saves that failed: 1 of 2
      s2  save => lost [dress pay]

    """
  expect_output("run --nodes 1", script, printed)
}

test "a save of two sections is a mistake in the script" {
  script = "save\nsave leave pay\n"
  expect_mistake("run", script, "line 2: there's more on the line than this step takes")
}

test "reads and saves that stop waiting together are answered in the script's order" {
  script = """
    edit pay Weekly.
    edit leave 25 days.
    save leave
    read pay
    save pay
    save
    contents
    read leave
    save leave
    wait 50ms
    """
  printed = """
      0.283s  n1 leads term 1
      0.283s  e1 accepted by n1: edit pay Weekly.
      0.283s  e2 accepted by n1: edit leave 25 days.
      0.283s  s1 waits for e2 to be copied: save leave
      0.283s  r1 waits for e1 to be copied: read pay
      0.283s  s2 waits for e1 to be copied: save pay
      0.283s  s3 waits for e2 to be copied: save
      0.283s  r2 waits for e2 to be copied: contents
      0.283s  r3 waits for e2 to be copied: read leave
      0.283s  s4 waits for e2 to be copied: save leave
      0.289s  e1 is durable
      0.289s  e2 is durable
      0.289s  s1 answered after 6ms: save leave => saved
      0.289s  r1 answered after 6ms: read pay => "Weekly."
      0.289s  s2 answered after 6ms: save pay => saved
      0.289s  s3 answered after 6ms: save => saved
      0.289s  r2 answered after 6ms: contents => [leave pay]
      0.289s  r3 answered after 6ms: read leave => "25 days."
      0.289s  s4 answered after 6ms: save leave => saved
      0.333s  the script ends: any faults are mended, and what's left is copied

    Failovers: 0
    Unread edits that were lost: 0 of 2
    Reads that had to wait: 3 of 3 (3 for copying, 0 only for a leader)
      r1  read pay    6ms for e1 to be copied
      r2  contents    6ms for e2 to be copied
      r3  read leave  6ms for e2 to be copied
    Saves that failed: 0 of 4

    """
  expect_output("run", script, printed)
}
