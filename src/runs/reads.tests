// Which edit a read, a contents list or a search waits for, and how the report lists it.
import server/scenarios
import /src/main { expect_output }

with scenarios

test "searches that outlast an outage each wait only for the edit that they depend on" {
  script = """
    edit plan A pension.
    edit pay Weekly.
    wait 1s
    crash n1
    edit plan No plan.
    edit pay Monthly.
    search pension
    edit pay Daily.
    search bonus
    search pension
    edit pay A PENSION too.
    edit pay Hourly.
    edit dress No hats.
    search pension
    wait 10s
    restart n1
    wait 2s
    """
  printed = """
      0.250s  n1 leads term 1
      0.250s  e1 accepted by n1: edit plan A pension.
      0.250s  e2 accepted by n1: edit pay Weekly.
      0.750s  e1 is durable
      0.750s  e2 is durable
      1.250s  crashed n1
      1.250s  n1 no longer leads
      1.250s  r1 waits for a leader: search pension
      1.250s  r2 waits for a leader: search bonus
      1.250s  r3 waits for a leader: search pension
      1.250s  r4 waits for a leader: search pension
     11.250s  restarted n1
     11.500s  n1 leads term 2
     11.500s  e3 accepted by n1: edit plan No plan.
     11.500s  e4 accepted by n1: edit pay Monthly.
     11.500s  r1 waits for e3 to be copied: search pension
     11.500s  e3 is durable
     11.500s  r1 answered after 10250ms: search pension => []
     11.500s  e5 accepted by n1: edit pay Daily.
     11.500s  r2 answered after 10250ms: search bonus => []
     11.500s  r3 answered after 10250ms: search pension => []
     11.500s  e6 accepted by n1: edit pay A PENSION too.
     11.500s  e7 accepted by n1: edit pay Hourly.
     11.500s  e8 accepted by n1: edit dress No hats.
     11.500s  r4 waits for e7 to be copied: search pension
     11.500s  e4 is durable
     11.500s  e5 is durable
     11.500s  e6 is durable
     11.500s  e7 is durable
     11.500s  r4 answered after 10250ms: search pension => []
     12.000s  e8 is durable
     13.250s  the script ends: any faults are mended, and what's left is copied

    Failovers: 1
    Unread edits that were lost: 0 of 8
    Reads that had to wait: 4 of 4 (2 for copying, 2 only for a leader)
      r1  search pension  10250ms for a leader, then 0ms for e3 to be copied
      r2  search bonus    10250ms for a leader
      r3  search pension  10250ms for a leader
      r4  search pension  10250ms for a leader, then 0ms for e7 to be copied

    """
  expect_output("run --nodes 1", script, printed)
}

test "a search that's repeated waits for the last change to its matches, and no later edit" {
  script = """
    edit pay Weekly.
    edit plan None yet.
    search pension
    edit plan A pension.
    edit pay Daily.
    search pension
    search bonus
    edit plan A larger pension.
    search PENSION
    remove plan
    edit pay Monthly.
    search pension
    wait 1s
    search pension
    """
  printed = """
      0.283s  n1 leads term 1
      0.283s  e1 accepted by n1: edit pay Weekly.
      0.283s  e2 accepted by n1: edit plan None yet.
      0.283s  r1 answered at once: search pension => []
      0.283s  e3 accepted by n1: edit plan A pension.
      0.283s  e4 accepted by n1: edit pay Daily.
      0.283s  r2 waits for e3 to be copied: search pension
      0.283s  r3 answered at once: search bonus => []
      0.283s  e5 accepted by n1: edit plan A larger pension.
      0.283s  r4 waits for e3 to be copied: search PENSION
      0.283s  e6 accepted by n1: remove plan
      0.283s  e7 accepted by n1: edit pay Monthly.
      0.283s  r5 waits for e6 to be copied: search pension
      0.289s  e1 is durable
      0.289s  e2 is durable
      0.289s  e3 is durable
      0.289s  e4 is durable
      0.289s  e5 is durable
      0.289s  e6 is durable
      0.289s  r2 answered after 6ms: search pension => [plan]
      0.289s  r4 answered after 6ms: search PENSION => [plan]
      0.289s  r5 answered after 6ms: search pension => []
      1.283s  r6 answered at once: search pension => []
      1.283s  the script ends: any faults are mended, and what's left is copied
      1.288s  e7 is durable

    Failovers: 0
    Unread edits that were lost: 0 of 7
    Reads that had to wait: 3 of 6 (3 for copying, 0 only for a leader)
      r2  search pension  6ms for e3 to be copied
      r4  search PENSION  6ms for e3 to be copied
      r5  search pension  6ms for e6 to be copied

    """
  expect_output("run --copy-after 1h", script, printed)
}

test "after a failover, a read waits for an undo but not for an autosave that changed nothing" {
  script = """
    edit pay Weekly.
    edit pay Weekly.
    edit dress No hats.
    remove dress
    wait 1s
    crash leader
    wait 1s
    edit pay Weekly.
    remove dress
    read pay
    read dress
    contents
    search weekly
    edit pay Daily.
    edit pay Weekly.
    contents
    read pay
    wait 50ms
    """
  printed = """
      0.283s  n1 leads term 1
      0.283s  e1 accepted by n1: edit pay Weekly.
      0.283s  e2 accepted by n1: edit pay Weekly.
      0.283s  e3 accepted by n1: edit dress No hats.
      0.283s  e4 accepted by n1: remove dress
      0.787s  e1 is durable
      0.787s  e2 is durable
      0.787s  e3 is durable
      0.787s  e4 is durable
      1.283s  crashed n1
      1.283s  n1 no longer leads
      1.598s  n2 leads term 2
      2.283s  e5 accepted by n2: edit pay Weekly.
      2.283s  e6 accepted by n2: remove dress
      2.283s  r1 answered at once: read pay => "Weekly."
      2.283s  r2 answered at once: read dress => no such section
      2.283s  r3 answered at once: contents => [pay]
      2.283s  r4 answered at once: search weekly => [pay]
      2.283s  e7 accepted by n2: edit pay Daily.
      2.283s  e8 accepted by n2: edit pay Weekly.
      2.283s  r5 answered at once: contents => [pay]
      2.283s  r6 waits for e8 to be copied: read pay
      2.292s  e5 is durable
      2.292s  e6 is durable
      2.292s  e7 is durable
      2.292s  e8 is durable
      2.292s  r6 answered after 9ms: read pay => "Weekly."
      2.333s  the script ends: any faults are mended, and what's left is copied

    Failovers: 1
    Unread edits that were lost: 0 of 8
    Reads that had to wait: 1 of 6 (1 for copying, 0 only for a leader)
      r6  read pay  9ms for e8 to be copied

    """
  expect_output("run", script, printed)
}

test "the report lines up reads by their width, and one of over 40 columns overruns" {
  script = """
    crash leader
    contents
    read 給与
    search xxxxxxxxxxxxxxxxxxxxxxxxxxxxxxxxx
    search yyyyyyyyyyyyyyyyyyyyyyyyyyyyyyyyyy
    wait 1s
    """
  printed = """
    Failovers: 1
    Unread edits that were lost: 0 of 0
    Reads that had to wait: 4 of 4 (0 for copying, 4 only for a leader)
      r1  contents                                  308ms for a leader
      r2  read 給与                                 308ms for a leader
      r3  search xxxxxxxxxxxxxxxxxxxxxxxxxxxxxxxxx  308ms for a leader
      r4  search yyyyyyyyyyyyyyyyyyyyyyyyyyyyyyyyyy  308ms for a leader

    """
  expect_output("run --quiet", script, printed)
}
