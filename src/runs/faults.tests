// What the faults in a script do, and how the timeline tells of them.
import server/scenarios
import /src/main { expect_output }

with scenarios

test "a fault names no node if there's no leader to strike, or none to restart" {
  script = """
    edit pay Weekly.
    read pay
    wait 50ms
    isolate n1 n2
    wait 220ms
    crash leader
    read pay
    isolate leader
    restart n3
    wait 1s
    loss 30%
    edit pay Monthly.
    read pay
    wait 200ms
    heal
    loss 0%
    """
  printed = """
      0.274s  n1 leads term 1
      0.274s  e1 accepted by n1: edit pay Weekly.
      0.274s  r1 waits for e1 to be copied: read pay
      0.282s  e1 is durable
      0.282s  r1 answered after 8ms: read pay => "Weekly."
      0.324s  isolated n1 n2
      0.500s  n1 no longer leads
      0.544s  crashed no node
      0.544s  r2 waits for a leader: read pay
      0.544s  isolated no node
      0.544s  restarted no node
      0.665s  n3 leads term 2
      0.665s  r2 answered after 121ms: read pay => "Weekly."
      1.544s  the network loses 30% of messages
      1.544s  e2 accepted by n3: edit pay Monthly.
      1.544s  r3 waits for e2 to be copied: read pay
      1.626s  e2 is durable
      1.626s  r3 answered after 82ms: read pay => "Monthly."
      1.744s  the network is whole
      1.744s  the network loses 0% of messages
      1.744s  the script ends: any faults are mended, and what's left is copied

    Failovers: 1
    Unread edits that were lost: 0 of 2
    Reads that had to wait: 3 of 3 (2 for copying, 1 only for a leader)
      r1  read pay  8ms for e1 to be copied
      r2  read pay  121ms for a leader
      r3  read pay  82ms for e2 to be copied

    """
  expect_output("run --nodes 5 --seed 3", script, printed)
}
