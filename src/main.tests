// These tests run the real main on a simulated machine.
import server/scenarios { CommandResult, run_command }

const failover: [u8] = embed "../examples/failover.txt"
const failover_output: [u8] = embed "../examples/failover.out"
const split: [u8] = embed "../examples/split.txt"
const split_output: [u8] = embed "../examples/split.out"

fn with_tool(scene: fn()) {
  scenarios.run(main, autostart: false, files: [("failover.txt", failover.utf8_lossy())], scene)
}

// Runs a command on a script. It has to succeed, and print just this.
fn expect_output(command: Str, script: Str, printed: Str) {
  with_tool(() => {
    expect run_command(command, input: script) == CommandResult { stdout: printed }
  })
}

// Runs a command on a script with a mistake. It has to exit with 1, and print only this message.
fn expect_mistake(command: Str, script: Str, message: Str) {
  with_tool(() => {
    expect run_command(command, input: script)
      == CommandResult { exit_code: 1, stderr: "handbook: {message}\n" }
  })
}

test "examples/failover.txt prints its .out file, from a file or from standard input"
    with scenarios {
  with_tool(() => {
    expected = CommandResult { stdout: failover_output.utf8_lossy() }
    expect run_command("run failover.txt") == expected
    expect run_command("run", input: failover.utf8_lossy()) == expected
  })
}

test "examples/split.txt prints its .out file, with the options that it names" with scenarios {
  command = "run --nodes 5 --copy-after 2s --seed 7"
  expect_output(command, split.utf8_lossy(), split_output.utf8_lossy())
}

test "a lone node is its own majority" with scenarios {
  with_tool(() => {
    printed = run_command("run -q --nodes 1", input: "edit a 1\nread a").stdout
    expect printed.ends_with("  r1  read a  0ms for e1 to be copied\n")
  })
}

test "a script with a mistake isn't played" with scenarios {
  script = "edit a 1\n\ncrash n3\n"
  expect_mistake("run --nodes 2", script, "line 3: the cluster has no such node")
}

test "a missing file or a wrong option exits with 2" with scenarios {
  with_tool(() => {
    expect run_command("run x")
      == CommandResult { exit_code: 2, stderr: "handbook: \"x\": no such file or folder\n" }
    for option in ["--nodes 0", "--copy-after=-1s", "--copy-after 10us"] {
      expect run_command("run {option}").exit_code == 2
    }
  })
}

test "a cluster that's too large to simulate is a wrong option" with scenarios {
  with_tool(() => {
    for nodes in [Int.max_value(), 5_555_555, 1001] {
      expect run_command("run --nodes {nodes}").exit_code == 2
    }
  })
}

test "a script's control characters don't reach the terminal" with scenarios {
  with_tool(() => {
    printed = run_command("run", input: "edit \u{1b}a \u{1b}[2J\nread \u{1b}a\ncontents").stdout
    expect printed.contains("[2J") and not printed.contains("\u{1b}")
  })
}

test "control characters in a save or its answer don't reach the terminal" with scenarios {
  with_tool(() => {
    printed = run_command("run", input: "edit \u{1b}a 1\ncrash leader\nsave \u{1b}a").stdout
    expect printed.contains("=> lost [") and not printed.contains("\u{1b}")
  })
}

test "--quiet prints only the report, and --copy-after decides what a crash loses" with scenarios {
  with_tool(() => {
    expect run_command("run -q failover.txt").stdout == """
      Failovers: 1
      Unread edits that were lost: 1 of 4
        e4  accepted by n1 at 1.283s  edit pay Salaries are paid weekly.
      Reads that had to wait: 1 of 5 (1 for copying, 0 only for a leader)
        r3  read leave  6ms for e3 to be copied

      """
    expect run_command("run -q --copy-after 0ms failover.txt").stdout.contains("lost: 0 of 4")
  })
}

test "a generated script depends only on its seed, and can be played" with scenarios {
  with_tool(() => {
    generated = run_command("generate --seed 5").stdout
    expect generated == run_command("generate --seed 5").stdout
    expect generated != run_command("generate --seed 6").stdout
    expect run_command("generate --length 1ms").stdout.lines() is [_, "wait 1ms"]
    expect run_command("run -q", input: generated).stdout.starts_with("Failovers: ")
  })
}

test "the help says that --copy-after is when copying starts" with scenarios {
  with_tool(() => {
    expect run_command("run --help").stdout.contains("TIME  how long until copying starts")
  })
}

test "a save says which of its edits were lost, until they're written again" with scenarios {
  script = """
    edit leave Staff get 25 days.
    edit pay Paid weekly.
    save leave
    save laeve
    wait 50ms
    crash leader
    wait 1s
    save leave
    save pay
    edit dress Hats are optional.
    save
    wait 50ms
    edit pay Paid weekly.
    save
    wait 50ms
    """
  printed = """
      0.283s  n1 leads term 1
      0.283s  e1 accepted by n1: edit leave Staff get 25 days.
      0.283s  e2 accepted by n1: edit pay Paid weekly.
      0.283s  s1 waits for e1 to be copied: save leave
      0.283s  s2 answered at once: save laeve => nothing to save
      0.289s  e1 is durable
      0.289s  s1 answered after 6ms: save leave => saved
      0.333s  crashed n1
      0.333s  n1 no longer leads
      0.625s  n2 leads term 2
      0.625s  e2 is LOST
      1.333s  s3 answered at once: save leave => saved
      1.333s  s4 answered at once: save pay => lost [pay]
      1.333s  e3 accepted by n2: edit dress Hats are optional.
      1.333s  s5 waits for e3 to be copied: save
      1.341s  e3 is durable
      1.341s  s5 answered after 8ms: save => lost [pay]
      1.383s  e4 accepted by n2: edit pay Paid weekly.
      1.383s  s6 waits for e4 to be copied: save
      1.391s  e4 is durable
      1.391s  s6 answered after 8ms: save => saved
      1.433s  the script ends: any faults are mended, and what's left is copied

    Failovers: 1
    Unread edits that were lost: 1 of 4
      e2  accepted by n1 at 0.283s  edit pay Paid weekly.
    Reads that had to wait: 0 of 0 (0 for copying, 0 only for a leader)
    Saves that failed: 2 of 6
      s4  save pay => lost [pay]
      s5  save => lost [pay]

    """
  expect_output("run", script, printed)
}

test "a save is asked again after a failover, in one order with the reads" with scenarios {
  script = """
    edit pay Paid monthly.
    wait 1s
    isolate leader
    edit pay Paid weekly.
    save pay
    read pay
    wait 250ms
    edit pay Paid daily.
    save pay
    wait 1s
    """
  printed = """
      0.283s  n1 leads term 1
      0.283s  e1 accepted by n1: edit pay Paid monthly.
      0.787s  e1 is durable
      1.283s  isolated n1
      1.283s  e2 accepted by n1: edit pay Paid weekly.
      1.283s  s1 waits for e2 to be copied: save pay
      1.283s  r1 waits for e2 to be copied: read pay
      1.458s  n1 no longer leads
      1.458s  s1 waits for a leader: save pay
      1.458s  r1 waits for a leader: read pay
      1.533s  s2 waits for a leader: save pay
      1.574s  n2 leads term 2
      1.574s  e2 is LOST
      1.574s  s1 answered after 291ms: save pay => lost [pay]
      1.574s  r1 answered after 291ms: read pay => "Paid monthly."
      1.574s  e3 accepted by n2: edit pay Paid daily.
      1.574s  s2 waits for e3 to be copied: save pay
      1.588s  e3 is durable
      1.588s  s2 answered after 55ms: save pay => saved
      2.533s  the script ends: any faults are mended, and what's left is copied

    Failovers: 1
    Unread edits that were lost: 1 of 3
      e2  accepted by n1 at 1.283s  edit pay Paid weekly.
    Reads that had to wait: 1 of 1 (1 for copying, 0 only for a leader)
      r1  read pay  175ms for e2 to be copied, then 116ms for a leader
    Saves that failed: 1 of 2
      s1  save pay => lost [pay]

    """
  expect_output("run", script, printed)
}

test "a save waits for an autosave that changed nothing, and holds up no request" with scenarios {
  script = """
    edit leave 25 days.
    edit dress No hats.
    wait 1s
    edit leave 25 days.
    read leave
    save leave
    wait 50ms
    remove dress
    edit pay Weekly.
    save
    read pay
    edit leave 30 days.
    wait 50ms
    """
  printed = """
      0.283s  n1 leads term 1
      0.283s  e1 accepted by n1: edit leave 25 days.
      0.283s  e2 accepted by n1: edit dress No hats.
      0.787s  e1 is durable
      0.787s  e2 is durable
      1.283s  e3 accepted by n1: edit leave 25 days.
      1.283s  r1 answered at once: read leave => "25 days."
      1.283s  s1 waits for e3 to be copied: save leave
      1.289s  e3 is durable
      1.289s  s1 answered after 6ms: save leave => saved
      1.333s  e4 accepted by n1: remove dress
      1.333s  e5 accepted by n1: edit pay Weekly.
      1.333s  s2 waits for e5 to be copied: save
      1.333s  r2 waits for e5 to be copied: read pay
      1.333s  e6 accepted by n1: edit leave 30 days.
      1.339s  e4 is durable
      1.339s  e5 is durable
      1.339s  s2 answered after 6ms: save => saved
      1.339s  r2 answered after 6ms: read pay => "Weekly."
      1.383s  the script ends: any faults are mended, and what's left is copied
      1.388s  e6 is durable

    Failovers: 0
    Unread edits that were lost: 0 of 6
    Reads that had to wait: 1 of 2 (1 for copying, 0 only for a leader)
      r2  read pay  6ms for e5 to be copied
    Saves that failed: 0 of 2

    """
  expect_output("run", script, printed)
}

test "a lone node saves at once, and names the lost sections in order" with scenarios {
  script = """
    edit leave 25 days.
    edit pay Weekly.
    edit dress No hats.
    save leave
    crash all
    save
    restart all
    wait 1s
    """
  printed = """
      0.250s  n1 leads term 1
      0.250s  e1 accepted by n1: edit leave 25 days.
      0.250s  e2 accepted by n1: edit pay Weekly.
      0.250s  e3 accepted by n1: edit dress No hats.
      0.250s  s1 waits for e1 to be copied: save leave
      0.250s  e1 is durable
      0.250s  s1 answered after 0ms: save leave => saved
      0.250s  crashed n1
      0.250s  n1 no longer leads
      0.250s  s2 waits for a leader: save
      0.250s  restarted n1
      0.500s  n1 leads term 2
      0.500s  e2 is LOST
      0.500s  e3 is LOST
      0.500s  s2 answered after 250ms: save => lost [dress pay]
      1.250s  the script ends: any faults are mended, and what's left is copied

    Failovers: 1
    Unread edits that were lost: 2 of 3
      e2  accepted by n1 at 0.250s  edit pay Weekly.
      e3  accepted by n1 at 0.250s  edit dress No hats.
    Reads that had to wait: 0 of 0 (0 for copying, 0 only for a leader)
    Saves that failed: 1 of 2
      s2  save => lost [dress pay]

    """
  expect_output("run --nodes 1", script, printed)
}

test "a save of two sections is a mistake in the script" with scenarios {
  script = "save\nsave leave pay\n"
  expect_mistake("run", script, "line 2: there's more on the line than this step takes")
}

test "with --resend, a lost edit is sent again, and a read waits for that try" with scenarios {
  script = """
    edit leave Staff get 25 days.
    edit pay Paid weekly.
    read leave
    wait 50ms
    crash leader
    wait 400ms
    read leave
    read pay
    wait 50ms
    """
  printed = """
      0.283s  n1 leads term 1
      0.283s  e1 accepted by n1: edit leave Staff get 25 days.
      0.283s  e2 accepted by n1: edit pay Paid weekly.
      0.283s  r1 waits for e1 to be copied: read leave
      0.289s  e1 is durable
      0.289s  r1 answered after 6ms: read leave => "Staff get 25 days."
      0.333s  crashed n1
      0.333s  n1 no longer leads
      0.625s  n2 leads term 2
      0.625s  e2 is LOST
      0.625s  e2.2 accepted by n2: edit pay Paid weekly.
      0.733s  r2 answered at once: read leave => "Staff get 25 days."
      0.733s  r3 waits for e2.2 to be copied: read pay
      0.739s  e2.2 is durable
      0.739s  r3 answered after 6ms: read pay => "Paid weekly."
      0.783s  the script ends: any faults are mended, and what's left is copied

    Failovers: 1
    Unread edits that were lost and sent again: 1 of 2
      e2  accepted by n1 at 0.283s  edit pay Paid weekly.
    Reads that had to wait: 2 of 3 (2 for copying, 0 only for a leader)
      r1  read leave  6ms for e1 to be copied
      r3  read pay    6ms for e2.2 to be copied

    """
  expect_output("run --resend", script, printed)
}

test "with --resend, a save follows its edits through their tries" with scenarios {
  script = """
    edit dress No hats.
    edit pay Monthly.
    remove dress
    crash leader
    edit pay Weekly.
    wait 400ms
    restart all
    isolate leader
    save pay
    contents
    wait 250ms
    edit dress Hats.
    wait 1s
    """
  printed = """
      0.283s  n1 leads term 1
      0.283s  e1 accepted by n1: edit dress No hats.
      0.283s  e2 accepted by n1: edit pay Monthly.
      0.283s  e3 accepted by n1: remove dress
      0.283s  crashed n1
      0.283s  n1 no longer leads
      0.591s  n2 leads term 2
      0.591s  e1 is LOST
      0.591s  e2 is LOST
      0.591s  e3 is LOST
      0.591s  e1.2 accepted by n2: edit dress No hats.
      0.591s  e2.2 accepted by n2: edit pay Monthly.
      0.591s  e3.2 accepted by n2: remove dress
      0.591s  e4 accepted by n2: edit pay Weekly.
      0.683s  restarted n1
      0.683s  isolated n2
      0.683s  s1 waits for e4 to be copied: save pay
      0.683s  r1 waits for e3.2 to be copied: contents
      0.861s  n2 no longer leads
      0.861s  s1 waits for a leader: save pay
      0.861s  r1 waits for a leader: contents
      1.031s  n3 leads term 3
      1.031s  e1.2 is LOST
      1.031s  e2.2 is LOST
      1.031s  e3.2 is LOST
      1.031s  e4 is LOST
      1.031s  e1.3 accepted by n3: edit dress No hats.
      1.031s  e2.3 accepted by n3: edit pay Monthly.
      1.031s  e3.3 accepted by n3: remove dress
      1.031s  e4.2 accepted by n3: edit pay Weekly.
      1.031s  s1 waits for e4.2 to be copied: save pay
      1.031s  r1 waits for e3.3 to be copied: contents
      1.031s  e5 accepted by n3: edit dress Hats.
      1.036s  e1.3 is durable
      1.036s  e2.3 is durable
      1.036s  e3.3 is durable
      1.036s  e4.2 is durable
      1.036s  s1 answered after 353ms: save pay => saved
      1.036s  r1 answered after 353ms: contents => [pay]
      1.538s  e5 is durable
      1.933s  the script ends: any faults are mended, and what's left is copied

    Failovers: 2
    Unread edits that were lost and sent again: 4 of 5
      e1    accepted by n1 at 0.283s  edit dress No hats.
      e2    accepted by n1 at 0.283s  edit pay Monthly.
      e3    accepted by n1 at 0.283s  remove dress
      e1.2  accepted by n2 at 0.591s  edit dress No hats.
      e2.2  accepted by n2 at 0.591s  edit pay Monthly.
      e3.2  accepted by n2 at 0.591s  remove dress
      e4    accepted by n2 at 0.591s  edit pay Weekly.
    Reads that had to wait: 1 of 1 (1 for copying, 0 only for a leader)
      r1  contents  178ms for e3.2 to be copied, then 170ms for a leader, then 5ms for e3.3 to be copied
    Saves that failed: 0 of 1

    """
  expect_output("run --resend", script, printed)
}

test "with --resend, an edit that's lost after the script's end is sent again" with scenarios {
  script = """
    edit pay Monthly.
    wait 1s
    loss 100%
    edit pay Weekly.
    edit leave 25 days.
    wait 1s
    """
  printed = """
      0.283s  n1 leads term 1
      0.283s  e1 accepted by n1: edit pay Monthly.
      0.787s  e1 is durable
      1.283s  the network loses 100% of messages
      1.283s  e2 accepted by n1: edit pay Weekly.
      1.283s  e3 accepted by n1: edit leave 25 days.
      1.458s  n1 no longer leads
      2.283s  the script ends: any faults are mended, and what's left is copied
      2.307s  n1 leads term 2
      2.307s  e2 is LOST
      2.307s  e3 is LOST
      2.307s  e2.2 accepted by n1: edit pay Weekly.
      2.307s  e3.2 accepted by n1: edit leave 25 days.
      2.317s  e2.2 is durable
      2.317s  e3.2 is durable

    Failovers: 1
    Unread edits that were lost and sent again: 2 of 3
      e2  accepted by n1 at 1.283s  edit pay Weekly.
      e3  accepted by n1 at 1.283s  edit leave 25 days.
    Reads that had to wait: 0 of 0 (0 for copying, 0 only for a leader)

    """
  expect_output("run --resend", script, printed)
}

test "with --resend, the heading changes even if nothing is lost" with scenarios {
  with_tool(() => {
    printed = run_command("run -q --resend", input: "edit a 1").stdout
    expect printed.contains("\nUnread edits that were lost and sent again: 0 of 1\n")
  })
}

test "a read of a missing section suggests one whose name starts that way" with scenarios {
  script = """
    edit leave Staff get 25 days.
    edit expenses Keep receipts.
    wait 1s
    read Leave
    read exp
    read leave
    read leaves
    read penses
    read Keep
    """
  printed = """
      0.283s  n1 leads term 1
      0.283s  e1 accepted by n1: edit leave Staff get 25 days.
      0.283s  e2 accepted by n1: edit expenses Keep receipts.
      0.787s  e1 is durable
      0.787s  e2 is durable
      1.283s  r1 answered at once: read Leave => no such section (did you mean leave?)
      1.283s  r2 answered at once: read exp => no such section (did you mean expenses?)
      1.283s  r3 answered at once: read leave => "Staff get 25 days."
      1.283s  r4 answered at once: read leaves => no such section
      1.283s  r5 answered at once: read penses => no such section
      1.283s  r6 answered at once: read Keep => no such section
      1.283s  the script ends: any faults are mended, and what's left is copied

    Failovers: 0
    Unread edits that were lost: 0 of 2
    Reads that had to wait: 0 of 6 (0 for copying, 0 only for a leader)

    """
  expect_output("run", script, printed)
}

test "the shortest name is suggested, and then the first in the contents" with scenarios {
  script = """
    edit payroll Run on Fridays.
    edit Payslips Sent by post.
    edit pay Paid weekly.
    edit par Golf.
    edit Pat A person.
    wait 1s
    read PAY
    read pa
    read payr
    read pays
    read pay
    """
  printed = """
      0.283s  n1 leads term 1
      0.283s  e1 accepted by n1: edit payroll Run on Fridays.
      0.283s  e2 accepted by n1: edit Payslips Sent by post.
      0.283s  e3 accepted by n1: edit pay Paid weekly.
      0.283s  e4 accepted by n1: edit par Golf.
      0.283s  e5 accepted by n1: edit Pat A person.
      0.787s  e1 is durable
      0.787s  e2 is durable
      0.787s  e3 is durable
      0.787s  e4 is durable
      0.787s  e5 is durable
      1.283s  r1 answered at once: read PAY => no such section (did you mean pay?)
      1.283s  r2 answered at once: read pa => no such section (did you mean Pat?)
      1.283s  r3 answered at once: read payr => no such section (did you mean payroll?)
      1.283s  r4 answered at once: read pays => no such section (did you mean Payslips?)
      1.283s  r5 answered at once: read pay => "Paid weekly."
      1.283s  the script ends: any faults are mended, and what's left is copied

    Failovers: 0
    Unread edits that were lost: 0 of 5
    Reads that had to wait: 0 of 5 (0 for copying, 0 only for a leader)

    """
  expect_output("run", script, printed)
}

test "a blank section can be suggested, and a removed one can't" with scenarios {
  script = """
    edit pay Paid weekly.
    edit payroll
    edit dress No hats.
    wait 1s
    remove pay
    remove dress
    wait 1s
    read pay
    read dress
    read dr
    read payroll
    """
  printed = """
      0.283s  n1 leads term 1
      0.283s  e1 accepted by n1: edit pay Paid weekly.
      0.283s  e2 accepted by n1: edit payroll 
      0.283s  e3 accepted by n1: edit dress No hats.
      0.787s  e1 is durable
      0.787s  e2 is durable
      0.787s  e3 is durable
      1.283s  e4 accepted by n1: remove pay
      1.283s  e5 accepted by n1: remove dress
      1.788s  e4 is durable
      1.788s  e5 is durable
      2.283s  r1 answered at once: read pay => no such section (did you mean payroll?)
      2.283s  r2 answered at once: read dress => no such section
      2.283s  r3 answered at once: read dr => no such section
      2.283s  r4 answered at once: read payroll => ""
      2.283s  the script ends: any faults are mended, and what's left is copied

    Failovers: 0
    Unread edits that were lost: 0 of 5
    Reads that had to wait: 0 of 4 (0 for copying, 0 only for a leader)

    """
  expect_output("run", script, printed)
}

test "a suggestion ignores case as a search does, and counts a name's bytes" with scenarios {
  script = """
    edit Straße Parking.
    edit Étude Study leave.
    edit cué Two.
    edit cuts Three.
    edit cup One.
    wait 1s
    remove cup
    wait 1s
    read STRASS
    read étu
    read etu
    read CU
    """
  printed = """
      0.283s  n1 leads term 1
      0.283s  e1 accepted by n1: edit Straße Parking.
      0.283s  e2 accepted by n1: edit Étude Study leave.
      0.283s  e3 accepted by n1: edit cué Two.
      0.283s  e4 accepted by n1: edit cuts Three.
      0.283s  e5 accepted by n1: edit cup One.
      0.787s  e1 is durable
      0.787s  e2 is durable
      0.787s  e3 is durable
      0.787s  e4 is durable
      0.787s  e5 is durable
      1.283s  e6 accepted by n1: remove cup
      1.788s  e6 is durable
      2.283s  r1 answered at once: read STRASS => no such section (did you mean Straße?)
      2.283s  r2 answered at once: read étu => no such section (did you mean Étude?)
      2.283s  r3 answered at once: read etu => no such section
      2.283s  r4 answered at once: read CU => no such section (did you mean cuts?)
      2.283s  the script ends: any faults are mended, and what's left is copied

    Failovers: 0
    Unread edits that were lost: 0 of 6
    Reads that had to wait: 0 of 4 (0 for copying, 0 only for a leader)

    """
  expect_output("run", script, printed)
}

test "a read that waits for a leader gets its suggestion" with scenarios {
  script = """
    edit leave Staff get 25 days.
    wait 1s
    crash leader
    read lea
    read pay
    wait 1s
    """
  printed = """
      0.276s  n1 leads term 1
      0.276s  e1 accepted by n1: edit leave Staff get 25 days.
      0.782s  e1 is durable
      1.276s  crashed n1
      1.276s  n1 no longer leads
      1.276s  r1 waits for a leader: read lea
      1.276s  r2 waits for a leader: read pay
      1.595s  n2 leads term 2
      1.595s  r1 answered after 319ms: read lea => no such section (did you mean leave?)
      1.595s  r2 answered after 319ms: read pay => no such section
      2.276s  the script ends: any faults are mended, and what's left is copied

    Failovers: 1
    Unread edits that were lost: 0 of 1
    Reads that had to wait: 2 of 2 (0 for copying, 2 only for a leader)
      r1  read lea  319ms for a leader
      r2  read pay  319ms for a leader

    """
  expect_output("run --nodes 5", script, printed)
}

test "names stay case-sensitive, and only a read suggests one" with scenarios {
  script = """
    edit pay Paid weekly.
    edit Pay Paid monthly.
    wait 1s
    read pay
    read Pay
    read pAY
    save pa
    search pay
    remove pa
    wait 1s
    contents
    """
  printed = """
      0.283s  n1 leads term 1
      0.283s  e1 accepted by n1: edit pay Paid weekly.
      0.283s  e2 accepted by n1: edit Pay Paid monthly.
      0.787s  e1 is durable
      0.787s  e2 is durable
      1.283s  r1 answered at once: read pay => "Paid weekly."
      1.283s  r2 answered at once: read Pay => "Paid monthly."
      1.283s  r3 answered at once: read pAY => no such section (did you mean Pay?)
      1.283s  s1 answered at once: save pa => nothing to save
      1.283s  r4 answered at once: search pay => []
      1.283s  e3 accepted by n1: remove pa
      1.788s  e3 is durable
      2.283s  r5 answered at once: contents => [Pay pay]
      2.283s  the script ends: any faults are mended, and what's left is copied

    Failovers: 0
    Unread edits that were lost and sent again: 0 of 3
    Reads that had to wait: 0 of 5 (0 for copying, 0 only for a leader)
    Saves that failed: 0 of 1

    """
  expect_output("run --resend", script, printed)
}

test "a suggested name is written as the contents write it" with scenarios {
  with_tool(() => {
    printed = run_command("run", input: "edit a\u{1b}b 1\nread A\ncontents").stdout
    (_, some(listed)) = printed.cut_text("contents => [") else panic("the contents are listed")
    expect printed.contains("(did you mean {listed.cut(']').0}?)")
    expect not printed.contains("\u{1b}")
  })
}

fn nodes_from(first: Int, last: Int) -> Text {
  List.filled_by(last - first + 1, index => "n{first + index}").join(" ")
}

const one_edit_and_no_wait = """
  Failovers: 2
  Unread edits that were lost: 0 of 1
  Reads that had to wait: 0 of 1 (0 for copying, 0 only for a leader)

  """

test "a bare majority of 101 nodes gets a leader, though only one has the edit" with scenarios {
  set_time_limit(120s)
  script = """
    crash {nodes_from(1, 50)}
    edit pay Weekly.
    wait 15s
    restart all
    crash {nodes_from(51, 100)}
    wait 15s
    read pay
    """
  expect_output("run --quiet --nodes 101", script, one_edit_and_no_wait)
}

test "a bare majority of 51 nodes that a split leaves gets a leader" with scenarios {
  set_time_limit(120s)
  script = """
    isolate {nodes_from(1, 25)}
    wait 10s
    edit pay Weekly.
    wait 10s
    isolate {nodes_from(26, 50)}
    wait 10s
    read pay
    """
  expect_output("run --quiet --nodes 51", script, one_edit_and_no_wait)
}

// With this seed the first election ties, and n99 votes in it late.
test "an election that ties in a large cluster doesn't tie again" with scenarios {
  set_time_limit(120s)
  script = """
    crash {nodes_from(49, 98)}
    edit a 1
    read a
    wait 100ms
    crash all
    restart n101
    wait 38ms
    restart n100
    wait 56ms
    restart n99
    wait 43ms
    restart {nodes_from(51, 98)}
    wait 12100ms
    contents
    """
  with_tool(() => {
    printed = run_command("run --nodes 101 --seed 55", input: script).stdout
    expect printed.contains("n99 leads term 3\n")
    expect printed.contains("r2 answered at once: contents => [a]\n")
  })
}

test "a script whose lines end in a lone carriage return is played" with scenarios {
  script = "# Pay day\redit pay Weekly.\rcrash leader\rrestart all\rread pay\rwait 1s\r"
  printed = """
      0.250s  n1 leads term 1
      0.250s  e1 accepted by n1: edit pay Weekly.
      0.250s  crashed n1
      0.250s  n1 no longer leads
      0.250s  restarted n1
      0.250s  r1 waits for a leader: read pay
      0.500s  n1 leads term 2
      0.500s  e1 is LOST
      0.500s  r1 answered after 250ms: read pay => no such section
      1.250s  the script ends: any faults are mended, and what's left is copied

    Failovers: 1
    Unread edits that were lost: 1 of 1
      e1  accepted by n1 at 0.250s  edit pay Weekly.
    Reads that had to wait: 1 of 1 (0 for copying, 1 only for a leader)
      r1  read pay  250ms for a leader

    """
  expect_output("run --nodes 1", script, printed)
}

test "a mistake's line number counts every kind of line end" with scenarios {
  script = "# Pay day\r\nedit pay Weekly.\r\rread pay\nwait soon\r"
  expect_mistake("run", script, "line 5: expected a time in whole milliseconds, such as 50ms or 2s")
}

table Line | words: Str {
  blank    | ""
  comment  | "# Pay day"
  write    | "edit pay Weekly."
  ask      | "read pay"
  fault    | "crash leader"
  pause    | "wait 20ms"
}

table LineEnd     | characters: Str {
  line_feed       | "\n"
  carriage_return | "\r"
  both            | "\r\n"
}

test "a script plays the same, and its mistake is on the same line, whichever line ends it has" (
  lines: List<(Line, LineEnd)>,
) with scenarios {
  var mixed = "", plain = ""
  for (line, end) in lines {
    ended = "{line.words}{end.characters}"
    completes_a_pair = mixed.ends_with("\r") and ended == "\n"
    if not completes_a_pair { plain.add("{line.words}\n") }
    mixed.add(ended)
  }

  with_tool(() => {
    for last in ["", "contents", "wait soon"] {
      expect run_command("run", input: mixed + last) == run_command("run", input: plain + last)
    }
  })
}

test "a tab in a text or a phrase is printed as a tab" with scenarios {
  script =
    "edit scale Grade\tDays\nread scale\nedit note A\tB\u{7}C\nsearch a\tb\nread note\nwait 1s\n"
  printed = """
      0.250s  n1 leads term 1
      0.250s  e1 accepted by n1: edit scale Grade\tDays
      0.250s  r1 waits for e1 to be copied: read scale
      0.250s  e1 is durable
      0.250s  r1 answered after 0ms: read scale => "Grade\tDays"
      0.250s  e2 accepted by n1: edit note A\tB\u{fffd}C
      0.250s  r2 waits for e2 to be copied: search a\tb
      0.250s  e2 is durable
      0.250s  r2 answered after 0ms: search a\tb => [note]
      0.250s  r3 answered at once: read note => "A\tB\u{fffd}C"
      1.250s  the script ends: any faults are mended, and what's left is copied

    Failovers: 0
    Unread edits that were lost: 0 of 2
    Reads that had to wait: 2 of 3 (2 for copying, 0 only for a leader)
      r1  read scale  0ms for e1 to be copied
      r2  search a\tb  0ms for e2 to be copied

    """
  expect_output("run --nodes 1", script, printed)
}

test "the report shows a lost edit with its tabs" with scenarios {
  script = "edit scale A\t25\t\tdays\ncrash leader\nrestart all\nwait 1s\n"
  printed = """
      0.250s  n1 leads term 1
      0.250s  e1 accepted by n1: edit scale A\t25\t\tdays
      0.250s  crashed n1
      0.250s  n1 no longer leads
      0.250s  restarted n1
      0.500s  n1 leads term 2
      0.500s  e1 is LOST
      1.250s  the script ends: any faults are mended, and what's left is copied

    Failovers: 1
    Unread edits that were lost: 1 of 1
      e1  accepted by n1 at 0.250s  edit scale A\t25\t\tdays
    Reads that had to wait: 0 of 0 (0 for copying, 0 only for a leader)

    """
  expect_output("run --nodes 1", script, printed)
}

// Each of these is printed just as its stand-in is, with the stand-in for a tab put back.
table Mark  | typed: Str | stand_in: Str {
  letters   | "abcdefg"  | "abcdefg"
  wide      | "給"       | "給"
  accent    | "e\u{301}" | "e\u{301}"
  space     | " "        | " "
  tab       | "\t"       | "~"
  bell      | "\u{7}"    | "\u{fffd}"
  escape    | "\u{1b}"   | "\u{fffd}"
  form_feed | "\u{c}"    | "\u{fffd}"
  next_line | "\u{85}"   | "\u{fffd}"
  leftward  | "\u{200f}" | "\u{fffd}"
  override  | "\u{202e}" | "\u{fffd}"
}

// Puts each text everywhere that one can be printed: in an edit that's read, a search that waits
// and an edit that's lost. The numbers keep texts apart that differ only in their controls.
fn script_that_shows(texts: [Text]) -> Text {
  var kept = "", lost = ""
  for number, text in texts {
    kept.add("edit a <{text}>{number}.\nread a\nsearch <{text}>{number}.\nwait 50ms\n")
    lost.add("edit b <{text}>{number}.\n")
  }

  "{kept}{lost}crash leader\ncontents\n"
}

test "wherever a text is printed, a tab is kept and takes one column, and no other control is" (
  texts: List<List<Mark>>,
) with scenarios {
  typed: List<Text> = texts.map(marks => marks.map(mark => mark.typed).join(""))
  plain: List<Text> = texts.map(marks => marks.map(mark => mark.stand_in).join(""))
  with_tool(() => {
    expected = run_command("run", input: script_that_shows(plain)).stdout.replace("~", "\t")
    expect run_command("run", input: script_that_shows(typed)) == CommandResult { stdout: expected }
  })
}

test "searches that outlast an outage each wait only for the edit that they depend on"
    with scenarios {
  script = """
    edit plan A pension.
    edit pay Weekly.
    wait 1s
    crash n1
    edit plan No plan.
    edit pay Monthly.
    search pension
    edit pay Daily.
    search bonus
    search pension
    edit pay A PENSION too.
    edit pay Hourly.
    edit dress No hats.
    search pension
    wait 10s
    restart n1
    wait 2s
    """
  printed = """
      0.250s  n1 leads term 1
      0.250s  e1 accepted by n1: edit plan A pension.
      0.250s  e2 accepted by n1: edit pay Weekly.
      0.750s  e1 is durable
      0.750s  e2 is durable
      1.250s  crashed n1
      1.250s  n1 no longer leads
      1.250s  r1 waits for a leader: search pension
      1.250s  r2 waits for a leader: search bonus
      1.250s  r3 waits for a leader: search pension
      1.250s  r4 waits for a leader: search pension
     11.250s  restarted n1
     11.500s  n1 leads term 2
     11.500s  e3 accepted by n1: edit plan No plan.
     11.500s  e4 accepted by n1: edit pay Monthly.
     11.500s  r1 waits for e3 to be copied: search pension
     11.500s  e3 is durable
     11.500s  r1 answered after 10250ms: search pension => []
     11.500s  e5 accepted by n1: edit pay Daily.
     11.500s  r2 answered after 10250ms: search bonus => []
     11.500s  r3 answered after 10250ms: search pension => []
     11.500s  e6 accepted by n1: edit pay A PENSION too.
     11.500s  e7 accepted by n1: edit pay Hourly.
     11.500s  e8 accepted by n1: edit dress No hats.
     11.500s  r4 waits for e7 to be copied: search pension
     11.500s  e4 is durable
     11.500s  e5 is durable
     11.500s  e6 is durable
     11.500s  e7 is durable
     11.500s  r4 answered after 10250ms: search pension => []
     12.000s  e8 is durable
     13.250s  the script ends: any faults are mended, and what's left is copied

    Failovers: 1
    Unread edits that were lost: 0 of 8
    Reads that had to wait: 4 of 4 (2 for copying, 2 only for a leader)
      r1  search pension  10250ms for a leader, then 0ms for e3 to be copied
      r2  search bonus    10250ms for a leader
      r3  search pension  10250ms for a leader
      r4  search pension  10250ms for a leader, then 0ms for e7 to be copied

    """
  expect_output("run --nodes 1", script, printed)
}

test "a search that's repeated waits for the last change to its matches, and no later edit"
    with scenarios {
  script = """
    edit pay Weekly.
    edit plan None yet.
    search pension
    edit plan A pension.
    edit pay Daily.
    search pension
    search bonus
    edit plan A larger pension.
    search PENSION
    remove plan
    edit pay Monthly.
    search pension
    wait 1s
    search pension
    """
  printed = """
      0.283s  n1 leads term 1
      0.283s  e1 accepted by n1: edit pay Weekly.
      0.283s  e2 accepted by n1: edit plan None yet.
      0.283s  r1 answered at once: search pension => []
      0.283s  e3 accepted by n1: edit plan A pension.
      0.283s  e4 accepted by n1: edit pay Daily.
      0.283s  r2 waits for e3 to be copied: search pension
      0.283s  r3 answered at once: search bonus => []
      0.283s  e5 accepted by n1: edit plan A larger pension.
      0.283s  r4 waits for e3 to be copied: search PENSION
      0.283s  e6 accepted by n1: remove plan
      0.283s  e7 accepted by n1: edit pay Monthly.
      0.283s  r5 waits for e6 to be copied: search pension
      0.289s  e1 is durable
      0.289s  e2 is durable
      0.289s  e3 is durable
      0.289s  e4 is durable
      0.289s  e5 is durable
      0.289s  e6 is durable
      0.289s  r2 answered after 6ms: search pension => [plan]
      0.289s  r4 answered after 6ms: search PENSION => [plan]
      0.289s  r5 answered after 6ms: search pension => []
      1.283s  r6 answered at once: search pension => []
      1.283s  the script ends: any faults are mended, and what's left is copied
      1.288s  e7 is durable

    Failovers: 0
    Unread edits that were lost: 0 of 7
    Reads that had to wait: 3 of 6 (3 for copying, 0 only for a leader)
      r2  search pension  6ms for e3 to be copied
      r4  search PENSION  6ms for e3 to be copied
      r5  search pension  6ms for e6 to be copied

    """
  expect_output("run --copy-after 1h", script, printed)
}
