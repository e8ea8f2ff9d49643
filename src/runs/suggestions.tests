// What a read of a missing section suggests.
import server/scenarios { run_command }
import /src/main { expect_output, with_tool }

with scenarios

test "a read of a missing section suggests one whose name starts that way" {
  script = """
    edit leave Staff get 25 days.
    edit expenses Keep receipts.
    wait 1s
    read Leave
    read exp
    read leave
    read leaves
    read penses
    read Keep
    """
  printed = """
      0.283s  n1 leads term 1
      0.283s  e1 accepted by n1: edit leave Staff get 25 days.
      0.283s  e2 accepted by n1: edit expenses Keep receipts.
      0.787s  e1 is durable
      0.787s  e2 is durable
      1.283s  r1 answered at once: read Leave => no such section (did you mean leave?)
      1.283s  r2 answered at once: read exp => no such section (did you mean expenses?)
      1.283s  r3 answered at once: read leave => "Staff get 25 days."
      1.283s  r4 answered at once: read leaves => no such section
      1.283s  r5 answered at once: read penses => no such section
      1.283s  r6 answered at once: read Keep => no such section
      1.283s  the script ends: any faults are mended, and what's left is copied

    Failovers: 0
    Unread edits that were lost: 0 of 2
    Reads that had to wait: 0 of 6 (0 for copying, 0 only for a leader)

    """
  expect_output("run", script, printed)
}

test "the shortest name is suggested, and then the first in the contents" {
  script = """
    edit payroll Run on Fridays.
    edit Payslips Sent by post.
    edit pay Paid weekly.
    edit par Golf.
    edit Pat A person.
    wait 1s
    read PAY
    read pa
    read payr
    read pays
    read pay
    """
  printed = """
      0.283s  n1 leads term 1
      0.283s  e1 accepted by n1: edit payroll Run on Fridays.
      0.283s  e2 accepted by n1: edit Payslips Sent by post.
      0.283s  e3 accepted by n1: edit pay Paid weekly.
      0.283s  e4 accepted by n1: edit par Golf.
      0.283s  e5 accepted by n1: edit Pat A person.
      0.787s  e1 is durable
      0.787s  e2 is durable
      0.787s  e3 is durable
      0.787s  e4 is durable
      0.787s  e5 is durable
      1.283s  r1 answered at once: read PAY => no such section (did you mean pay?)
      1.283s  r2 answered at once: read pa => no such section (did you mean Pat?)
      1.283s  r3 answered at once: read payr => no such section (did you mean payroll?)
      1.283s  r4 answered at once: read pays => no such section (did you mean Payslips?)
      1.283s  r5 answered at once: read pay => "Paid weekly."
      1.283s  the script ends: any faults are mended, and what's left is copied

    Failovers: 0
    Unread edits that were lost: 0 of 5
    Reads that had to wait: 0 of 5 (0 for copying, 0 only for a leader)

    """
  expect_output("run", script, printed)
}

test "a blank section can be suggested, and a removed one can't" {
  script = """
    edit pay Paid weekly.
    edit payroll
    edit dress No hats.
    wait 1s
    remove pay
    remove dress
    wait 1s
    read pay
    read dress
    read dr
    read payroll
    """
  printed = """
      0.283s  n1 leads term 1
      0.283s  e1 accepted by n1: edit pay Paid weekly.
      0.283s  e2 accepted by n1: edit payroll 
      0.283s  e3 accepted by n1: edit dress No hats.
      0.787s  e1 is durable
      0.787s  e2 is durable
      0.787s  e3 is durable
      1.283s  e4 accepted by n1: remove pay
      1.283s  e5 accepted by n1: remove dress
      1.788s  e4 is durable
      1.788s  e5 is durable
      2.283s  r1 answered at once: read pay => no such section (did you mean payroll?)
      2.283s  r2 answered at once: read dress => no such section
      2.283s  r3 answered at once: read dr => no such section
      2.283s  r4 answered at once: read payroll => ""
      2.283s  the script ends: any faults are mended, and what's left is copied

    Failovers: 0
    Unread edits that were lost: 0 of 5
    Reads that had to wait: 0 of 4 (0 for copying, 0 only for a leader)

    """
  expect_output("run", script, printed)
}

test "a suggestion ignores case as a search does, and counts a name's bytes" {
  script = """
    edit Straße Parking.
    edit Étude Study leave.
    edit cué Two.
    edit cuts Three.
    edit cup One.
    wait 1s
    remove cup
    wait 1s
    read STRASS
    read étu
    read etu
    read CU
    """
  printed = """
      0.283s  n1 leads term 1
      0.283s  e1 accepted by n1: edit Straße Parking.
      0.283s  e2 accepted by n1: edit Étude Study leave.
      0.283s  e3 accepted by n1: edit cué Two.
      0.283s  e4 accepted by n1: edit cuts Three.
      0.283s  e5 accepted by n1: edit cup One.
      0.787s  e1 is durable
      0.787s  e2 is durable
      0.787s  e3 is durable
      0.787s  e4 is durable
      0.787s  e5 is durable
      1.283s  e6 accepted by n1: remove cup
      1.788s  e6 is durable
      2.283s  r1 answered at once: read STRASS => no such section (did you mean Straße?)
      2.283s  r2 answered at once: read étu => no such section (did you mean Étude?)
      2.283s  r3 answered at once: read etu => no such section
      2.283s  r4 answered at once: read CU => no such section (did you mean cuts?)
      2.283s  the script ends: any faults are mended, and what's left is copied

    Failovers: 0
    Unread edits that were lost: 0 of 6
    Reads that had to wait: 0 of 4 (0 for copying, 0 only for a leader)

    """
  expect_output("run", script, printed)
}

test "a read that waits for a leader gets its suggestion" {
  script = """
    edit leave Staff get 25 days.
    wait 1s
    crash leader
    read lea
    read pay
    wait 1s
    """
  printed = """
      0.276s  n1 leads term 1
      0.276s  e1 accepted by n1: edit leave Staff get 25 days.
      0.782s  e1 is durable
      1.276s  crashed n1
      1.276s  n1 no longer leads
      1.276s  r1 waits for a leader: read lea
      1.276s  r2 waits for a leader: read pay
      1.595s  n2 leads term 2
      1.595s  r1 answered after 319ms: read lea => no such section (did you mean leave?)
      1.595s  r2 answered after 319ms: read pay => no such section
      2.276s  the script ends: any faults are mended, and what's left is copied

    Failovers: 1
    Unread edits that were lost: 0 of 1
    Reads that had to wait: 2 of 2 (0 for copying, 2 only for a leader)
      r1  read lea  319ms for a leader
      r2  read pay  319ms for a leader

    """
  expect_output("run --nodes 5", script, printed)
}

test "names stay case-sensitive, and only a read suggests one" {
  script = """
    edit pay Paid weekly.
    edit Pay Paid monthly.
    wait 1s
    read pay
    read Pay
    read pAY
    save pa
    search pay
    remove pa
    wait 1s
    contents
    """
  printed = """
      0.283s  n1 leads term 1
      0.283s  e1 accepted by n1: edit pay Paid weekly.
      0.283s  e2 accepted by n1: edit Pay Paid monthly.
      0.787s  e1 is durable
      0.787s  e2 is durable
      1.283s  r1 answered at once: read pay => "Paid weekly."
      1.283s  r2 answered at once: read Pay => "Paid monthly."
      1.283s  r3 answered at once: read pAY => no such section (did you mean Pay?)
      1.283s  s1 answered at once: save pa => nothing to save
      1.283s  r4 answered at once: search pay => []
      1.283s  e3 accepted by n1: remove pa
      1.788s  e3 is durable
      2.283s  r5 answered at once: contents => [Pay pay]
      2.283s  the script ends: any faults are mended, and what's left is copied

    Failovers: 0
    Unread edits that were lost and sent again: 0 of 3
    Reads that had to wait: 0 of 5 (0 for copying, 0 only for a leader)
    Saves that failed: 0 of 1

    """
  expect_output("run --resend", script, printed)
}

test "a suggested name is written as the contents write it" {
  with_tool(() => {
    printed = run_command("run", input: "edit a\u{1b}b 1\nread A\ncontents").stdout
    (_, some(listed)) = printed.cut_text("contents => [") else panic("the contents are listed")
    expect printed.contains("(did you mean {listed.cut(']').0}?)")
    expect not printed.contains("\u{1b}")
  })
}

test "the contents wait for any section to come or go, and a suggestion only for its rivals" {
  script = """
    edit pay Weekly.
    edit payroll Fridays.
    save
    wait 50ms
    edit pay Monthly.
    contents
    read pa
    remove payroll
    edit payroll Mondays.
    read pa
    contents
    remove pay
    edit payroll Tuesdays.
    read pa
    contents
    wait 50ms
    """
  printed = """
      0.283s  n1 leads term 1
      0.283s  e1 accepted by n1: edit pay Weekly.
      0.283s  e2 accepted by n1: edit payroll Fridays.
      0.283s  s1 waits for e2 to be copied: save
      0.289s  e1 is durable
      0.289s  e2 is durable
      0.289s  s1 answered after 6ms: save => saved
      0.333s  e3 accepted by n1: edit pay Monthly.
      0.333s  r1 answered at once: contents => [pay payroll]
      0.333s  r2 answered at once: read pa => no such section (did you mean pay?)
      0.333s  e4 accepted by n1: remove payroll
      0.333s  e5 accepted by n1: edit payroll Mondays.
      0.333s  r3 answered at once: read pa => no such section (did you mean pay?)
      0.333s  r4 waits for e5 to be copied: contents
      0.333s  e6 accepted by n1: remove pay
      0.333s  e7 accepted by n1: edit payroll Tuesdays.
      0.333s  r5 waits for e6 to be copied: read pa
      0.333s  r6 waits for e6 to be copied: contents
      0.340s  e3 is durable
      0.340s  e4 is durable
      0.340s  e5 is durable
      0.340s  e6 is durable
      0.340s  r4 answered after 7ms: contents => [pay payroll]
      0.340s  r5 answered after 7ms: read pa => no such section (did you mean payroll?)
      0.340s  r6 answered after 7ms: contents => [payroll]
      0.383s  the script ends: any faults are mended, and what's left is copied
      0.393s  e7 is durable

    Failovers: 0
    Unread edits that were lost: 0 of 7
    Reads that had to wait: 3 of 6 (3 for copying, 0 only for a leader)
      r4  contents  7ms for e5 to be copied
      r5  read pa   7ms for e6 to be copied
      r6  contents  7ms for e6 to be copied
    Saves that failed: 0 of 1

    """
  expect_output("run --copy-after 1h", script, printed)
}
