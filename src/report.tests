import ./book { Edit, Query }
import ./editors { Cover }
import ./events { Event }
import ./ledger { TryId }

fn answered_read(number: Size, query: Query, waits: List<Wait>) -> Event {
  request = Request { ticket: number, number, edits_before: 0, subject: :read(query) }
  :answered(request, :answer(:names([])), waits)
}

test "reads are listed in the order they were asked, with the length of each wait" {
  retried = answered_read(1, :contents, [
    Wait { cause: :copying(TryId { number: 4 }), since: 100 },
    Wait { cause: :no_leader, since: 130 },
  ])

  queued = answered_read(2, :section("pay"), [Wait { cause: :no_leader, since: 200 }])

  var report = Report.new()
  report.note(Timed { at: 0, event: :elected(0, 1) })
  report.note(Timed { at: 400, event: :elected(1, 2) })
  report.note(Timed { at: 400, event: queued })
  report.note(Timed { at: 401, event: retried })
  report.note(Timed { at: 500, event: answered_read(3, :contents, []) })
  expect report.text() == """
    Failovers: 1
    Unread edits that were lost: 0 of 0
    Reads that had to wait: 2 of 3 (1 for copying, 1 only for a leader)
      r1  contents  30ms for e4 to be copied, then 271ms for a leader
      r2  read pay  200ms for a leader

    """
}

// The report of a run in which each of these queries waited 5ms for a leader.
fn report_of_waits(queries: [Query]) -> Report {
  var report = Report.new()
  report.note(Timed { at: 5, event: :elected(0, 1) })
  for index, query in queries {
    event = answered_read(index + 1, query, [Wait { cause: :no_leader, since: 0 }])
    report.note(Timed { at: 5, event })
  }

  report
}

test "a long search doesn't widen the lines of the other reads" {
  phrase = "long ".repeat(100) + "phrase"
  expect report_of_waits([:contents, :search(phrase), :section("leave")]).text().ends_with("""
      r1  contents    5ms for a leader
      r2  search {phrase}  5ms for a leader
      r3  read leave  5ms for a leader

    """)
}

test "each line of a report is little longer than the request that it lists" (sizes: List<u8>) {
  texts = sizes.map(size => "x".repeat(size))
  var report = report_of_waits(texts.map(text => Query.search(text)))
  for index, text in texts {
    change = Edit("pay", text)
    accepted = Try {
      id: TryId { number: index + 1 },
      change,
      by: 0,
      at: 0,
      term: 1,
      position: index + 1,
    }

    report.note(Timed { at: 5, event: :settled(accepted, :lost) })
  }

  printed = report.text()
  listed = printed.lines().filter(line => line.starts_with("  "))
  expect listed.size == 2 * texts.size
  for index, line in listed { expect line.size <= texts[index % texts.size].size + 80 }
}

test "the saves that failed are listed by number, which is padded" {
  var report = report_of_waits([])
  verdicts: List<(Size, Verdict)> = [
    (10, :lost(["pay"])),
    (2, :saved),
    (9, :lost(["dress", "pay"])),
    (1, :nothing_to_save),
  ]
  for (number, verdict) in verdicts {
    cover = Cover { section: none, edits_before: 2, last: 2 }
    request = Request { ticket: number, number, edits_before: 2, subject: :save(cover) }
    report.note(Timed { at: 5, event: :answered(request, :verdict(verdict), []) })
  }

  expect report.text().ends_with("""
    Reads that had to wait: 0 of 0 (0 for copying, 0 only for a leader)
    Saves that failed: 2 of 4
      s9   save => lost [dress pay]
      s10  save => lost [pay]

    """)
}
