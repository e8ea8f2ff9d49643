// The report that ends a run: the edits that were lost, reads that waited and saves that failed.
import unicode
import ./editors { Verdict }
import ./events { Timed }
import ./ledger { Try }
import ./messages { Time, node_name }
import ./requests { Request, Wait }
import ./timeline {
  cause_words, clock, edit_words, outcome_words, request_name, request_words, try_name,
}

// A query that's wider than this overruns its column, so that it doesn't widen every other line.
const max_query_columns = 40

data Delayed { request: Request, waits: List<Wait>, answered_at: Time }

data Failed { request: Request, verdict: Verdict }

pub type Report {
  resend: Bool,
  edit_count: Size = 0,  // This counts the script's edits, and not their tries.
  read_count: Size = 0,
  save_count: Size = 0,
  election_count: Size = 0,
  lost: List<Try> = [],
  delayed: List<Delayed> = [],
  failed: List<Failed> = [],
}

pub fn Report.new(resend: Bool = false) -> Report { Report { resend } }

pub fn Report.note(edit self, timed: Timed) {
  // It lists each edit that's said to be lost and each read that waited, and no others.
  claim @lost == old @lost + if timed.event is :settled(accepted, :lost) { [accepted] } else { [] }
  claim @delayed
    == old @delayed
      + if timed.event is :answered(request, :answer(_), waits) and waits.size > 0 {
        [Delayed { request, waits, answered_at: timed.at }]
      } else {
        []
      }

  // And likewise each save that was told of a loss.
  claim @failed
    == old @failed
      + if timed.event is :answered(request, :verdict(verdict), _) and verdict is :lost(_) {
        [Failed { request, verdict }]
      } else {
        []
      }

  match timed.event {
    :elected(_, _) => @election_count += 1
    :accepted(each) => if each.id.attempt == 1 { @edit_count += 1 }
    :settled(accepted, :lost) => @lost.push(accepted)
    :answered(request, :answer(_), waits) => {
      @read_count += 1
      if not waits.is_empty() {
        @delayed.push(Delayed { request, waits, answered_at: timed.at })
      }
    }
    :answered(request, :verdict(verdict), _) => {
      @save_count += 1
      if verdict is :lost(_) { @failed.push(Failed { request, verdict }) }
    }
    else => {}
  }
}

pub fn Report.text(self) -> Text {
  lost_rows: List<List<Text>> = @lost.map(each => [
    "  {try_name(each.id)}",
    "accepted by {node_name(each.by)} at {clock(each.at)}",
    edit_words(each.change),
  ])

  for_copying = @delayed.count(each => each.waits.any(wait => wait.cause is :copying(_)))
  lost_count = @lost.count(each => each.id.attempt == 1)
  outcome = if @resend { "lost and sent again" } else { "lost" }
  var text = "Failovers: {@election_count - 1}\n"
  text.add("Unread edits that were {outcome}: {lost_count} of {@edit_count}\n")
  text.add(lined_up(lost_rows))
  text.add("Reads that had to wait: {@delayed.size} of {@read_count}")
  text.add(" ({for_copying} for copying, {@delayed.size - for_copying} only for a leader)\n")
  text.add(lined_up(@read_rows()))
  if @save_count > 0 { text.add(@saves_text()) }
  text
}

fn Report.read_rows(self) -> List<List<Text>> {
  reads = @delayed.sorted_by(each => each.request.number)
  queries = reads.map(each => request_words(each.request))
  width =
    queries.map(query => columns(query)).filter(each => each <= max_query_columns).max() else 0
  List.filled_by(reads.size, at => [
    "  {request_name(reads[at].request)}",
    "{padded(queries[at], width)}  {reads[at].wait_words()}",
  ])
}

fn Report.saves_text(self) -> Text {
  rows: List<List<Text>> = @failed.sorted_by(each => each.request.number).map(each => [
    "  {request_name(each.request)}",
    "{request_words(each.request)} => {outcome_words(:verdict(each.verdict))}",
  ])

  "Saves that failed: {@failed.size} of {@save_count}\n{lined_up(rows)}"
}

fn Delayed.wait_words(self) -> Text {
  var parts = List<Text>()
  for index, wait in @waits {
    end = @waits.get(index + 1)?.since else @answered_at
    parts.push("{end - wait.since}ms {cause_words(wait.cause)}")
  }

  parts.join(", then ")
}

// Pads all but the last cell of each row. `unicode.format_table` would replace their tabs.
fn lined_up(rows: [List<Text>]) -> Text {
  first = rows.first() else return ""
  widths = List.filled_by(first.size - 1, at => rows.map(row => columns(row[at])).max() else 0)
  var text = ""
  for row in rows {
    for at, width in widths { text.add("{padded(row[at], width)}  ") }
    text.add("{row[widths.size]}\n")
  }

  text
}

fn padded(cell: Str, width: Int) -> Text { cell + " ".repeat(max(width - columns(cell), 0)) }

// A tab counts as one.
fn columns(cell: Str) -> Int { unicode.display_width(cell.replace("\t", " ")) }
