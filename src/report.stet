// The report that ends a run: which edits were lost, and which reads had to wait.
import unicode
import ./events { Read, Timed }
import ./ledger { Accepted }
import ./messages { Time, node_name }
import ./timeline { cause_words, clock, edit_words, query_words }

// A query that's wider than this overruns its column, so that it doesn't widen every other line.
const max_query_columns = 40

data Delayed { asked: Read, answered_at: Time }

pub type Report {
  edit_count: Size = 0,
  read_count: Size = 0,
  election_count: Size = 0,
  lost: List<Accepted> = [],
  delayed: List<Delayed> = [],
}

pub fn Report.new() -> Report { Report {} }

pub fn Report.note(edit self, timed: Timed) {
  // It lists each edit that's said to be lost and each read that waited, and no others.
  claim @lost == old @lost + if timed.event is :settled(accepted, :lost) { [accepted] } else { [] }
  claim @delayed
    == old @delayed
      + if timed.event is :answered(asked, _) and asked.waits.size > 0 {
        [Delayed { asked, answered_at: timed.at }]
      } else {
        []
      }

  match timed.event {
    :elected(_, _) => @election_count += 1
    :accepted(_) => @edit_count += 1
    :settled(accepted, :lost) => @lost.push(accepted)
    :answered(asked, _) => {
      @read_count += 1
      if not asked.waits.is_empty() { @delayed.push(Delayed { asked, answered_at: timed.at }) }
    }
    else => {}
  }
}

pub fn Report.text(self) -> Text {
  lost_rows: List<List<Text>> = @lost.map(each => [
    "  e{each.number}",
    "accepted by {node_name(each.by)} at {clock(each.at)}",
    edit_words(each.change),
  ])

  widths = @delayed.map(each => unicode.display_width(query_words(each.asked.query)))
  query_columns = widths.filter(width => width <= max_query_columns).max() else 0
  read_rows: List<List<Text>> = @delayed.sorted_by(each => each.asked.number).map(each => [
    "  r{each.asked.number}",
    "{unicode.pad_end(query_words(each.asked.query), query_columns)}  {each.wait_words()}",
  ])

  for_copying = @delayed.count(each => each.asked.waits.any(wait => wait.cause is :copying(_)))
  var text = "Failovers: {@election_count - 1}\n"
  text.add("Unread edits that were lost: {@lost.size} of {@edit_count}\n")
  text.add(unicode.format_table(lost_rows, []))
  text.add("Reads that had to wait: {@delayed.size} of {@read_count}")
  text.add(" ({for_copying} for copying, {@delayed.size - for_copying} only for a leader)\n")
  text.add(unicode.format_table(read_rows, []))
  text
}

fn Delayed.wait_words(self) -> Text {
  var parts = List<Text>()
  for index, wait in @asked.waits {
    end = @asked.waits.get(index + 1)?.since else @answered_at
    parts.push("{end - wait.since}ms {cause_words(wait.cause)}")
  }

  parts.join(", then ")
}
