// Two edits from term 1, and one from term 3, whose leader had only the first of those.
fn sample() -> Ledger {
  var ledger = Ledger.new()
  for (term, position) in [(1, 2), (1, 3), (3, 4)] {
    change = Edit { section: "leave", text: none }
    ledger.write(change)
    ledger.record(Accepted { number: ledger.next_number(), change, by: 0, at: 0, term, position })
  }

  ledger
}

fn log_of(terms: [Term]) -> List<Entry> { terms.map(term => Entry { term, change: none }) }

fn Ledger.fates(edit self, terms: [Term]) -> List<(EditNumber, Fate)> {
  @settle(log_of(terms)).map(((accepted, fate)) => (accepted.number, fate))
}

test "each edit is settled once, when the durable log has it or has passed it by" {
  var ledger = sample()
  expect ledger.fates([]).is_empty() and ledger.fates([1]).is_empty()
  expect ledger.fates([1, 1]) == [(1, :durable)]
  expect ledger.fates([1, 1, 3]) == [(2, :lost)]
  expect not ledger.is_settled()
  expect ledger.fates([1, 1, 3, 3]) == [(3, :durable)]
  expect ledger.is_settled()
}

test "a later leader can bring back an edit that another lacked" {
  var ledger = sample()
  expect ledger.fates([1, 1, 1, 4]) == [(1, :durable), (2, :durable), (3, :lost)]
}

test "an edit is found by its place in a log" {
  expect sample().number_at(log_of([1, 1, 1]), 3) == 2
  expect sample().number_at(log_of([1, 1, 3, 3]), 4) == 3
}
