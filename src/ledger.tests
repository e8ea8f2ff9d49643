// Two edits from term 1, and one from term 3, whose leader had only the first of those.
fn sample() -> Ledger {
  var ledger = Ledger.new(resend: false)
  for (term, position) in [(1, 2), (1, 3), (3, 4)] {
    ledger.add_edit(Edit("leave", none))
    _ = ledger.send(term, position)
  }

  ledger
}

fn Ledger.send(edit self, term: Term, position: Position) -> TryId {
  id = @next_try_id()
  change = @editors.edits[id.number - 1]
  @add_try(Try { id, change, by: 0, at: 0, term, position })
  id
}

fn log_of(terms: [Term]) -> List<Entry> { terms.map(term => Entry { term, change: none }) }

fn Ledger.fates(edit self, terms: [Term]) -> List<(EditNumber, Fate)> {
  @settle(log_of(terms)).map(((accepted, fate)) => (accepted.id.number, fate))
}

test "each edit is settled once, when the durable log has it or has passed it by" {
  var ledger = sample()
  expect ledger.fates([]).is_empty() and ledger.fates([1]).is_empty()
  expect ledger.fates([1, 1]) == [(1, :durable)]
  expect ledger.fates([1, 1, 3]) == [(2, :lost)]
  expect not ledger.is_settled()
  expect ledger.fates([1, 1, 3, 3]) == [(3, :durable)]
  expect ledger.is_settled()
}

test "a later leader can bring back an edit that another lacked" {
  var ledger = sample()
  expect ledger.fates([1, 1, 1, 4]) == [(1, :durable), (2, :durable), (3, :lost)]
}

test "an edit is found by its place in a log" {
  expect sample().try_id_at(log_of([1, 1, 1]), 3) == TryId { number: 2 }
  expect sample().try_id_at(log_of([1, 1, 3, 3]), 4) == TryId { number: 3 }
}

test "with resending, the next try goes back to the first edit that was lost" {
  var ledger = Ledger.new(resend: true)
  for section in ["a", "b", "c", "d"] { ledger.add_edit(Edit(section, none)) }
  for position in 2..=4 {
    expect ledger.send(1, position) == TryId { number: position - 1 }
  }

  expect ledger.fates([1, 1, 2]) == [(1, :durable), (2, :lost), (3, :lost)]
  expect ledger.send(2, 4) == TryId { number: 2, attempt: 2 }
  expect ledger.send(2, 5) == TryId { number: 3, attempt: 2 }
  expect ledger.send(2, 6) == TryId { number: 4 }
  expect ledger.fates([1, 1, 2, 2, 3]) == [(2, :durable), (3, :lost), (4, :lost)]
  expect ledger.next_try_id() == TryId { number: 3, attempt: 3 }
}
