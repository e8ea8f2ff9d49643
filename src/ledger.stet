// The simulator's record of every edit that was accepted, and of what became of it.
import ./book { Edit, Position }
import ./messages { Entry, NodeId, Term, Time }

// Edits are numbered from 1, in the order that they're accepted.
pub type EditNumber = Size

pub data Accepted {
  number: EditNumber,
  change: Edit,
  by: NodeId,
  at: Time,
  term: Term,
  position: Position,
}

pub type Fate = durable | lost

pub type Ledger {
  // There's one leader at a time, so these are in order of term, and then of position.
  pub readonly edits: List<Accepted> = [],
  settled: Size = 0,  // How many of them have a fate.
}

pub fn Ledger.new() -> Ledger { Ledger {} }

pub fn Ledger.next_number(self) -> EditNumber { @edits.size + 1 }

pub fn Ledger.record(edit self, take accepted: Accepted) {
  require accepted.number == @next_number()

  @edits.push(accepted)
}

pub fn Ledger.is_settled(self) -> Bool { @settled == @edits.size }

// Returns the edits whose fate this durable log is the first to decide.
pub fn Ledger.settle(edit self, durable: [Entry]) -> List<(Accepted, Fate)> {
  var decided = List<(Accepted, Fate)>()
  while @edits.get(@settled) is some(accepted) and fate_of(accepted, durable) is some(fate) {
    decided.push((accepted, fate))
    @settled += 1
  }

  decided
}

// Returns the number of the edit at this position of a log.
pub fn Ledger.number_at(self, log: [Entry], position: Position) -> EditNumber {
  place = (log[position - 1].term, position)
  @edits[@edits.partition_point(each => (each.term, each.position) < place)].number
}

// An edit that a new leader lacks isn't lost yet, since that leader may fail too, and the next may
// have it. It's lost once a later term is durable without it.
fn fate_of(accepted: Accepted, durable: [Entry]) -> Fate? {
  if durable.get(accepted.position - 1)?.term == accepted.term { return :durable }
  if durable.last() is some(last) and last.term > accepted.term { :lost } else { none }
}
