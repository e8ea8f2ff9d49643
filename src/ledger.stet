// The simulator's record of every edit that was accepted, and of what became of it.
import ./book { Edit, Position }
import ./editors { Cover, EditNumber, Editors, Fate, Verdict }
import ./messages { Entry, NodeId, Term, Time }
import ./proofs/history { begins, last_term }

// An edit that's sent again keeps its number, and each of its tries has a fate of its own.
pub data Try { number: EditNumber, attempt: Size = 1 }

pub data Accepted {
  number: EditNumber,
  attempt: Size = 1,
  change: Edit,
  by: NodeId,
  at: Time,
  term: Term,
  position: Position,
}

pub fn Accepted.name(self) -> Try { Try { number: @number, attempt: @attempt } }

pub spec fn Accepted.entry(self) -> Entry { Entry { term: @term, change: @change } }

// Whether a log has this very edit, in the place that its leader gave it.
pub spec fn Accepted.is_in(self, log: [Entry]) -> Bool { log.get(@position - 1) == @entry() }

// Whether a log has anything at all of this edit's leader in that place.
pub spec fn Accepted.has_place_in(self, log: [Entry]) -> Bool {
  1 <= @position <= log.size and log[@position - 1].term == @term
}

// Whether a durable log shows that an edit has this fate.
pub spec fn is_fate(fate: Fate, accepted: Accepted, durable: [Entry]) -> Bool {
  match fate {
    :durable => accepted.has_place_in(durable)
    :lost => not accepted.has_place_in(durable)
      and durable.size > 0
      and durable[durable.size - 1].term > accepted.term
  }
}

pub type Ledger {
  pub readonly resend: Bool,  // Whether the editors send each lost edit again.
  pub readonly editors: Editors = Editors.new(),
  // There's one leader at a time, so these are in order of term, and then of position.
  pub readonly edits: List<Accepted> = [],
  pub readonly settled: Size = 0,  // How many of them have a fate.
  // For each of the script's edits, the index of its last try.
  pub readonly latest: List<Size> = [],
  pub readonly known: ProofOnly<List<Entry>> = proof_only([]),  // The last durable log that it saw.
}
  claim @settled <= @edits.size, @sent() <= @latest.size <= @editors.edits.size
  claim @resend or (@editors.fates.size == @settled and @latest.size == @edits.size)
  claim every index, accepted in @edits { @resend or accepted.number == index + 1 }
  claim not @resend or every fate in @editors.fates { fate == :durable }
  claim every n, index in @latest {
    index < @edits.size
      and @edits[index].number == n + 1
      and (n >= @editors.fates.size or index < @settled)
  }
  claim every index in 0..@edits.size { @accounts_for(index) }
  // A leader's edits take their places in the order that it accepted them, which is the script's.
  claim every later in 0..@edits.size {
    every earlier in 0..later {
      if @edits[earlier].term == @edits[later].term {
        @edits[earlier].number < @edits[later].number
          and @edits[earlier].position < @edits[later].position
      }
    }
  }
  // Edits that are durable are in the log in the script's order.
  claim every later in 0..@editors.fates.size {
    every earlier in 0..later {
      if @editors.fates[earlier] == :durable and @editors.fates[later] == :durable {
        @edits[@latest[earlier]].position < @edits[@latest[later]].position
      }
    }
  }
  claim every method { @editors.follows(old @editors) and @resend == old @resend }

// How many of the script's edits have had their last fate, or have a try under way.
pub spec fn Ledger.sent(self) -> Int { @editors.fates.size + @edits.size - @settled }

// A try is of one of the script's edits. It's under way with the latest leader, or it gave that
// edit its last fate, or else it was lost.
spec fn Ledger.accounts_for(self, index: Int) -> Bool {
  if not (0 <= index < @edits.size) { return false }
  accepted = @edits[index]
  n = accepted.number - 1
  0 <= n < @latest.size <= @editors.edits.size
    and accepted.change == @editors.edits[n]
    and accepted.term <= last_term(@known)
    and if index >= @settled {
      n == @editors.fates.size + index - @settled
        and @latest[n] == index
        and accepted.term == last_term(@known)
        and accepted.position > @known.size
    } else if n < @editors.fates.size and @latest[n] == index {
      is_fate(@editors.fates[n], accepted, @known)
    } else {
      is_fate(:lost, accepted, @known)
    }
}

pub spec fn has_rising_terms(log: [Entry]) -> Bool {
  every j in 0..log.size {
    every i in 0..j { log[i].term <= log[j].term }
  }
}

pub fn Ledger.new(resend: Bool) -> Ledger { Ledger { resend } }

// Adds the script's next edit, which then waits its turn to be accepted.
pub fn Ledger.write(edit self, take change: Edit) { @editors.write(change) }

// Returns the try that's next to be accepted. Edits that are to be sent again have no last fate and
// no try under way, so this goes back to the first of them.
pub fn Ledger.next_try(self) -> Try {
  number = @editors.fates.size + (@edits.size - @settled) + 1
  Try { number, attempt: if number > @latest.size { 1 } else { @last_try(number).attempt + 1 } }
}

pub fn Ledger.last_try(self, number: EditNumber) -> read Accepted { @edits[@latest[number - 1]] }

pub fn Ledger.record(edit self, take accepted: Accepted) {
  require accepted.name() == @next_try()
  proved require @editors.edits.get(accepted.number - 1) == accepted.change
  proved require accepted.term == last_term(@known), accepted.position > @known.size
  proved require every earlier in @edits {
    if earlier.term == accepted.term { earlier.position < accepted.position }
  }

  claim @edits == old @edits + [old accepted], @settled == old @settled
  claim identical(@editors, old @editors), @known == old @known

  if accepted.number > @latest.size {
    @latest.push(@edits.size)
  } else {
    @latest[accepted.number - 1] = @edits.size
  }

  @edits.push(accepted)
}

pub fn Ledger.is_settled(self) -> Bool { @settled == @edits.size }

// Returns the edits whose fate this durable log is the first to decide.
pub fn Ledger.settle(edit self, durable: [Entry]) -> List<(Accepted, Fate)> {
  proved require begins(@known, @known.size, durable), has_rising_terms(durable)

  claim @edits == old @edits, @settled == old @settled + result.size
  claim @known == durable, @editors.edits == old @editors.edits
  claim every i, (accepted, fate) in result {
    accepted == @edits[old @settled + i] and is_fate(fate, accepted, durable)
  }

  // It stops only at an edit that may yet go either way.
  claim if @edits.get(@settled) is some(next) {
    not is_fate(:durable, next, durable) and not is_fate(:lost, next, durable)
  }

  // Nothing is to be sent again until there's a new leader.
  claim if last_term(durable) == last_term(old @known) { @sent() == (old self).sent() }

  var decided = List<(Accepted, Fate)>()
  while @edits.get(@settled) is some(accepted) and fate_of(accepted, durable) is some(fate) {
    invariant @settled == old @settled + decided.size, @settled <= @edits.size

    // A fate that was known before never changes.
    invariant every n, each in old @editors.fates { @editors.fates[n] == each }
    invariant @editors.fates.size <= (old @editors.fates).size + decided.size
    invariant @resend or @editors.fates.size == @settled
    invariant every index in old @settled..@settled {
      n = (old @editors.fates).size + index - old @settled
      is_fate(@editors.fates.get(n) else :lost, @edits[index], durable)
    }

    decided.push((accepted, fate))
    @settled += 1
    if fate == :durable or not @resend { @editors.learn(fate) }
  }

  @known = proof_only(durable)
  decided
}

// Returns the try that a save has to wait for, if there is one.
pub fn Ledger.awaited(self, cover: Cover) -> Accepted? { @last_try(try @editors.awaited(cover)) }

pub fn Ledger.verdict(edit self, cover: Cover) -> Verdict { @editors.verdict(cover) }

// Returns the try at this position of a log.
pub fn Ledger.try_at(self, log: [Entry], position: Position) -> Try {
  place = (log[position - 1].term, position)
  @edits[@edits.partition_point(each => (each.term, each.position) < place)].name()
}

// An edit that a new leader lacks isn't lost yet, since that leader may fail too, and the next may
// have it. It's lost once a later term is durable without it.
fn fate_of(accepted: Accepted, durable: [Entry]) -> Fate? {
  if durable.get(accepted.position - 1)?.term == accepted.term { return :durable }
  if durable.last() is some(last) and last.term > accepted.term { :lost } else { none }
}
