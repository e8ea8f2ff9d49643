// The simulator's record of the script's edits, of each try of one that a leader accepted, and of
// what became of those.
import ./book { Edit, Position }
import ./editors { Cover, EditNumber, Editors, Fate, Verdict }
import ./messages { Entry, NodeId, Term, Time }
import ./proofs/history { begins, last_term }

// An edit that's sent again keeps its number, and each of its tries has a fate of its own.
pub data TryId { number: EditNumber, attempt: Size = 1 }

// One sending of one of the script's edits, as a leader accepted it.
pub data Try { id: TryId, change: Edit, by: NodeId, at: Time, term: Term, position: Position }

pub spec fn Try.entry(self) -> Entry { Entry { term: @term, change: @change } }

// Whether a log has this very try, in the place that its leader gave it.
pub spec fn Try.is_in(self, log: [Entry]) -> Bool { log.get(@position - 1) == @entry() }

// Whether a log has anything at all of this try's leader in that place.
pub spec fn Try.has_place_in(self, log: [Entry]) -> Bool {
  1 <= @position <= log.size and log[@position - 1].term == @term
}

// Whether a durable log shows that a try has this fate.
pub spec fn is_fate(fate: Fate, accepted: Try, durable: [Entry]) -> Bool {
  match fate {
    :durable => accepted.has_place_in(durable)
    :lost => not accepted.has_place_in(durable)
      and durable.size > 0
      and durable[durable.size - 1].term > accepted.term
  }
}

pub type Ledger {
  pub readonly resend: Bool,  // Whether the editors send each lost edit again.
  editors: Editors = Editors.new(),
  // There's one leader at a time, so these are in order of term, and then of position.
  pub readonly tries: List<Try> = [],
  pub readonly settled: Size = 0,  // How many of them have a fate.
  // For each of the script's edits, the index of its last try.
  pub readonly latest: List<Size> = [],
  pub readonly known: ProofOnly<List<Entry>> = proof_only([]),  // The last durable log that it saw.
}
  claim @settled <= @tries.size, @sent() <= @latest.size <= @editors.edits.size
  claim @resend or (@editors.fates.size == @settled and @latest.size == @tries.size)
  claim every index, accepted in @tries { @resend or accepted.id.number == index + 1 }
  claim not @resend or every fate in @editors.fates { fate == :durable }
  claim every n, index in @latest {
    index < @tries.size
      and @tries[index].id.number == n + 1
      and (n >= @editors.fates.size or index < @settled)
  }
  claim every index in 0..@tries.size { @accounts_for(index) }
  // A leader's tries take their places in the order that it accepted them, which is the script's.
  claim every later in 0..@tries.size {
    every earlier in 0..later {
      if @tries[earlier].term == @tries[later].term {
        @tries[earlier].id.number < @tries[later].id.number
          and @tries[earlier].position < @tries[later].position
      }
    }
  }
  // Edits that are durable are in the log in the script's order.
  claim every later in 0..@editors.fates.size {
    every earlier in 0..later {
      if @editors.fates[earlier] == :durable and @editors.fates[later] == :durable {
        @tries[@latest[earlier]].position < @tries[@latest[later]].position
      }
    }
  }
  claim every method { @editors.follows(old @editors) and @resend == old @resend }

// Claims can look at the editors' side of the ledger. Code goes through the ledger's own methods.
pub spec fn Ledger.editors(self) -> Editors { @editors }

// How many of the script's edits have had their last fate, or have a try under way.
pub spec fn Ledger.sent(self) -> Int { @editors.fates.size + @tries.size - @settled }

// A try is of one of the script's edits. It's under way with the latest leader, or it gave that
// edit its last fate, or else it was lost.
spec fn Ledger.accounts_for(self, index: Int) -> Bool {
  if not (0 <= index < @tries.size) { return false }
  accepted = @tries[index]
  n = accepted.id.number - 1
  0 <= n < @latest.size <= @editors.edits.size
    and accepted.change == @editors.edits[n]
    and accepted.term <= last_term(@known)
    and if index >= @settled {
      n == @editors.fates.size + index - @settled
        and @latest[n] == index
        and accepted.term == last_term(@known)
        and accepted.position > @known.size
    } else if n < @editors.fates.size and @latest[n] == index {
      is_fate(@editors.fates[n], accepted, @known)
    } else {
      is_fate(:lost, accepted, @known)
    }
}

pub fn Ledger.new(resend: Bool) -> Ledger { Ledger { resend } }

// Adds the script's next edit, which then waits its turn to be accepted.
pub fn Ledger.add_edit(edit self, take change: Edit) { @editors.add_edit(change) }

// How many edits the script has had so far.
pub fn Ledger.edit_count(self) -> Size { @editors.edits.size }

// How many of them have had a try.
pub fn Ledger.tried_count(self) -> Size { @latest.size }

pub fn Ledger.change_of(self, number: EditNumber) -> read Edit { @editors.edits[number - 1] }

// Returns the try that's next to be accepted. Edits that are to be sent again have no last fate and
// no try under way, so this goes back to the first of them.
pub fn Ledger.next_try_id(self) -> TryId {
  number = @editors.fates.size + (@tries.size - @settled) + 1
  TryId {
    number,
    attempt: if number > @latest.size { 1 } else { @last_try(number).id.attempt + 1 },
  }
}

pub fn Ledger.last_try(self, number: EditNumber) -> read Try { @tries[@latest[number - 1]] }

pub fn Ledger.add_try(edit self, take accepted: Try) {
  require accepted.id == @next_try_id()
  proved require @editors.edits.get(accepted.id.number - 1) == accepted.change
  proved require accepted.term == last_term(@known), accepted.position > @known.size
  proved require every earlier in @tries {
    if earlier.term == accepted.term { earlier.position < accepted.position }
  }

  claim @tries == old @tries + [old accepted], @settled == old @settled
  claim identical(@editors, old @editors), @known == old @known

  if accepted.id.number > @latest.size {
    @latest.push(@tries.size)
  } else {
    @latest[accepted.id.number - 1] = @tries.size
  }

  @tries.push(accepted)
}

pub fn Ledger.is_settled(self) -> Bool { @settled == @tries.size }

// Returns the tries whose fate this durable log is the first to decide.
pub fn Ledger.settle(edit self, durable: [Entry]) -> List<(Try, Fate)> {
  proved require begins(@known, @known.size, durable), history.has_rising_terms(durable)

  claim @tries == old @tries, @settled == old @settled + result.size
  claim @known == durable, @editors.edits == old @editors.edits
  claim every i, (accepted, fate) in result {
    accepted == @tries[old @settled + i] and is_fate(fate, accepted, durable)
  }

  // It stops only at a try that may yet go either way.
  claim if @tries.get(@settled) is some(next) {
    not is_fate(:durable, next, durable) and not is_fate(:lost, next, durable)
  }

  // Nothing is to be sent again until there's a new leader.
  claim if last_term(durable) == last_term(old @known) { @sent() == (old self).sent() }

  var decided = List<(Try, Fate)>()
  while @tries.get(@settled) is some(accepted) and fate_of(accepted, durable) is some(fate) {
    invariant @settled == old @settled + decided.size, @settled <= @tries.size

    // A fate that was known before never changes.
    invariant every n, each in old @editors.fates { @editors.fates[n] == each }
    invariant @editors.fates.size <= (old @editors.fates).size + decided.size
    invariant @resend or @editors.fates.size == @settled
    invariant every index in old @settled..@settled {
      n = (old @editors.fates).size + index - old @settled
      is_fate(@editors.fates.get(n) else :lost, @tries[index], durable)
    }

    decided.push((accepted, fate))
    @settled += 1
    if fate == :durable or not @resend { @editors.learn(fate) }
  }

  @known = proof_only(durable)
  decided
}

// Returns what a save at this point of the script covers.
pub fn Ledger.cover(self, take section: Text?) -> Cover { @editors.cover(section) }

// Returns the try that a save has to wait for, if there is one.
pub fn Ledger.awaited(self, cover: Cover) -> read Try? { @last_try(try @editors.awaited(cover)) }

pub fn Ledger.verdict(edit self, cover: Cover) -> Verdict { @editors.verdict(cover) }

// Returns the try at this position of a log.
pub fn Ledger.try_id_at(self, log: [Entry], position: Position) -> TryId {
  place = (log[position - 1].term, position)
  @tries[@tries.partition_point(each => (each.term, each.position) < place)].id
}

// A try that a new leader lacks isn't lost yet, since that leader may fail too, and the next may
// have it. It's lost once a later term is durable without it. This is kept apart from `is_fate`,
// which checks it.
fn fate_of(accepted: Try, durable: [Entry]) -> Fate? {
  if durable.get(accepted.position - 1)?.term == accepted.term { return :durable }
  if durable.last() is some(last) and last.term > accepted.term { :lost } else { none }
}
