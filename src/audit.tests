// Checks a run's events against its script and each other, as someone who only had those could.
// It works out faults, turns and limits for itself, so that it doesn't share the code's mistakes.
import ./book { Answer, Edit, Query }
import ./editors { EditNumber, Fate, Verdict }
import ./events { Event, Timed }
import ./ledger { Try, TryId }
import ./messages { NodeId, Term, Time }
import ./model { covered_edits, needed_prefix, replayed, verdict_of }
import ./report { Report }
import ./requests { Cause, Wait }
import ./script { Fault, Percent, Step, Target }

// A leader stops within this long of losing its majority, as NOTES.md says.
const lease_ms = 200

// A majority that can talk has a leader after this long, even if an election ties. Up to five nodes
// are quicker than NOTES.md asks.
pub fn election_ms(size: Size) -> Size {
  if size <= 5 { 1500 } else { 2000 + 100 * size }
}

// A copy that has started is durable after this long, even if its messages overtake each other.
const copy_ms = 100

// What the script has done to the nodes and the network.
data Faults {
  down: List<NodeId> = [],
  isolated: List<NodeId> = [],
  loss: Percent = 0,
  since: Time = 0,
}

// What a leader has to take: a try, or the read or save with this number.
type Turn = write(TryId) | ask(Size) | save(Size)

// What a held read or save waits for, and what a read has to return.
data Held { turn: Turn, needed: TryId, answer: Answer? = none }

data Asking { number: Size, query: Query, edits_before: Size, waits: List<Wait> = [] }

data Saving { section: Text?, covered: List<EditNumber>, waits: List<Wait> = [] }

pub type Audit {
  size: Size,
  copy_delay_ms: Size,
  resend: Bool,
  faults: Faults = Faults {},

  now: Time = 0,
  leader: NodeId? = none,
  term: Term = 0,
  queue: List<Turn> = [],  // No leader has taken these yet.

  written: List<Edit> = [],  // Every edit in the script.
  pub readonly survivors: List<Edit?> = [],
  pending: List<Try> = [],  // These have no fate yet.
  lost: List<Try> = [],
  fates: List<Fate> = [],

  reads: List<Asking> = [],  // Every read in the script, with the waits that have been told of.
  saves: List<Saving> = [],
  failed: List<Size> = [],
  held: List<Held> = [],  // These are in the order that they were asked.

  report: Report,
}

// Takes the events that come before the script's first step.
pub fn Audit.new(size: Size, copy_delay_ms: Size, resend: Bool, events: [Timed]) -> Audit {
  [first] = events else panic("a script starts with one election")
  var audit = Audit { size, copy_delay_ms, resend, now: first.at, report: Report.new(resend) }
  audit.check_all(events, first.at)
  expect audit.leader is not none
  audit
}

pub fn Audit.play(edit self, step: Step, events: [Timed]) {
  if step is :write(change) {
    @written.push(change)
    @queue.push(:write(TryId { number: @written.size }))
  }

  if step is :ask(query) {
    @reads.push(Asking { number: @reads.size + 1, query, edits_before: @written.size })
    @queue.push(:ask(@reads.size))
  }

  if step is :save(section) {
    @saves.push(Saving { section, covered: covered_edits(@written, section) })
    @queue.push(:save(@saves.size))
  }

  if step is :fault(fault) { expect events.first()?.event == @apply_fault(fault) }
  @check_all(events, if step is :wait(ms) { @now + ms } else { @now })
  @check_faults()

  // Only a wait takes time, so a leader acknowledges an edit at once.
  if @leader is not none { expect @queue.is_empty() }
  for turn in @queue {
    if turn is :ask(number) { expect @reads[number - 1].waits.last()?.cause == :no_leader }
    if turn is :save(number) { expect @saves[number - 1].waits.last()?.cause == :no_leader }
  }
}

pub fn Audit.finish(edit self, events: [Timed]) {
  expect events.first() == Timed { at: @now, event: :script_ended }
  @check_all(events, events[events.size - 1].at)
  expect @queue.is_empty() and @pending.is_empty() and @held.is_empty()
  if @resend { expect @survivors.filter_map(change => change) == @written }

  // The report lists each lost edit, each read that waited and each failed save, and no others.
  waited = @reads.filter(asked => not asked.waits.is_empty())
  text = @report.text()
  listed = text.lines().filter_map(line => line.strip_prefix("  ")?.words().first())
  names = @lost.map(
    each => "e{each.id.number}" + if each.id.attempt > 1 { ".{each.id.attempt}" } else { "" }
  )
    + waited.map(each => "r{each.number}")
    + @failed.sorted().map(number => "s{number}")
  expect listed.join(" ") == names.join(" ")
  outcome = if @resend { "lost and sent again" } else { "lost" }
  lost_count = Set.of(@lost.map(each => each.id.number)).size
  expect text.contains("were {outcome}: {lost_count} of {@written.size}\n")
  expect text.contains("had to wait: {waited.size} of {@reads.size} (")
  expect text.contains("Saves that failed: {@failed.size} of {@saves.size}\n") == (@saves.size > 0)
}

// Returns the event that has to tell of this fault.
fn Audit.apply_fault(edit self, fault: Fault) -> Event {
  told: Event = match fault {
    :crash(targets) => :crashed(@named(targets).filter(id => not @faults.down.has(id)))
    :restart(targets) => :restarted(@named(targets).filter(id => @faults.down.has(id)))
    :isolate(targets) => :isolated(@named(targets))
    :heal => :healed
    :loss(percent) => :loss(percent)
  }

  match told {
    :crashed(ids) => @faults.down.extend(ids)
    :restarted(ids) => @faults.down.retain(id => not ids.has(id))
    :isolated(ids) => @faults.isolated = ids
    :healed => @faults.isolated = []
    :loss(percent) => @faults.loss = percent
    else => {}
  }

  @faults.since = @now
  told
}

fn Audit.named(self, targets: [Target]) -> List<NodeId> {
  List.filled_by(@size, id => Size(id)).filter(id => targets.any(target => match target {
    :all => true
    :leader => @leader == id
    :node(named) => named == id
  }))
}

// A fault has its effect for as long as it lasts, and none once it's mended.
fn Audit.check_faults(self) {
  if @leader is some(id) {
    expect not @faults.down.has(id)
    if @now >= @faults.since + lease_ms { expect @has_majority(id) }
  }

  settled_at = @faults.since + election_ms(@size)
  if @now < settled_at or @faults.loss > 0 or not any id in 0..@size { @has_majority(id) } {
    return
  }

  expect @leader is not none
  expect @pending.all(each => @now < max(each.at + @copy_delay_ms, settled_at) + copy_ms)
}

// Whether a node can hear from a majority, counting itself.
fn Audit.has_majority(self, id: NodeId) -> Bool {
  heard = @named([:all]).count(
    other => not @faults.down.has(other)
      and @faults.isolated.has(other) == @faults.isolated.has(id)
      and (other == id or @faults.loss < 100)
  )
  2 * heard > @size
}

fn Audit.check_all(edit self, events: [Timed], end: Time) {
  for timed in events {
    expect @now <= timed.at <= end
    if timed.at > @now { @check_held() }
    @now = timed.at
    @check(timed)
    @report.note(timed)
  }

  @check_held()
  @now = end
}

// No time passes between an edit's becoming durable and the answers that were waiting for it.
fn Audit.check_held(self) { expect @held.all(held => @is_pending(held.needed)) }

fn Audit.is_pending(self, id: TryId) -> Bool { @pending.any(each => each.id == id) }

fn Audit.check(edit self, timed: Timed) {
  match timed.event {
    :elected(id, term) => {
      expect @leader is none and term > @term
      (@leader, @term) = (id, term)
    }
    :stopped_leading(id) => {
      expect @leader.take() == id
      for held in replace(edit @held, []) { @queue.push(held.turn) }
    }
    :accepted(each) => {
      expect @queue.remove(0) == :write(each.id) and each.change == @written[each.id.number - 1]
      expect @leader == each.by and (each.term, each.at) == (@term, @now)
      expect @pending.all(earlier => earlier.term == @term)  // The old edits' fates come first.
      @pending.push(each)
    }
    :settled(each, fate) => @settle(each, fate)
    :waiting(request, cause) => match request.subject {
      :read(query) => @hold_read(request.number, query, cause)
      :save(cover) => @hold_save(request.number, cover.section, cause)
    }
    :answered(request, outcome, waits) => match (request.subject, outcome) {
      (:read(query), :answer(answer)) => {
        asked = Asking { number: request.number, query, edits_before: request.edits_before, waits }
        @answer_read(asked, answer)
      }
      (:save(cover), :verdict(verdict)) =>
        @answer_save(request.number, cover.section, waits, verdict)
      else => panic("a read gets an answer, and a save gets a verdict")
    }
    else => {}
  }
}

fn Audit.settle(edit self, accepted: Try, fate: Fate) {
  expect @pending.remove(0) == accepted
  if fate == :lost and @resend {
    resent = @queue.count(turn => turn is :write(id) and id.attempt > 1)
    @queue.insert(resent, :write(TryId {
      number: accepted.id.number,
      attempt: accepted.id.attempt + 1,
    }))
  } else {
    @fates.push(fate)
    expect accepted.id.number == @fates.size
  }

  if fate == :lost {
    expect accepted.term < @term
    @lost.push(accepted)
  } else {
    expect @lost.last()?.term != accepted.term  // Survivors are an unbroken prefix.
    @survivors.push(accepted.change)
  }
}

fn Audit.hold_read(edit self, number: Size, query: Query, cause: Cause) {
  expect query == @reads[number - 1].query
  @reads[number - 1].waits.push(Wait { cause, since: @now })
  expect (@leader is none) == (cause == :no_leader)
  :copying(needed) = cause else return
  expect @queue.remove(0) == :ask(number)
  expect @dependency(query) == needed
  @held.push(Held { turn: :ask(number), needed, answer: replayed(@book(), query) })
}

fn Audit.answer_read(edit self, asked: Asking, answer: Answer) {
  expect @leader is not none and asked == @reads[asked.number - 1]
  if @resend { expect @book().size >= asked.edits_before }  // No earlier edit is left out.
  if @release(:ask(asked.number)) is some(held) {
    expect held.answer == answer
  } else {
    expect @queue.remove(0) == :ask(asked.number)
    expect @dependency(asked.query) is none and answer == replayed(@survivors, asked.query)
  }
}

fn Audit.hold_save(edit self, number: Size, section: Text?, cause: Cause) {
  expect section == @saves[number - 1].section and (@leader is none) == (cause == :no_leader)
  @saves[number - 1].waits.push(Wait { cause, since: @now })
  :copying(needed) = cause else return
  expect @queue.remove(0) == :save(number)
  expect @pending.last_where(each => @saves[number - 1].covered.has(each.id.number))?.id == needed
  @held.push(Held { turn: :save(number), needed })
}

fn Audit.answer_save(edit self, number: Size, section: Text?, waits: List<Wait>, verdict: Verdict) {
  if @release(:save(number)) is none { expect @queue.remove(0) == :save(number) }
  saving = @saves[number - 1]
  expect @leader is not none and (section, waits) == (saving.section, saving.waits)
  expect verdict == verdict_of(saving.covered, @written, @fates)
  if verdict is :lost(_) { @failed.push(number) }
}

// A held request is answered once its edit is durable, and after any earlier one that's ready.
fn Audit.release(edit self, turn: Turn) -> Held? {
  at = try @held.find_where(held => held.turn == turn)
  expect @held.find_where(held => not @is_pending(held.needed)) == at
  expect @lost.all(each => each.id != @held[at].needed)
  @held.remove(at)
}

// The handbook as it would be if no more edits were lost.
fn Audit.book(self) -> List<Edit?> {
  var book = copy @survivors
  for each in @pending { book.push(each.change) }
  book
}

// The edit with no fate that this query's answer depends on.
fn Audit.dependency(self, query: Query) -> TryId? {
  needed = needed_prefix(@book(), query)
  if needed > @survivors.size { @pending[needed - @survivors.size - 1].id } else { none }
}
