// One node of the handbook. While it leads, it accepts edits into memory, copies them later, and
// holds back each answer until the edits that it depends on are durable.
import ./book { Answer, Book, Edit, Position, Query, is_answer, look_alike, outlasts_losses }
import ./messages { Entry, Message, NodeId, Time }
import ./proofs/steps { is_reply, is_request, is_step, is_timed_reply, is_timed_step }
import ./replica { ClusterSize, Replica }

// The number by which a reader knows its read.
pub type Ticket = Size

// An answer, which is right for the first `as_of` entries of the log.
pub data Reply { ticket: Ticket, query: Query, answer: Answer, as_of: Position }

pub type Reading = answered(Reply) | held(dependency: Position)

pub data NotLeader {}

// What a leader keeps in memory. It's all lost when the node crashes or stops leading.
data Desk {
  book: Book,  // The replica's log, followed by the provisional edits.
  held: List<Reply> = [],
  provisional_since: Time? = none,
}

pub type Node {
  pub readonly replica: Replica,
  pub readonly copy_delay_ms: Size,  // How long until copying starts, for an unread edit.
  desk: Desk? = none,
}
  claim if @desk is some(desk) { @replica.has_taken_over() and desk.matches(@replica) }
  claim @desk is not none or not @replica.has_taken_over()
  // For as long as it leads, a node drops no edit and changes none.
  claim every pub method except [accept] {
    if old @desk is not none and @replica.role == :leader { @edits() == (old self).edits() }
  }
  claim every pub method except [read] {
    every reply in @held() { (old self).held().has(reply) }
  }
  // A copy is due whenever an edit is provisional, and nothing puts it off.
  claim (@copy_due() is not none) == (@edits().size > @replica.log.size)
  claim every pub method except [accept] {
    @copy_due() is none or @copy_due() == (old self).copy_due()
  }
  claim every method { @copy_delay_ms == old @copy_delay_ms }

// A leader's log is an unbroken prefix of its book, and has all that its held answers rest on.
spec fn Desk.matches(self, replica: Replica) -> Bool {
  replica.log.size <= @book.edits.size
    and (every i in 0..replica.log.size { replica.log[i].change == @book.edits[i] })
    and every reply in @held {
      reply.as_of <= replica.log.size
        and is_answer(reply.answer, @book.edits[..reply.as_of], reply.query)
    }
}

// All that this node has inherited or accepted as leader.
pub spec fn Node.edits(self) -> [Edit?] {
  if @desk is some(desk) { desk.book.edits } else { [] }
}

// When the provisional edits have to be copied, if there are any.
pub spec fn Node.copy_due(self) -> Int? {
  if @desk?.provisional_since is some(since) { since + @copy_delay_ms } else { none }
}

// The answers that this node is holding back.
pub spec fn Node.held(self) -> [Reply] {
  if @desk is some(desk) { desk.held } else { [] }
}

// Whether an answer is what the durable part of a replica's log gave at some point.
pub spec fn is_durable_answer(reply: Reply, replica: Replica) -> Bool {
  reply.as_of <= replica.durable <= replica.log.size
    and is_answer(reply.answer, replica.log[..reply.as_of].map(entry => entry.change), reply.query)
}

pub fn Node.new(id: NodeId, size: ClusterSize, copy_delay_ms: Size) -> Node {
  Node { replica: Replica.new(id, size), copy_delay_ms }
}

// Whether this node takes edits and reads.
pub fn Node.serves(self, now: Time) -> Bool { @replica.has_taken_over() and @replica.leads(now) }

// Takes an edit provisionally, and returns its position. Nothing is written or sent.
pub fn Node.accept(edit self, now: Time, take change: Edit) -> Position {
  claim fails == not (old self).serves(now)
  claim if succeeds {
    @edits() == (old self).edits() + [old change] and result == @edits().size
  }

  claim identical(@replica, old @replica)
  claim if fails { identical(self, old self) }

  // A later autosave doesn't put off the copy of an earlier one.
  claim if succeeds {
    @copy_due() == ((old self).copy_due() else now + @copy_delay_ms)
  }

  if not @serves(now) { fail NotLeader {} }
  edit desk = @desk else panic("a leader has a desk")
  desk.book.add(change)
  if desk.provisional_since is none { desk.provisional_since = now }
  desk.book.edits.size
}

// A held answer is worked out now, so that later autosaves can't keep its reader waiting.
pub fn Node.read(edit self, now: Time, ticket: Ticket, take query: Query) -> Reading {
  claim fails == not (old self).serves(now)
  claim if fails { identical(self, old self) }
  claim is_step(old @replica, @replica, none), is_timed_step(old @replica, @replica, now, none)
  claim @edits() == (old self).edits()

  // An answer that's given at once is both up to date and durable, and starts no copy.
  claim if succeeds and result is :answered(reply) {
    reply.query == old query
      and reply.as_of == @replica.durable
      and is_answer(reply.answer, @edits(), reply.query)
      and is_durable_answer(reply, @replica)
      and identical(@replica, old @replica)
      and @held() == (old self).held()
      and @copy_due() == (old self).copy_due()
  }

  // A read is held only for an edit that isn't durable, and without which its answer would differ.
  claim if succeeds and result is :held(needed) {
    (old @replica).durable < needed <= @edits().size
      and not look_alike(@edits()[..needed - 1], @edits(), old query)
      and @replica.log.size == max((old @replica).log.size, needed)
      and @held().last() is some(reply)
      and @held() == (old self).held() + [reply]
      and reply.ticket == ticket
      and reply.query == old query
      and reply.as_of == needed
      and is_answer(reply.answer, @edits(), reply.query)
  }

  // No failover takes an answer back, however many of the later edits it keeps.
  claim if succeeds {
    reply = if result is :answered(given) { given } else { @held()[@held().size - 1] }
    outlasts_losses(reply.answer, @edits(), reply.as_of, reply.query)
  }

  if not @serves(now) { fail NotLeader {} }
  edit desk = @desk else panic("a leader has a desk")
  answer = desk.book.answer(query)
  dependency = desk.book.dependency(query, @replica.durable)
    else return :answered(Reply { ticket, query, answer, as_of: @replica.durable })

  desk.held.push(Reply { ticket, query, answer, as_of: dependency })
  desk.copy_through(dependency, edit @replica, now)
  :held(dependency)
}

// Returns the held answers whose edits have become durable.
pub fn Node.release(edit self) -> List<Reply> {
  claim result == (old self).held().filter(reply => reply.as_of <= @replica.durable)
  claim @held() == (old self).held().filter(reply => reply.as_of > @replica.durable)
  claim every reply in result { is_durable_answer(reply, @replica) }
  claim identical(@replica, old @replica)

  edit desk = @desk else return []
  released = desk.held.filter(reply => reply.as_of <= @replica.durable)
  desk.held.retain(reply => reply.as_of > @replica.durable)
  released
}

// Starts to copy the edits up to a position, as a read that depended on that one would.
pub fn Node.copy_through(edit self, now: Time, position: Position) {
  claim is_step(old @replica, @replica, none), is_timed_step(old @replica, @replica, now, none)
  claim @replica.log.size == max((old @replica).log.size, position)

  edit desk = @desk else panic("a leader has a desk")
  desk.copy_through(position, edit @replica, now)
}

// Starts to copy every provisional edit.
pub fn Node.copy_all(edit self, now: Time) {
  claim is_step(old @replica, @replica, none), is_timed_step(old @replica, @replica, now, none)
  claim @copy_due() is none

  edit desk = @desk else return
  desk.copy_through(desk.book.edits.size, edit @replica, now)
}

pub fn Node.tick(edit self, now: Time) {
  claim is_step(old @replica, @replica, none), is_timed_step(old @replica, @replica, now, none)
  claim if @copy_due() is some(due) { now < due }

  @replica.tick(now)
  match_role(edit @desk, @replica)
  if @desk?.provisional_since is some(since) and now - since >= @copy_delay_ms { @copy_all(now) }
}

pub fn Node.receive(edit self, now: Time, message: Message) -> Message? {
  claim is_step(old @replica, @replica, message),
    is_timed_step(old @replica, @replica, now, message)
  claim if result is some(sent) { is_reply(old @replica, @replica, message, sent) }
  claim if result is some(sent) { is_timed_reply(old @replica, @replica, now, message, sent) }

  reply = @replica.receive(now, message)
  match_role(edit @desk, @replica)
  reply
}

pub fn Node.requests(edit self, now: Time) -> List<Message> {
  claim is_step(old @replica, @replica, none), is_timed_step(old @replica, @replica, now, none)
  claim every request in result { is_request(@replica, request) and request.asked_at == now }

  @replica.requests(now)
}

// Forgets all that isn't on the disk.
pub fn Node.lose_memory(edit self, now: Time) {
  claim is_step(old @replica, @replica, none), is_timed_step(old @replica, @replica, now, none)

  @replica.lose_memory(now)
  @desk = none
}

// Edits are only ever copied in order, so those that survive are a prefix of the book.
fn Desk.copy_through(edit self, position: Position, edit replica: Replica, now: Time) {
  if position > replica.log.size {
    replica.propose(now, @book.edits[replica.log.size..position])
  }

  if replica.log.size == @book.edits.size { @provisional_since = none }
}

// Opens a desk if the node has just taken over, and drops it if the node no longer leads. Every
// node calls this at every tick, so for speed it's inline, and the rare work is in `book_from`.
inline fn match_role(edit desk: Desk?, replica: Replica) {
  claim (desk is not none) == replica.has_taken_over()
  claim if desk is some(open) {
    if old desk is some(kept) {
      identical(open, kept)
    } else {
      open.matches(replica)
        and open.book.edits.size == replica.log.size
        and open.provisional_since is none
        and open.held.is_empty()
    }
  }

  if not replica.has_taken_over() {
    desk = none
  } else if desk is none {
    desk = Desk { book: book_from(replica.log) }
  }
}

fn book_from(log: [Entry]) -> Book {
  claim result.edits.size == log.size, every i, entry in log { result.edits[i] == entry.change }

  var book = Book.new()
  for entry in log { book.add(entry.change) }
  book
}
