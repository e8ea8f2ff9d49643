// Plays a script's steps on a cluster. Its editors and readers always find the leader at once, and
// if there's none, they wait their turn until there is.
import ./book { Answer, Edit, Query, is_answer }
import ./cluster { Cluster }
import ./editors { Cover, EditNumber, Editors, Fate, Verdict }
import ./events { Cause, Event, Read, Save, Timed, Wait }
import ./faults
import ./ledger { Try, Ledger, TryId, is_fate }
import ./messages { Entry, NodeId, Term }
import ./network { Network }
import ./node { Reply, Ticket }
import ./script { Step }

part findings, proofs/simulation

// The rules suit any number of nodes, but simulating them takes memory by the square of it.
pub type NodeCount = Int where 1 <= it <= 1000

type Request = ask(Read) | save(Save)

// Puts reads and saves in the script's order.
fn Request.turn(self) -> (Size, Size) {
  match self {
    :ask(asked) => (asked.number, 0)
    :save(asked) => (asked.reads_before, asked.number)
  }
}

fn Request.edits_before(self) -> Size {
  match self {
    :ask(asked) => asked.edits_before
    :save(asked) => asked.cover.edits_before
  }
}

// The node that takes requests. If the same node wins a later term, it's a new leader.
data Leader { id: NodeId, term: Term }

pub type Simulation {
  cluster: Cluster,
  network: Network,
  ledger: Ledger,
  leader: Leader? = none,
  queue: List<Request> = [],        // These are waiting for a leader.
  held: Map<Ticket, Read> = Map(),  // The leader is holding these.
  held_saves: List<Save> = [],      // And these, which are in order.
  read_count: Size = 0,
  save_count: Size = 0,
  events: List<Timed> = [],
  returned: ProofOnly<List<Timed>> = proof_only([]),  // All the events that came before those.
  reads: ProofOnly<List<Read>> = proof_only([]),      // Each read, as the script asked it.
  covers: ProofOnly<List<Cover>> = proof_only([]),    // What each save covered.
}
  // All that has been told of an edit or an answer is still true. See findings.stet.
  claim every timed in @returned { is_borne_out(timed.event, @cluster) }
  claim every timed in @events { is_borne_out(timed.event, @cluster) }
  claim every accepted in @ledger.tries { was_accepted(accepted, @cluster) }
  claim @cluster.has_made_durable(@ledger.known)
  // Each edit's fate is told once, in order, as soon as the ledger has it.
  claim told_of(@returned) + told_of(@events) == @ledger.tries[..@ledger.settled]
  claim every method except [play, finish, hand_over] { @returned == old @returned }
  // An answer goes to the read that asked for it.
  claim @reads.size == @read_count and agree_on_reads(@reads, @queue, @held, @cluster)
  claim every method except [play] { @reads == old @reads and @covers == old @covers }
  // A save keeps the cover that it had in the script, and its answer is right for that.
  claim @covers.size == @save_count and agree_on_saves(@covers, @queue, @held_saves)
  claim every cover in @covers { @ledger.editors().is_cover(cover) }
  claim every timed in @returned { is_right_for_save(timed.event, @covers, @ledger.editors()) }
  claim every timed in @events { is_right_for_save(timed.event, @covers, @ledger.editors()) }
  claim every method except [play] { @ledger.editors().edits == (old @ledger).editors().edits }
  claim every method { @ledger.resend == old @ledger.resend }
  // Serving requests doesn't change who leads, and only settling shows the ledger a new log.
  claim every method except [play, finish, tick] { @cluster.keeps_leader_of(old @cluster) }
  claim every method except [play, finish, tick, observe, note_takeover, note_step_down] {
    @leader == old @leader
  }
  claim every method except [play, finish, tick, observe, note_takeover, settle] {
    @ledger.known == old @ledger.known
  }

// The script starts once there's a leader.
pub fn Simulation.new(
  size: NodeCount,
  copy_delay_ms: Size,
  seed: Int,
  resend: Bool = false,
) -> Simulation {
  claim result.is_caught_up(), result.ledger.resend == resend

  cluster = Cluster.new(size, copy_delay_ms)
  var simulation = Simulation { cluster, network: Network.new(seed), ledger: Ledger.new(resend) }
  while not simulation.is_at_rest() { simulation.tick() }
  simulation
}

// Takes one step, and returns what has happened since the last. Only a wait takes any time.
pub fn Simulation.play(edit self, take step: Step) -> List<Timed> {
  proved require @is_caught_up()

  claim @is_caught_up()
  claim @returned == old @returned + result

  // The editors have just the script's edits, and a read or save comes after all those so far.
  spec written = (old @ledger).editors().edits
  claim @ledger.editors().edits == written + if old step is :write(change) { [change] } else { [] }
  claim if old step is :ask(query) {
    @reads == old @reads + [Read { number: @read_count, query, edits_before: written.size }]
  } else {
    @reads == old @reads
  }

  claim if old step is :save(section) {
    @covers.last() is some(cover)
      and @covers == old @covers + [cover]
      and (cover.section, cover.edits_before) == (section, written.size)
  } else {
    @covers == old @covers
  }

  match take step {
    :write(change) => {
      @ledger.add_edit(change)
      @send_edits(through: @ledger.edit_count())
    }
    :ask(query) => {
      asked = Read { number: @read_count + 1, query, edits_before: @ledger.edit_count() }
      @read_count += 1
      @reads = proof_only(@reads + [asked])
      @submit(:ask(asked))
    }
    :save(section) => {
      @save_count += 1
      cover = @ledger.cover(section)
      @covers = proof_only(@covers + [cover])
      @submit(:save(Save { number: @save_count, cover, reads_before: @read_count }))
    }
    :wait(ms) => for _ in 0..ms { @tick() }
    :fault(fault) => {
      event = faults.carry_out(fault, @leader?.id, edit @cluster, edit @network)
      @tell(event)
    }
  }

  @observe()
  @hand_over()
}

// Mends every fault, and runs on until each request is answered and each edit has its fate.
pub fn Simulation.finish(edit self) -> List<Timed> {
  proved require @is_caught_up()

  claim @returned == old @returned + result

  // By now, the fate of every edit has been told, and no read or save is held.
  claim told_of(@returned) == @ledger.tries, @held.is_empty(), @held_saves.is_empty()
  claim @ledger.editors().fates.size == @ledger.editors().edits.size, @events.is_empty()

  @tell(:script_ended)
  faults.mend_all(edit @cluster, edit @network)
  while not @is_at_rest() {
    if @leader is some(leader) { @cluster.copy_all(leader.id) }
    @tick()
  }

  @hand_over()
}

fn Simulation.hand_over(edit self) -> List<Timed> {
  claim @returned == old @returned + result

  @returned = proof_only(@returned + @events)
  replace(edit @events, [])
}

fn Simulation.is_at_rest(self) -> Bool {
  @leader is not none and @ledger.is_settled() and @held.is_empty() and @held_saves.is_empty()
}

fn Simulation.tick(edit self) {
  proved require @has_sent_all()

  claim @is_caught_up()

  @cluster.tick()
  @network.carry(edit @cluster)
  @observe()
}

// Notices a change of leader, edits that have met their fate, and answers that are ready.
fn Simulation.observe(edit self) {
  proved require @has_sent_all()

  claim @is_caught_up()

  leader = @cluster.leader().map(id => Leader { id, term: @cluster.nodes[id].replica.term })
  if leader != @leader { @note_step_down() }
  current = leader else return
  if @leader is none { @note_takeover(current) } else { @settle(current.id) }
}

fn Simulation.settle(edit self, id: NodeId) {
  proved require id < @cluster.nodes.size and @cluster.nodes[id].serves(@cluster.now)

  claim last_term(@ledger.known) == (old @cluster).nodes[id].replica.term
  claim if last_term(@ledger.known) == last_term(old @ledger.known) {
    @ledger.sent() == (old @ledger).sent()
  }

  proof {
    the_leader_is_up_to_date(@cluster, id)
    terms_never_fall(@cluster)
  }

  replica = @cluster.nodes[id].replica
  decided = @ledger.settle(replica.log[..replica.durable])
  if decided.is_empty() { return }  // All that is held waits for an edit, so none can be ready.

  // These don't go through `tell`, which can't be called while the events lag behind the ledger.
  for done, (accepted, fate) in decided {
    invariant told_of(@returned) + told_of(@events) == @ledger.tries[..old @ledger.settled + done]

    @events.push(Timed { at: @cluster.now, event: :settled(accepted, fate) })
  }

  @answer_held(id)
}

// Answers the reads and saves that are ready, in one order.
fn Simulation.answer_held(edit self, id: NodeId) {
  // Each reader gets the very answer that the leader held for it.
  spec node = (old @cluster).nodes[id]
  spec ready = node.held().filter(reply => reply.as_of <= node.replica.durable)
  spec told = without_saves(old @events).size
  claim passes_on(without_saves(@events)[told..], ready)
  claim @ledger.sent() == (old @ledger).sent()

  saves = @held_saves.filter(each => @ledger.awaited(each.cover) is none)
  @held_saves.retain(each => @ledger.awaited(each.cover) is not none)
  var next = 0
  for done, reply in @cluster.release(id) {
    invariant passes_on(without_saves(@events)[told..], ready[..done])

    while next < saves.size and saves[next].reads_before < reply.ticket {
      invariant passes_on(without_saves(@events)[told..], ready[..done])

      @answer_save(saves[next])
      next += 1
    }

    asked = @held.swap_remove(reply.ticket) else panic("the leader answers each read once")
    prove asked.query == reply.query
    prove @cluster.has_made_durable(@cluster.nodes[id].replica.log[..reply.as_of])
    @tell(:answered(asked, reply.answer))
  }

  for asked in saves[next..] {
    invariant passes_on(without_saves(@events)[told..], ready)

    @answer_save(asked)
  }
}

// A takeover decides the fate of all that earlier leaders accepted.
fn Simulation.note_takeover(edit self, leader: Leader) {
  proved require is_serving(@cluster, leader)

  claim @is_caught_up()

  @leader = leader
  @tell(:elected(leader.id, leader.term))
  @settle(leader.id)
  @send_edits(through: @ledger.tried_count())  // Any that are sent again go before all that waits.
  for request in replace(edit @queue, []) {
    @submit(request)
    @settle(leader.id)  // A lone node is its own majority, so a copy can settle edits at once.
  }

  @send_edits(through: @ledger.edit_count())
}

// Those whom the old leader left waiting have been told nothing, and ask the next one again.
fn Simulation.note_step_down(edit self) {
  claim @leader is none

  ended = @leader.take() else return
  @tell(:stopped_leading(ended.id))
  reads = replace(edit @held, Map()).values().map(asked => Request.ask(asked))
  saves = replace(edit @held_saves, []).map(asked => Request.save(asked))
  for request in (reads + saves).sorted_by(each => each.turn()) { @submit(request) }
}

fn Simulation.submit(edit self, take request: Request) {
  proved require is_known(@reads, request), is_covered(@covers, request), @knows_leader()

  claim @ledger.sent() >= (old @ledger).sent()
  claim if @leader is none { @ledger.sent() == (old @ledger).sent() }

  @send_edits(through: request.edits_before())
  match (@leader, request) {
    (some(leader), :ask(asked)) => @ask(leader, asked)
    (some(leader), :save(asked)) => @save(leader, asked)
    (none, :ask(asked)) => @queue.push(:ask(@kept_waiting(asked, :no_leader)))
    (none, :save(asked)) => @queue.push(:save(@save_kept_waiting(asked, :no_leader)))
  }
}

// Has the leader, if there is one, accept the edits that are waiting, as far as this one.
fn Simulation.send_edits(edit self, through: EditNumber) {
  proved require @knows_leader()

  claim @ledger.sent()
    == if @leader is none { (old @ledger).sent() } else { max((old @ledger).sent(), through) }

  leader = @leader else return
  while @ledger.next_try_id().number <= through { @send_next_try(leader) }
}

fn Simulation.send_next_try(edit self, leader: Leader) {
  proved require @leader == leader, @knows_leader()

  claim @ledger.sent() == (old @ledger).sent() + 1
  claim @ledger.tries.last() is some(last)
    and @ledger.tries == old @ledger.tries + [last]
    and last.change == @ledger.editors().edits[last.id.number - 1]
    and last.by == leader.id

  id = @ledger.next_try_id()
  change = @ledger.change_of(id.number)
  proof the_leader_is_up_to_date(@cluster, leader.id)
  position = @cluster.accept(leader.id, change) catch _ { panic("the leader is serving") }
  accepted = Try {
    id,
    change,
    by: leader.id,
    at: @cluster.now,
    term: @cluster.nodes[leader.id].replica.term,
    position,
  }

  @ledger.add_try(accepted)
  @tell(:accepted(accepted))
}

fn Simulation.ask(edit self, leader: Leader, take asked: Read) {
  proved require @leader == leader, @knows_leader()
  proved require is_as_asked(@reads, asked), asked.edits_before <= @ledger.sent()

  // The reader gets an answer from the leader's latest edits, or else the leader holds one for it.
  spec node = (old @cluster).nodes[leader.id]
  claim @events.last() is some(timed) and @events == old @events + [timed] and match timed.event {
    :answered(read, answer) => read == old asked and is_answer(answer, node.edits(), read.query)
    :waiting(number, query, :copying(_)) => number == (old asked).number
      and @cluster.nodes[leader.id].held().last() is some(reply)
      and reply.ticket == number
      and is_answer(reply.answer, node.edits(), query)
    else => false
  }

  // With resending, those take in every edit that's before the read in the script.
  claim if @ledger.resend {
    every number in 1..=@reads[(old asked).number - 1].edits_before {
      is_among(node.edits(), old @ledger, number)
    }
  }

  prove if @ledger.resend {
    every number in 1..=asked.edits_before { is_among(node.edits(), @ledger, number) }
  } by {
    the_leader_has_all_that_was_sent(self, leader)
  }

  reading = @cluster.read(leader.id, asked.number, asked.query) catch _ {
    panic("the leader is serving")
  }

  match reading {
    :answered(reply) => @tell(:answered(asked, reply.answer))
    :held(dependency) => {
      needed = @ledger.try_id_at(@cluster.nodes[leader.id].replica.log, dependency)
      waiting = @kept_waiting(asked, :copying(needed))
      @held[waiting.number] = waiting
    }
  }
}

fn Simulation.kept_waiting(edit self, take asked: Read, cause: Cause) -> Read {
  claim result == Read { ..old asked, waits: result.waits }

  @tell(:waiting(asked.number, asked.query, cause))
  asked.waits.push(Wait { cause, since: @cluster.now })
  asked
}

fn Simulation.save(edit self, leader: Leader, take asked: Save) {
  proved require has_cover(@covers, asked), asked.cover.edits_before <= @ledger.sent()

  // A save waits just while a covered edit has no fate, and the log is copied as far as the last
  // such edit. Any other is answered at once, and starts no copy.
  spec ledger = old @ledger
  spec log_size = (old @cluster).nodes[leader.id].replica.log.size
  claim @events.last() is some(timed) and @events == old @events + [timed] and match timed.event {
    :save_answered(answered, _) => answered == old asked and identical(@cluster, old @cluster)
    :save_waiting(number, _, :copying(id)) => number == (old asked).number
      and id.number == ledger.editors().awaited((old asked).cover)
      and id == ledger.last_try(id.number).id
      and ledger.latest[id.number - 1] >= ledger.settled
      and @cluster.nodes[leader.id].replica.log.size
        == max(log_size, ledger.last_try(id.number).position)
    else => false
  }

  match @ledger.awaited(asked.cover) {
    none => @answer_save(asked)
    some(needed) => {
      // The tries under way are those of the next edits after the ones with a fate.
      prove @ledger.tries[
        @ledger.settled + needed.id.number - 1 - @ledger.editors().fates.size
      ].id.number == needed.id.number

      @cluster.copy_through(leader.id, needed.position)
      @held_saves.push(@save_kept_waiting(asked, :copying(needed.id)))
    }
  }
}

fn Simulation.answer_save(edit self, take asked: Save) {
  proved require has_cover(@covers, asked)

  claim @events.last() is some(timed)
    and @events == old @events + [timed]
    and timed.event is :save_answered(answered, _)
    and answered == old asked
  claim without_saves(@events) == without_saves(old @events)
  claim identical(@cluster, old @cluster), identical(@held, old @held)

  verdict = @ledger.verdict(asked.cover)
  @tell(:save_answered(asked, verdict))
}

fn Simulation.save_kept_waiting(edit self, take asked: Save, cause: Cause) -> Save {
  claim result.number == asked.number, result.cover == asked.cover

  @tell(:save_waiting(asked.number, asked.cover.section, cause))
  asked.waits.push(Wait { cause, since: @cluster.now })
  asked
}

fn Simulation.tell(edit self, take event: Event) {
  proved require is_borne_out(event, @cluster) and event is not :settled(_, _)
  proved require is_right_for_save(event, @covers, @ledger.editors())

  claim @events == old @events + [Timed { at: @cluster.now, event: old event }]

  @events.push(Timed { at: @cluster.now, event })
}
