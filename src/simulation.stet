// Plays a script's steps on a cluster. Its editors and readers always find the leader at once, and
// if there's none, they wait their turn until there is.
import ./book { Answer, Edit, Query, is_answer }
import ./cluster { Cluster }
import ./editors { Cover, EditNumber, Editors, Fate, Verdict }
import ./events { Event, Timed }
import ./faults
import ./ledger { Ledger, Try, is_fate }
import ./messages { Entry, NodeId, Term }
import ./network { Network }
import ./node { Reply }
import ./requests { Cause, Outcome, Request, Subject, Wait }
import ./script { Step }

part serving, findings, proofs/simulation

// The rules suit any number of nodes, but simulating them takes memory by the square of it.
pub type NodeCount = Int where 1 <= it <= 1000

// The node that takes requests. If the same node wins a later term, it's a new leader.
data Leader { id: NodeId, term: Term }

pub type Simulation {
  cluster: Cluster,
  network: Network,
  ledger: Ledger,
  leader: Leader? = none,
  // Each of these is in the script's order, whether its requests are reads or saves.
  queue: List<Pending> = [],  // These are waiting for a leader.
  held: List<Pending> = [],   // These are waiting for the leader to copy an edit.
  read_count: Size = 0,
  save_count: Size = 0,
  events: List<Timed> = [],
  returned: ProofOnly<List<Timed>> = proof_only([]),    // All the events that came before those.
  requests: ProofOnly<List<Request>> = proof_only([]),  // Each one, as the script asked it.
}
  // All that has been told of an edit or an answer is still true. See findings.stet.
  claim every timed in @returned { is_borne_out(timed.event, @cluster) }
  claim every timed in @events { is_borne_out(timed.event, @cluster) }
  claim every accepted in @ledger.tries { was_accepted(accepted, @cluster) }
  claim @cluster.has_made_durable(@ledger.known)
  // Each edit's fate is told once, in order, as soon as the ledger has it.
  claim told_of(@returned) + told_of(@events) == @ledger.tries[..@ledger.settled]
  claim every method except [play, finish, hand_over] { @returned == old @returned }
  // A request stays as the script asked it, and an answer goes to the read that asked for it.
  claim @read_count == @requests.count(request => request.subject is :read(_))
  claim @requests.size == @read_count + @save_count
  claim every pending in @queue { is_in_script(pending.request, @requests) }
  claim every pending in @held { is_in_script(pending.request, @requests) }
  claim every each in @cluster.nodes {
    every reply in each.held() { is_reply_to_script(reply, @requests) }
  }
  claim every method except [play, ask] { @requests == old @requests }
  // A save's answer is right for what it covered in the script.
  claim every request in @requests { has_true_cover(request, @ledger.editors()) }
  claim every timed in @returned { is_right_for_save(timed.event, @requests, @ledger.editors()) }
  claim every timed in @events { is_right_for_save(timed.event, @requests, @ledger.editors()) }
  claim every method except [play] { @ledger.editors().edits == (old @ledger).editors().edits }
  claim every method { @ledger.resend == old @ledger.resend }
  // Serving requests doesn't change who leads, and only settling shows the ledger a new log.
  claim every method except [play, finish, tick] { @cluster.keeps_leader_of(old @cluster) }
  claim every method except [play, finish, tick, observe, note_takeover, note_step_down] {
    @leader == old @leader
  }
  claim every method except [play, finish, tick, observe, note_takeover, settle] {
    @ledger.known == old @ledger.known
  }

// The script starts once there's a leader.
pub fn Simulation.new(
  size: NodeCount,
  copy_delay_ms: Size,
  seed: Int,
  resend: Bool = false,
) -> Simulation {
  claim result.is_caught_up(), result.ledger.resend == resend

  cluster = Cluster.new(size, copy_delay_ms)
  var simulation = Simulation { cluster, network: Network.new(seed), ledger: Ledger.new(resend) }
  while not simulation.is_at_rest() { simulation.tick() }
  simulation
}

// Takes one step, and returns what has happened since the last. Only a wait takes any time.
pub fn Simulation.play(edit self, take step: Step) -> List<Timed> {
  proved require @is_caught_up()

  claim @is_caught_up()
  claim @returned == old @returned + result

  // The editors have just the script's edits, and a read or save comes after all those so far.
  spec written = (old @ledger).editors().edits
  claim @ledger.editors().edits == written + if old step is :write(change) { [change] } else { [] }
  claim match old step {
    :ask(query) => @has_added(old @requests, :read(query))
    :save(section) => @requests.last()?.subject is some(:save(cover))
      and cover.section == section
      and @has_added(old @requests, :save(cover))
    else => @requests == old @requests
  }

  match take step {
    :write(change) => {
      @ledger.add_edit(change)
      @send_edits(through: @ledger.edit_count())
    }
    :ask(query) => @ask(:read(query))
    :save(section) => @ask(:save(@ledger.cover(section)))
    :wait(ms) => for _ in 0..ms { @tick() }
    :fault(fault) => {
      event = faults.carry_out(fault, @leader?.id, edit @cluster, edit @network)
      @tell(event)
    }
  }

  @observe()
  @hand_over()
}

// Mends every fault, and runs on until each request is answered and each edit has its fate.
pub fn Simulation.finish(edit self) -> List<Timed> {
  proved require @is_caught_up()

  claim @returned == old @returned + result

  // By now, the fate of every edit has been told, and no read or save is held.
  claim told_of(@returned) == @ledger.tries, @held.is_empty()
  claim @ledger.editors().fates.size == @ledger.editors().edits.size, @events.is_empty()

  @tell(:script_ended)
  faults.mend_all(edit @cluster, edit @network)
  while not @is_at_rest() {
    if @leader is some(leader) { @cluster.copy_all(leader.id) }
    @tick()
  }

  @hand_over()
}

fn Simulation.hand_over(edit self) -> List<Timed> {
  claim @returned == old @returned + result

  @returned = proof_only(@returned + @events)
  @events.take()
}

fn Simulation.is_at_rest(self) -> Bool {
  @leader is not none and @ledger.is_settled() and @held.is_empty()
}

fn Simulation.tick(edit self) {
  proved require @has_sent_all()

  claim @is_caught_up()

  @cluster.tick()
  @network.carry(edit @cluster)
  @observe()
}

// Notices a change of leader, edits that have met their fate, and answers that are ready.
fn Simulation.observe(edit self) {
  proved require @has_sent_all()

  claim @is_caught_up()

  leader = @cluster.leader().map(id => Leader { id, term: @cluster.nodes[id].replica.term })
  if leader != @leader { @note_step_down() }
  current = leader else return
  if @leader is none { @note_takeover(current) } else { @settle(current.id) }
}

fn Simulation.settle(edit self, id: NodeId) {
  proved require id < @cluster.nodes.size and @cluster.nodes[id].serves(@cluster.now)

  claim last_term(@ledger.known) == (old @cluster).nodes[id].replica.term
  claim if last_term(@ledger.known) == last_term(old @ledger.known) {
    @ledger.sent() == (old @ledger).sent()
  }

  proof {
    // The ledger needs a durable log that goes on from the last that it saw.
    the_leader_is_up_to_date(@cluster, id)

    // It also needs that log's terms to be in order, to tell that a try has been passed by.
    terms_never_fall(@cluster)
  }

  replica = @cluster.nodes[id].replica
  decided = @ledger.settle(replica.log[..replica.durable])
  if decided.is_empty() { return }  // All that is held waits for an edit, so none can be ready.

  // These don't go through `tell`, which can't be called while the events lag behind the ledger.
  for done, (accepted, fate) in decided {
    invariant told_of(@returned) + told_of(@events) == @ledger.tries[..old @ledger.settled + done]

    @events.push(Timed { at: @cluster.now, event: :settled(accepted, fate) })
  }

  @answer_held(id)
}

// A takeover decides the fate of all that earlier leaders accepted.
fn Simulation.note_takeover(edit self, leader: Leader) {
  proved require is_serving(@cluster, leader)

  claim @is_caught_up()

  @leader = leader
  @tell(:elected(leader.id, leader.term))
  @settle(leader.id)
  @send_edits(through: @ledger.tried_count())  // Any that are sent again go before all that waits.
  for pending in take @queue.take() {
    @submit(pending)
    @settle(leader.id)  // A lone node is its own majority, so a copy can settle edits at once.
  }

  @send_edits(through: @ledger.edit_count())
}

// Those whom the old leader left waiting have been told nothing, and ask the next one again.
fn Simulation.note_step_down(edit self) {
  claim @leader is none

  ended = @leader.take() else return
  @tell(:stopped_leading(ended.id))
  for pending in take @held.take() { @submit(pending) }
}

// Has the leader, if there is one, accept the edits that are waiting, as far as this one.
fn Simulation.send_edits(edit self, through: EditNumber) {
  proved require @knows_leader()

  claim @ledger.sent()
    == if @leader is none { (old @ledger).sent() } else { max((old @ledger).sent(), through) }

  leader = @leader else return
  while @ledger.next_try_id().number <= through { @send_next_try(leader) }
}

fn Simulation.send_next_try(edit self, leader: Leader) {
  proved require @leader == leader, @knows_leader()

  claim @ledger.sent() == (old @ledger).sent() + 1
  claim @ledger.tries.last() is some(last)
    and @ledger.tries == old @ledger.tries + [last]
    and last.change == @ledger.editors().edits[last.id.number - 1]
    and last.by == leader.id

  id = @ledger.next_try_id()
  change = @ledger.change_of(id.number)
  proof the_leader_is_up_to_date(@cluster, leader.id)
  position = @cluster.accept(leader.id, change) catch _ { panic("the leader is serving") }
  accepted = Try {
    id,
    change,
    by: leader.id,
    at: @cluster.now,
    term: @cluster.nodes[leader.id].replica.term,
    position,
  }

  @ledger.add_try(accepted)
  @tell(:accepted(accepted))
}

fn Simulation.tell(edit self, take event: Event) {
  proved require is_borne_out(event, @cluster) and event is not :settled(_, _)
  proved require is_right_for_save(event, @requests, @ledger.editors())

  claim @events == old @events + [Timed { at: @cluster.now, event: old event }]

  @events.push(Timed { at: @cluster.now, event })
}
