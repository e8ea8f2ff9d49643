// Plays a script's steps on a cluster. Its editors and readers always find the leader at once, and
// if there's none, they wait their turn until there is.
import ./book { Answer, Query, is_answer }
import ./cluster { Cluster }
import ./editors { EditNumber, Fate }
import ./events { Cause, Event, Read, Save, Timed, Wait }
import ./ledger { Accepted, Ledger, Try, is_fate }
import ./messages { Entry, NodeId, Term }
import ./network { Network }
import ./node { Reply, Ticket }
import ./script { Step, Target }

part findings, proofs/simulation

// The rules suit any number of nodes, but simulating them takes memory by the square of it.
pub type NodeCount = Int where 1 <= it <= 1000

type Request = ask(Read) | save(Save)

// Puts reads and saves in the script's order.
fn Request.turn(self) -> (Size, Size) {
  match self {
    :ask(asked) => (asked.number, 0)
    :save(asked) => (asked.reads_before, asked.number)
  }
}

fn Request.edits_before(self) -> Size {
  match self {
    :ask(asked) => asked.edits_before
    :save(asked) => asked.cover.edits_before
  }
}

data Reign { id: NodeId, term: Term }

pub type Simulation {
  cluster: Cluster,
  network: Network,
  ledger: Ledger,
  reign: Reign? = none,
  queue: List<Request> = [],        // These are waiting for a leader.
  held: Map<Ticket, Read> = Map(),  // The leader is holding these.
  held_saves: List<Save> = [],      // And these, which are in order.
  read_count: Size = 0,
  save_count: Size = 0,
  events: List<Timed> = [],
  returned: ProofOnly<List<Timed>> = proof_only([]),  // All the events that came before those.
  queries: ProofOnly<List<Query>> = proof_only([]),   // What each read asked.
}
  // All that has been told of an edit or an answer is still true. See findings.stet.
  claim every timed in @returned { is_borne_out(timed.event, @cluster) }
  claim every timed in @events { is_borne_out(timed.event, @cluster) }
  claim every accepted in @ledger.edits { was_accepted(accepted, @cluster) }
  // A leader's edits take their places in the order that it accepted them.
  claim every later in @ledger.edits {
    every earlier in @ledger.edits {
      if earlier.term == later.term and earlier.number < later.number {
        earlier.position < later.position
      }
    }
  }
  // Each edit's fate is told once, in order, as soon as the ledger has it.
  claim told_of(@returned) + told_of(@events) == @ledger.edits[..@ledger.settled]
  claim every method except [play, finish, hand_over] { @returned == old @returned }
  // An answer goes to the read that asked for it.
  claim @queries.size == @read_count and agree_on_reads(@queries, @queue, @held, @cluster)
  claim every method except [play] { @queries == old @queries }

// The script starts once there's a leader.
pub fn Simulation.new(
  size: NodeCount,
  copy_delay_ms: Size,
  seed: Int,
  resend: Bool = false,
) -> Simulation {
  cluster = Cluster.new(size, copy_delay_ms)
  var simulation = Simulation { cluster, network: Network.new(seed), ledger: Ledger.new(resend) }
  while not simulation.is_at_rest() { simulation.tick() }
  simulation
}

// Takes one step, and returns what has happened since the last. Only a wait takes any time.
pub fn Simulation.play(edit self, take step: Step) -> List<Timed> {
  claim @returned == old @returned + result

  match take step {
    :write(change) => {
      @ledger.write(change)
      @send_edits(through: @written())
    }
    :ask(query) => {
      @read_count += 1
      @queries = proof_only(@queries + [query])
      @submit(:ask(Read { number: @read_count, query, edits_before: @written() }))
    }
    :save(section) => {
      @save_count += 1
      cover = @ledger.editors.cover(section)
      @submit(:save(Save { number: @save_count, cover, reads_before: @read_count }))
    }
    :wait(ms) => for _ in 0..ms { @tick() }
    :crash(targets) => {
      ids = @chosen(targets).filter(id => @cluster.is_up[id])
      for id in ids { @cluster.crash(id) }
      @tell(:crashed(ids))
    }
    :restart(targets) => @tell(:restarted(@restart(targets)))
    :isolate(targets) => {
      @network.isolated = @chosen(targets)
      @tell(:isolated(@network.isolated))
    }
    :heal => {
      @network.isolated = []
      @tell(:healed)
    }
    :loss(percent) => {
      @network.loss = percent
      @tell(:loss(percent))
    }
  }

  @observe()
  @hand_over()
}

// Mends every fault, and runs on until each request is answered and each edit has its fate.
pub fn Simulation.finish(edit self) -> List<Timed> {
  claim @returned == old @returned + result

  // By now, the fate of every edit has been told, and no read or save is held.
  claim told_of(@returned) == @ledger.edits, @held.is_empty(), @held_saves.is_empty()

  @tell(:script_ended)
  _ = @restart([:all])
  @network.isolated = []
  @network.loss = 0
  while not @is_at_rest() {
    if @reign is some(reign) { @cluster.copy_all(reign.id) }
    @tick()
  }

  @hand_over()
}

fn Simulation.hand_over(edit self) -> List<Timed> {
  claim @returned == old @returned + result

  @returned = proof_only(@returned + @events)
  replace(edit @events, [])
}

fn Simulation.is_at_rest(self) -> Bool {
  @reign is not none and @ledger.is_settled() and @held.is_empty() and @held_saves.is_empty()
}

fn Simulation.tick(edit self) {
  @cluster.tick()
  @network.carry(edit @cluster)
  @observe()
}

// Notices a change of leader, edits that have met their fate, and answers that are ready.
fn Simulation.observe(edit self) {
  reign = @cluster.leader().map(id => Reign { id, term: @cluster.nodes[id].replica.term })
  if reign != @reign { @end_reign() }
  current = reign else return
  if @reign is none { @begin_reign(current) } else { @settle(current.id) }
}

fn Simulation.settle(edit self, id: NodeId) {
  replica = @cluster.nodes[id].replica
  decided = @ledger.settle(replica.log[..replica.durable])
  if decided.is_empty() { return }  // All that is held waits for an edit, so none can be ready.

  // These don't go through `tell`, which can't be called while the events lag behind the ledger.
  for done, (accepted, fate) in decided {
    invariant told_of(@returned) + told_of(@events) == @ledger.edits[..old @ledger.settled + done]

    @events.push(Timed { at: @cluster.now, event: :settled(accepted, fate) })
  }

  @answer_held(id)
}

// Answers the reads and saves that are ready, in one order.
fn Simulation.answer_held(edit self, id: NodeId) {
  // Each reader gets the very answer that the leader held for it.
  spec leader = (old @cluster).nodes[id]
  spec ready = leader.held().filter(reply => reply.as_of <= leader.replica.durable)
  claim passes_on(@events[(old @events).size..], ready)

  saves = @held_saves.filter(each => @ledger.editors.awaited(each.cover) is none)
  @held_saves.retain(each => @ledger.editors.awaited(each.cover) is not none)
  var next = 0
  for done, reply in @cluster.release(id) {
    invariant passes_on(@events[(old @events).size..], ready[..done])

    while next < saves.size and saves[next].reads_before < reply.ticket {
      @answer_save(saves[next])
      next += 1
    }

    asked = @held.swap_remove(reply.ticket) else panic("the leader answers each read once")
    prove asked.query == reply.query
    prove @cluster.has_made_durable(@cluster.nodes[id].replica.log[..reply.as_of])
    @tell(:answered(asked, reply.answer))
  }

  for asked in saves[next..] { @answer_save(asked) }
}

// A takeover decides the fate of all that earlier leaders accepted.
fn Simulation.begin_reign(edit self, reign: Reign) {
  @reign = reign
  @tell(:elected(reign.id, reign.term))
  @settle(reign.id)
  @send_edits(through: @ledger.latest.size)  // Any that are sent again go before all that waits.
  for request in replace(edit @queue, []) {
    @submit(request)
    @settle(reign.id)  // A lone node is its own majority, so a copy can settle edits at once.
  }

  @send_edits(through: @written())
}

// Those whom the old leader left waiting have been told nothing, and ask the next one again.
fn Simulation.end_reign(edit self) {
  ended = @reign.take() else return
  @tell(:stopped_leading(ended.id))
  reads = replace(edit @held, Map()).values().map(asked => Request.ask(asked))
  saves = replace(edit @held_saves, []).map(asked => Request.save(asked))
  for request in (reads + saves).sorted_by(each => each.turn()) { @submit(request) }
}

fn Simulation.submit(edit self, take request: Request) {
  proved require is_known(@queries, request)

  @send_edits(through: request.edits_before())
  match (@reign, request) {
    (some(reign), :ask(asked)) => @ask(reign, asked)
    (some(reign), :save(asked)) => @save(reign, asked)
    (none, :ask(asked)) => @queue.push(:ask(@kept_waiting(asked, :no_leader)))
    (none, :save(asked)) => @queue.push(:save(@save_kept_waiting(asked, :no_leader)))
  }
}

// How many edits the script has had so far.
fn Simulation.written(self) -> Size { @ledger.editors.edits.size }

// Has the leader, if there is one, accept the edits that are waiting, as far as this one.
fn Simulation.send_edits(edit self, through: EditNumber) {
  reign = @reign else return
  while @ledger.next_try().number <= through { @write(reign) }
}

fn Simulation.write(edit self, reign: Reign) {
  claim @ledger.edits.last() is some(last)
    and @ledger.edits == old @ledger.edits + [last]
    and last.change == @ledger.editors.edits[last.number - 1]
    and last.by == reign.id

  Try { number, attempt } = @ledger.next_try()
  change = @ledger.editors.edits[number - 1]
  position = @cluster.accept(reign.id, change) catch _ { panic("the reigning node leads") }
  accepted = Accepted {
    number,
    attempt,
    change,
    by: reign.id,
    at: @cluster.now,
    term: @cluster.nodes[reign.id].replica.term,
    position,
  }

  @ledger.record(accepted)
  @tell(:accepted(accepted))
}

fn Simulation.ask(edit self, reign: Reign, take asked: Read) {
  proved require is_asked(@queries, asked.number, asked.query)

  // The reader gets an answer from the leader's latest edits, or else the leader holds one for it.
  spec leader = (old @cluster).nodes[reign.id]
  claim @events.last() is some(timed) and @events == old @events + [timed] and match timed.event {
    :answered(read, answer) => read == old asked and is_answer(answer, leader.edits(), read.query)
    :waiting(number, query, :copying(_)) => number == (old asked).number
      and @cluster.nodes[reign.id].held().last() is some(reply)
      and reply.ticket == number
      and is_answer(reply.answer, leader.edits(), query)
    else => false
  }

  reading = @cluster.read(reign.id, asked.number, asked.query) catch _ {
    panic("the reigning node leads")
  }

  match reading {
    :answered(reply) => @tell(:answered(asked, reply.answer))
    :held(dependency) => {
      needed = @ledger.try_at(@cluster.nodes[reign.id].replica.log, dependency)
      waiting = @kept_waiting(asked, :copying(needed))
      @held[waiting.number] = waiting
    }
  }
}

fn Simulation.kept_waiting(edit self, take asked: Read, cause: Cause) -> Read {
  claim result.number == asked.number, result.query == asked.query

  @tell(:waiting(asked.number, asked.query, cause))
  asked.waits.push(Wait { cause, since: @cluster.now })
  asked
}

fn Simulation.save(edit self, reign: Reign, take asked: Save) {
  match @ledger.awaited(asked.cover) {
    none => @answer_save(asked)
    some(needed) => {
      @cluster.copy_through(reign.id, needed.position)
      @held_saves.push(@save_kept_waiting(asked, :copying(needed.name())))
    }
  }
}

fn Simulation.answer_save(edit self, take asked: Save) {
  verdict = @ledger.verdict(asked.cover)
  @tell(:save_answered(asked, verdict))
}

fn Simulation.save_kept_waiting(edit self, take asked: Save, cause: Cause) -> Save {
  @tell(:save_waiting(asked.number, asked.cover.section, cause))
  asked.waits.push(Wait { cause, since: @cluster.now })
  asked
}

// Starts those of the targets that are down, and returns them.
fn Simulation.restart(edit self, targets: [Target]) -> List<NodeId> {
  ids = @chosen(targets).filter(id => not @cluster.is_up[id])
  for id in ids { @cluster.restart(id) }
  ids
}

fn Simulation.chosen(self, targets: [Target]) -> List<NodeId> {
  var ids = List<NodeId>()
  for id in 0..@cluster.nodes.size {
    is_leader = @reign?.id == id
    if targets.has(:all) or targets.has(:node(id)) or (is_leader and targets.has(:leader)) {
      ids.push(id)
    }
  }

  ids
}

fn Simulation.tell(edit self, take event: Event) {
  proved require is_borne_out(event, @cluster) and event is not :settled(_, _)

  @events.push(Timed { at: @cluster.now, event })
}
