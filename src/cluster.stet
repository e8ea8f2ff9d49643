// The nodes, their clock and the messages between them. Whoever drives a cluster chooses what
// happens next, so a message may arrive late, out of order, twice or never.
import ./book { Edit, Position, Query, is_answer, look_alike, outlasts_losses }
import ./messages { Entry, Message, NodeId, Term, Time }
import ./node { Node, Reading, Reply, Ticket, is_durable_answer }
import ./proofs/agreement { is_true }
import ./proofs/history { History, begins }
import ./proofs/moves { logs_grow }
import ./replica { ClusterSize }

part guarantees, proofs/cluster

pub data Parcel { message: Message, posted_at: Time }

pub type Cluster {
  pub readonly now: Time = 0,
  pub readonly nodes: List<Node>,
  pub readonly is_up: List<Bool>,
  pub readonly in_flight: List<Parcel> = [],
  // All that the nodes have done, for the proofs in guarantees.stet. Each method that steps a
  // replica records that with a line of its own. No helper method can do it, since the claims below
  // have to hold at every call of one, and they don't until the step is recorded.
  history: ProofOnly<History>,
}
  claim is_explained(@history, @nodes, @in_flight)
  claim leases_hold(@history, @nodes, @in_flight, @now)
  claim every method {
    keeps_durable(old @nodes, @nodes) and logs_grow(old @history, @history)
  }
  claim every method { @follows(old self) }
  claim every method except [read] { @holds_no_more_than(old self) }
  // A node that's down leads nobody.
  claim @is_up.size == @nodes.size
  claim every id in 0..@nodes.size { @is_up[id] or @nodes[id].replica.role == :follower }
  // A copy is due within the delay, and nothing puts it off.
  claim every each in @nodes {
    if each.copy_due() is some(due) { due <= @now + each.copy_delay_ms }
  }
  claim every method { keeps_copies_due(old @nodes, @nodes) }
  // No request ends a reign.
  claim every method except [tick, wake, post_requests, deliver, crash, restart] {
    @keeps_leader_of(old self)
  }

// No node changes or gives up anything that it knew to be durable.
spec fn keeps_durable(before: [Node], later: [Node]) -> Bool {
  later.size == before.size and every id in 0..before.size {
    before[id].replica.durable <= later[id].replica.durable
      and begins(before[id].replica.log, before[id].replica.durable, later[id].replica.log)
  }
}

// Whether some node knows this log to be durable.
pub spec fn Cluster.has_made_durable(self, log: [Entry]) -> Bool { is_known_durable(@nodes, log) }

// Whether the leader of an entry's term took it in at this position, whatever has become of it.
pub spec fn Cluster.has_accepted(self, position: Position, entry: Entry) -> Bool {
  is_accepted(@history, @nodes, position, entry)
}

// Whether all that was true of an earlier cluster's past is still true of this one's.
pub spec fn Cluster.follows(self, earlier: Cluster) -> Bool {
  keeps_past(earlier.history, earlier.nodes, @history, @nodes)
}

// Whether no node has begun to hold an answer since then.
pub spec fn Cluster.holds_no_more_than(self, earlier: Cluster) -> Bool {
  @nodes.size == earlier.nodes.size and every id in 0..@nodes.size {
    every reply in @nodes[id].held() { earlier.nodes[id].held().has(reply) }
  }
}

// Whether a node that was serving then still is, in the same term.
pub spec fn Cluster.keeps_leader_of(self, earlier: Cluster) -> Bool {
  @nodes.size == earlier.nodes.size and every id in 0..@nodes.size {
    if earlier.nodes[id].serves(earlier.now) {
      @nodes[id].serves(@now) and @nodes[id].replica.term == earlier.nodes[id].replica.term
    }
  }
}

spec fn keeps_copies_due(before: [Node], later: [Node]) -> Bool {
  later.size == before.size and every id in 0..before.size {
    later[id].copy_delay_ms == before[id].copy_delay_ms
      and if before[id].copy_due() is some(due) and later[id].copy_due() is some(next) {
        next == due
      }
  }
}

pub fn Cluster.new(size: ClusterSize, copy_delay_ms: Size) -> Cluster {
  claim result.nodes.size == size,
    every each in result.nodes { each.copy_delay_ms == copy_delay_ms }

  Cluster {
    nodes: List.filled_by(size, id => Node.new(id, size, copy_delay_ms)),
    is_up: List.filled(size, true),
    history: proof_only(first_history(size)),
  }
}

pub fn Cluster.leader(self) -> NodeId? {
  claim if result is some(id) { id < @nodes.size and @nodes[id].serves(@now) }
  claim if result is none {
    every each in @nodes { not each.serves(@now) }
  }

  @nodes.find_where(each => each.serves(@now))
}

// Lets a millisecond pass, and posts whatever the nodes have to send.
pub fn Cluster.tick(edit self) {
  claim @now == old @now + 1

  // No edit stays provisional once its copy is due.
  claim every each in @nodes {
    if each.copy_due() is some(due) { @now < due }
  }

  @now += 1
  for id in 0..@nodes.size {
    // Each node that has had its turn has copied what was due.
    invariant every done in 0..id {
      if @nodes[done].copy_due() is some(due) { @now < due }
    }

    if not @is_up[id] { continue }
    @wake(id)
    @post_requests(id)
  }
}

fn Cluster.wake(edit self, id: NodeId) {
  proved require id < @is_up.size and @is_up[id]

  @nodes[id].tick(@now)
  @history = proof_only(recorded(old self, @nodes, id, none, none))
}

fn Cluster.post_requests(edit self, id: NodeId) {
  requests = @nodes[id].requests(@now)
  @history = proof_only(recorded(old self, @nodes, id, none, none))
  prove every request in requests { is_true(@history, request) }

  for message in requests { @in_flight.push(Parcel { message, posted_at: @now }) }
}

// Hands a message to its node, if that's up. It stays in flight until it's discarded.
pub fn Cluster.deliver(edit self, at: Size) {
  message = @in_flight[at].message
  if not @is_up[message.to] { return }
  reply = @nodes[message.to].receive(@now, message)
  @history = proof_only(recorded(old self, @nodes, message.to, message, reply))
  if reply is some(sent) { @in_flight.push(Parcel { message: sent, posted_at: @now }) }
}

// Removes a message, and moves the last one into its place.
pub fn Cluster.discard(edit self, at: Size) { _ = @in_flight.swap_remove(at) }

pub fn Cluster.crash(edit self, id: NodeId) {
  @nodes[id].lose_memory(@now)
  @history = proof_only(recorded(old self, @nodes, id, none, none))
  @is_up[id] = false
}

// A node starts as if it had crashed just now, with only its disk. That goes for one that was up.
pub fn Cluster.restart(edit self, id: NodeId) {
  @crash(id)
  @is_up[id] = true
}

pub fn Cluster.accept(edit self, id: NodeId, take change: Edit) -> Position {
  require id < @nodes.size

  // A leader that's serving accepts every edit, at once, without touching a disk or the network.
  claim fails == not (old @nodes)[id].serves(old @now)
  claim if succeeds {
    @nodes[id].edits() == (old @nodes)[id].edits() + [old change]
      and result == @nodes[id].edits().size
  }

  claim @now == old @now, @in_flight == old @in_flight
  claim every each in 0..@nodes.size { identical(@nodes[each].replica, (old @nodes)[each].replica) }

  claim if succeeds {
    @has_accepted(result, Entry { term: @nodes[id].replica.term, change: old change })
  }

  // It comes after all that this leader has accepted before.
  claim every position: Position {
    every entry: Entry {
      if succeeds
          and (old self).has_accepted(position, entry)
          and entry.term == @nodes[id].replica.term {
        position < result
      }
    }
  }

  // Its copy is due within the delay, or with an earlier edit's.
  claim if succeeds {
    @nodes[id].copy_due() == ((old @nodes)[id].copy_due() else @now + @nodes[id].copy_delay_ms)
  }

  @nodes[id].accept(@now, change)
}

// Some of these claims repeat those of `Node.read`. That states them of one node, and this of the
// whole cluster, which is what README.md promises.
pub fn Cluster.read(edit self, id: NodeId, ticket: Ticket, take query: Query) -> Reading {
  require id < @nodes.size

  claim fails == not (old @nodes)[id].serves(old @now)
  claim @now == old @now, @in_flight == old @in_flight

  // An answer that's given at once is both up to date and durable, and starts no copy.
  spec edits = (old @nodes)[id].edits()
  claim if succeeds and result is :answered(reply) {
    reply.query == old query
      and is_answer(reply.answer, edits, reply.query)
      and is_durable_answer(reply, @nodes[id].replica)
      and every each in 0..@nodes.size {
        identical(@nodes[each].replica, (old @nodes)[each].replica)
      }
  }

  // A read is held only for an edit that isn't durable, and without which its answer would differ.
  // The log is copied as far as that edit, and no further.
  claim if succeeds and result is :held(needed) {
    (old @nodes)[id].replica.durable < needed <= edits.size
      and not look_alike(edits[..needed - 1], edits, old query)
      and @nodes[id].replica.log.size == max((old @nodes)[id].replica.log.size, needed)
      and @nodes[id].held().last() is some(reply)
      and reply.ticket == ticket
      and reply.query == old query
      and reply.as_of == needed
      and is_answer(reply.answer, edits, reply.query)
  }

  // No failover takes an answer back, however many of the later edits it keeps.
  claim if succeeds {
    held = @nodes[id].held()
    reply = if result is :answered(given) { given } else { held[held.size - 1] }
    outlasts_losses(reply.answer, edits, reply.as_of, reply.query)
  }

  // No other answer comes to be held.
  claim every each in 0..@nodes.size {
    every reply in @nodes[each].held() {
      (old @nodes)[each].held().has(reply) or (reply.ticket == ticket and reply.query == old query)
    }
  }

  // No read goes back in time, and none waits for an edit that any node knows to be durable. Every
  // earlier answer came from the durable part of some node's log, and this one takes in all of
  // that.
  claim if succeeds {
    every each in old @nodes {
      begins(each.replica.log, each.replica.durable, (old @nodes)[id].replica.log)
        and match result {
          :answered(reply) => each.replica.durable <= reply.as_of
          :held(needed) => each.replica.durable < needed
        }
    }
  }

  proof the_leader_is_up_to_date(self, id)
  reading = @nodes[id].read(@now, ticket, query)
  @history = proof_only(recorded(old self, @nodes, id, none, none))
  reading
}

pub fn Cluster.release(edit self, id: NodeId) -> List<Reply> {
  require id < @nodes.size

  // A read is held no longer than it has to be.
  claim result == (old @nodes)[id].held().filter(reply => reply.as_of <= @nodes[id].replica.durable)
  claim every reply in result { is_durable_answer(reply, @nodes[id].replica) }

  @nodes[id].release()
}

pub fn Cluster.copy_through(edit self, id: NodeId, position: Position) {
  require id < @nodes.size

  // The log is copied as far as that edit, and no further.
  claim @nodes[id].replica.log.size == max((old @nodes)[id].replica.log.size, position)

  @nodes[id].copy_through(@now, position)
  @history = proof_only(recorded(old self, @nodes, id, none, none))
}

pub fn Cluster.copy_all(edit self, id: NodeId) {
  @nodes[id].copy_all(@now)
  @history = proof_only(recorded(old self, @nodes, id, none, none))
}
