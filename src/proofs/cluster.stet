part of cluster

import /src/replica { Replica }
import ./agreement {
  agrees, bystander_agrees, covers, is_real_step, latest_leader_knows, leader_has_durable, move_of,
  step_is_allowed, stepper_agrees, still_true,
}
import ./history { Commit, Reign, Trace, has_rising_terms, last_term, later_leaders_have }
import ./leases { is_bound, is_honored, lease_rules_out, may_count_on }
import ./moves { history_after, move_grows, move_is_sound, one_leader }
import ./steps { is_mindful, is_timed_reply, is_timed_step }

// The nodes and the messages in flight all agree with a sound history.
spec fn is_explained(history: History, nodes: [Node], in_flight: [Parcel]) -> Bool {
  history.is_sound()
    and history.traces.size == nodes.size
    and (every id in 0..nodes.size {
      nodes[id].replica.id == id and agrees(history, nodes[id].replica)
    })
    and every parcel in in_flight { is_true(history, parcel.message) }
}

// No node counts on a promise that another isn't bound by, and no message would lead it to.
spec fn leases_hold(history: History, nodes: [Node], in_flight: [Parcel], now: Time) -> Bool {
  (every id in 0..nodes.size {
    is_mindful(nodes[id].replica, now) and every other in 0..nodes.size {
      may_count_on(history, nodes[id].replica, nodes[other].replica, now)
    }
  })
    and every parcel in in_flight {
      parcel.message.from < nodes.size
        and is_honored(history, nodes[parcel.message.from].replica, parcel.message, now)
    }
}

spec fn is_known_durable(nodes: [Node], log: [Entry]) -> Bool {
  any each in nodes {
    log.size <= each.replica.durable and begins(log, log.size, each.replica.log)
  }
}

// An entry is in its leader's book for as long as that leads, and nothing else is ever copied in
// its place.
spec fn is_accepted(history: History, nodes: [Node], position: Position, entry: Entry) -> Bool {
  copied = history.log_of(entry.term)
  position >= 1
    and history.reigns.has(entry.term)
    and (position > copied.size or copied[position - 1] == entry)
    and every each in nodes {
      if each.replica.role == :leader and each.replica.term == entry.term {
        position <= each.edits().size and each.edits()[position - 1] == entry.change
      }
    }
}

spec fn keeps_past(history: History, before: [Node], next: History, later: [Node]) -> Bool {
  (every log: List<Entry> {
    if is_known_durable(before, log) { is_known_durable(later, log) }
  })
    and every position: Position {
      every entry: Entry {
        if is_accepted(history, before, position, entry) {
          is_accepted(next, later, position, entry)
        }
      }
    }
}

spec fn first_history(size: Int) -> History {
  claim result.traces.size == max(size, 0) and result.is_sound()
  claim every trace in result.traces { trace.term == 0 and trace.log.size == 0 }

  trace = Trace {
    term: 0,
    log: [],
    votes: SpecMap<Term, NodeId>(),
    reached: SpecMap<Term, Position>(),
  }

  History { traces: range_list(0, max(size, 0)).map(_ => trace), reigns: SpecMap<Term, Reign>() }
}

// The history after one node's step, which explains the cluster as it then is. `later` is the nodes
// after that step, and `heard` is the message that caused it, if one did.
spec fn recorded(
  cluster: Cluster,
  later: [Node],
  id: NodeId,
  heard: Message?,
  reply: Message?,
) -> History {
  opaque

  spec history = cluster.history
  spec before = cluster.nodes
  spec in_flight = cluster.in_flight
  spec now = cluster.now

  require id < before.size, later.size == before.size
  require every other in 0..before.size { other == id or identical(later[other], before[other]) }
  require is_real_step(history, before[id].replica, later[id].replica, heard, reply)
  require if before[id].edits().size > 0 and later[id].replica.role == :leader {
    later[id].edits() == before[id].edits()
  }

  require is_timed_step(before[id].replica, later[id].replica, now, heard)
  require if heard is some(message) {
    is_honored(history, before[message.from].replica, message, now)
      and if reply is some(sent) {
        is_timed_reply(before[id].replica, later[id].replica, now, message, sent)
      }
  }

  claim is_explained(result, later, in_flight), leases_hold(result, later, in_flight, now)
  claim if reply is some(sent) {
    is_true(result, sent) and is_honored(result, later[id].replica, sent, now)
  }

  claim keeps_durable(before, later),
    logs_grow(history, result),
    keeps_past(history, before, result, later)

  move = move_of(cluster.nodes[id].replica, later[id].replica, reply)
  proof step_is_allowed(history, before[id].replica, later[id].replica, heard, reply)
  next = history_after(cluster.history, move)
  proof {
    move_is_sound(history, move)
    move_grows(history, move)
    stepper_agrees(history, before[id].replica, later[id].replica, heard, reply, next)
  }

  prove every other in 0..before.size { other == id or agrees(next, before[other].replica) } by {
    bystander_agrees(history, move, before[other].replica)
  }

  prove every parcel in in_flight { is_true(next, parcel.message) } by {
    still_true(history, next, parcel.message)
  }

  prove every other in 0..before.size {
    before[other].replica.durable <= before[other].replica.log.size
  } by {
    prove agrees(history, before[other].replica)
  }

  proof if later[id].replica.role == :leader { one_leader(history, move) }
  prove every position: Position {
    every entry: Entry {
      if is_accepted(history, before, position, entry) { is_accepted(next, later, position, entry) }
    }
  }

  // Whoever was bound still is.
  prove every other in 0..before.size {
    every term: Term {
      every until: Int {
        if is_bound(history, before[other].replica, term, until, now) {
          is_bound(next, later[other].replica, term, until, now)
        }
      }
    }
  }

  next
}

// A node that stored a commit still has it, since its log now ends in that term or a later one.
proof fn holder_still_has(history: History, commit: Commit, id: NodeId) {
  require history.is_sound(), history.has_commit(commit), id < history.traces.size
  claim if commit.holders[id] {
    begins(history.log_of(commit.term), commit.size, history.traces[id].log)
  }

  log = history.traces[id].log
  if commit.holders[id] { later_leaders_have(history, commit, last_term(log)) }
}

proof fn holders_outnumber(cluster: Cluster, commit: Commit, log: [Entry], size: Int, term: Term) {
  require covers(cluster.history, commit, log, size, term)
  claim 2 * cluster.nodes.count(each => begins(log, size, each.replica.log)) > cluster.nodes.size

  prove every id in 0..cluster.nodes.size {
    if commit.holders[id] { begins(log, size, cluster.nodes[id].replica.log) }
  } by {
    holder_still_has(cluster.history, commit, id)
  }

  prove commit.holders.count(is_member => is_member)
    <= cluster.nodes.count(each => begins(log, size, each.replica.log))
}

proof fn is_latest_leader(cluster: Cluster, id: NodeId, term: Term) {
  require id < cluster.nodes.size, cluster.nodes[id].replica.leads(cluster.now)
  claim if cluster.history.reigns.has(term) { term <= cluster.nodes[id].replica.term }

  lease_rules_out(cluster.history, cluster.nodes.map(each => each.replica), id, cluster.now, term)
}
