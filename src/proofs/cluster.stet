part of cluster

import /src/messages { Entry }
import ./agreement {
  agrees, bystander_agrees, covers, is_real_step, leader_has_durable, move_of, step_is_allowed,
  stepper_agrees, still_true,
}
import ./history { Commit, Reign, Trace, last_term, later_leaders_have }
import ./moves { history_after, move_grows, move_is_sound }

// The nodes and the messages in flight all agree with a sound history.
spec fn is_explained(history: History, nodes: [Node], in_flight: [Parcel]) -> Bool {
  history.is_sound()
    and history.traces.size == nodes.size
    and (every id in 0..nodes.size {
      nodes[id].replica.id == id and agrees(history, nodes[id].replica)
    })
    and every parcel in in_flight { is_true(history, parcel.message) }
}

spec fn first_history(size: Int) -> History {
  claim result.traces.size == max(size, 0) and result.is_sound()
  claim every trace in result.traces { trace.term == 0 and trace.log.size == 0 }

  trace = Trace {
    term: 0,
    log: [],
    votes: SpecMap<Term, NodeId>(),
    reached: SpecMap<Term, Position>(),
  }

  History { traces: range_list(0, max(size, 0)).map(_ => trace), reigns: SpecMap<Term, Reign>() }
}

// The history after one node's step, which explains the cluster as it then is.
spec fn recorded(
  history: History,
  before: [Node],
  later: [Node],
  id: NodeId,
  heard: Message?,
  reply: Message?,
  in_flight: [Parcel],
) -> History {
  opaque

  require is_explained(history, before, in_flight), id < before.size, later.size == before.size
  require every other in 0..before.size { other == id or identical(later[other], before[other]) }
  require is_real_step(history, before[id].replica, later[id].replica, heard, reply)
  claim is_explained(result, later, in_flight)
  claim if reply is some(sent) { is_true(result, sent) }
  claim keeps_durable(before, later), logs_grow(history, result)

  move = move_of(before[id].replica, later[id].replica, reply)
  proof step_is_allowed(history, before[id].replica, later[id].replica, heard, reply)
  next = history_after(history, move)
  proof {
    move_is_sound(history, move)
    move_grows(history, move)
    stepper_agrees(history, before[id].replica, later[id].replica, heard, reply, next)
  }

  prove every other in 0..before.size { other == id or agrees(next, before[other].replica) } by {
    bystander_agrees(history, move, before[other].replica)
  }

  prove every parcel in in_flight { is_true(next, parcel.message) } by {
    still_true(history, next, parcel.message)
  }

  prove every other in 0..before.size {
    before[other].replica.durable <= before[other].replica.log.size
  } by {
    prove agrees(history, before[other].replica)
  }

  next
}

// A node that stored a commit still has it, since its log now ends in that term or a later one.
proof fn holder_still_has(history: History, commit: Commit, id: NodeId) {
  require history.is_sound(), history.has_commit(commit), id < history.traces.size
  claim if commit.holders[id] {
    begins(history.log_of(commit.term), commit.size, history.traces[id].log)
  }

  log = history.traces[id].log
  if commit.holders[id] { later_leaders_have(history, commit, last_term(log)) }
}

proof fn holders_outnumber(cluster: Cluster, commit: Commit, log: [Entry], size: Int, term: Term) {
  require covers(cluster.history, commit, log, size, term)
  claim 2 * cluster.nodes.count(each => begins(log, size, each.replica.log)) > cluster.nodes.size

  prove every id in 0..cluster.nodes.size {
    if commit.holders[id] { begins(log, size, cluster.nodes[id].replica.log) }
  } by {
    holder_still_has(cluster.history, commit, id)
  }

  prove commit.holders.count(is_member => is_member)
    <= cluster.nodes.count(each => begins(log, size, each.replica.log))
}
