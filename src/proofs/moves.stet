// The moves by which a history may grow, and the proof that each keeps it sound.
import /src/book { Position }
import /src/messages { Entry, NodeId, Term }
import ./history { History, Reign, Trace, begins, last_term, quorums_meet, reaches }

// What one node has after a step. If it leads, `voters` are those that it has heard from.
pub data Move {
  node: NodeId,
  term: Term,
  log: List<Entry>,
  durable: Position,
  vote: NodeId?,
  is_leader: Bool,
  voters: List<Bool>,
}

pub spec fn trace_after(trace: Trace, move: Move) -> Trace {
  Trace {
    term: move.term,
    log: move.log,
    votes: if move.vote is some(choice) {
      trace.votes.with_entry(move.term, choice)
    } else {
      trace.votes
    },
    reached: trace.reached.with_entry(last_term(move.log), move.log.size),
  }
}

spec fn reign_after(history: History, move: Move) -> Reign {
  require move.node < history.traces.size, history.traces[move.node].log.size <= move.log.size

  if history.reigns.get(move.term) is some(reign) {
    return Reign { ..reign, log: move.log, durable: max(reign.durable, move.durable) }
  }

  Reign {
    leader: move.node,
    voters: move.voters,
    inherited: history.traces[move.node].log,
    log: move.log,
    durable: move.durable,
  }
}

pub spec fn history_after(history: History, move: Move) -> History {
  require is_allowed(history, move)

  History {
    traces: history.traces.with_item_at(move.node, trace_after(history.traces[move.node], move)),
    reigns: if move.is_leader {
      history.reigns.with_entry(move.term, reign_after(history, move))
    } else {
      history.reigns
    },
  }
}

pub spec fn is_allowed(history: History, move: Move) -> Bool {
  if move.node >= history.traces.size { return false }
  trace = history.traces[move.node]
  move.term >= trace.term
    and reaches(move.log, last_term(trace.log), trace.log.size)
    and (if move.vote is some(choice) { may_vote(history, trace, move.term, choice) } else { true })
    and if move.is_leader {
      may_lead(history, trace, move)
    } else {
      may_follow(history, trace, move)
    }
}

// A node votes once in a term, for one whose log reaches its own.
pub spec fn may_vote(history: History, trace: Trace, term: Term, choice: NodeId) -> Bool {
  not trace.votes.has(term)
    and choice < history.traces.size
    and reaches(history.traces[choice].log, last_term(trace.log), trace.log.size)
}

// A follower keeps its log, or takes its leader's as far as one of that leader's own entries.
pub spec fn may_follow(history: History, trace: Trace, move: Move) -> Bool {
  move.log == trace.log
    or (move.log.size > 0
      and last_term(move.log) == move.term
      and begins(move.log, move.log.size, history.log_of(move.term)))
}

// A leader only adds entries of its own term. It either led already, or has a majority's votes.
pub spec fn may_lead(history: History, trace: Trace, move: Move) -> Bool {
  begins(trace.log, trace.log.size, move.log)
    and (every i in trace.log.size..move.log.size { move.log[i].term == move.term })
    and (was_leading(history, move.node, move.term, trace.log) or has_won(history, trace, move))
}

pub spec fn was_leading(history: History, id: NodeId, term: Term, log: [Entry]) -> Bool {
  history.reigns.get(term) is some(reign) and reign.leader == id and reign.log == log
}

pub spec fn has_won(history: History, trace: Trace, move: Move) -> Bool {
  last_term(trace.log) < move.term
    and move.log.size > trace.log.size
    and history.is_quorum(move.voters)
    and every id in 0..history.traces.size {
      if move.voters[id] {
        history.traces[id].votes.get(move.term) == move.node
          or (id == move.node and move.vote == id)
      }
    }
}

// Nothing in a node's past is ever taken back.
pub spec fn trace_grows(before: Trace, later: Trace) -> Bool {
  before.term <= later.term
    and reaches(later.log, last_term(before.log), before.log.size)
    and (every term: Term { before.reach(term) <= later.reach(term) })
    and (every term: Term {
      if term < before.term { before.reach(term) == later.reach(term) }
    })
    and every term: Term {
      if before.votes.has(term) { later.votes.get(term) == before.votes.get(term) }
    }
}

pub spec fn grows(before: History, later: History) -> Bool {
  before.traces.size == later.traces.size
    and (every id in 0..before.traces.size { trace_grows(before.traces[id], later.traces[id]) })
    and logs_grow(before, later)
    and every term: Term { before.known_in(term) <= later.known_in(term) }
}

pub spec fn logs_grow(before: History, later: History) -> Bool {
  every term: Term {
    begins(before.log_of(term), before.log_of(term).size, later.log_of(term))
  }
}

// A term has one leader, since any two majorities share a node, and that voted only once.
pub proof fn one_leader(history: History, move: Move) {
  require history.is_sound(), is_allowed(history, move), move.is_leader
  claim if history.reigns.has(move.term) {
    was_leading(history, move.node, move.term, history.traces[move.node].log)
  }

  // The majority that elected this term's leader meets the one that backs this node.
  if history.reigns.get(move.term) is some(reign)
      and has_won(history, history.traces[move.node], move) {
    quorums_meet(reign.voters, move.voters)
  }
}

pub proof fn move_grows(history: History, move: Move) {
  require history.is_sound(), is_allowed(history, move)
  claim grows(history, history_after(history, move))

  if move.is_leader { one_leader(history, move) }
}

proof fn new_log_is_written(history: History, move: Move) {
  require history.is_sound(), is_allowed(history, move)
  claim history_after(history, move).wrote(move.log), last_term(move.log) <= move.term
  claim if move.is_leader { last_term(move.log) == move.term }
}

proof fn trace_stays_sound(history: History, move: Move, id: NodeId) {
  require history.is_sound(), is_allowed(history, move), id < history.traces.size
  claim history_after(history, move).is_sound_trace(history_after(history, move).traces[id])

  later = history_after(history, move)
  move_grows(history, move)
  prove history.is_sound_trace(history.traces[id])
  prove trace_grows(history.traces[id], later.traces[id])
  if id == move.node { new_log_is_written(history, move) }
}

proof fn reign_stays_sound(history: History, move: Move, term: Term) {
  require history.is_sound(), is_allowed(history, move)
  claim if history_after(history, move).reigns.get(term) is some(reign) {
    history_after(history, move).is_sound_reign(term, reign)
  }

  move_grows(history, move)
  new_log_is_written(history, move)
  if move.is_leader { one_leader(history, move) }
}

pub proof fn move_is_sound(history: History, move: Move) {
  require history.is_sound(), is_allowed(history, move)
  claim history_after(history, move).is_sound()

  later = history_after(history, move)
  prove every id in 0..later.traces.size { later.is_sound_trace(later.traces[id]) } by {
    trace_stays_sound(history, move, id)
  }

  prove every term: Term {
    if later.reigns.get(term) is some(reign) { later.is_sound_reign(term, reign) }
  } by {
    reign_stays_sound(history, move, term)
  }
}
