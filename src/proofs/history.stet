// The argument that a failover loses nothing durable, made on a record of all that the nodes have
// ever done. None of this is built. moves.stet says how a history may grow, and agreement.stet
// shows that the real nodes only make those moves.
//
// It's Raft's argument, made shorter by one fact: a batch always runs to the end of the leader's
// log, so the end of a node's log never goes back, ordering ends by term and then by position.
import /src/book { Position }
import /src/messages { Entry, NodeId, Term }

// One node's past.
pub spec data Trace {
  term: Term,
  log: List<Entry>,
  votes: SpecMap<Term, NodeId>,
  reached: SpecMap<Term, Position>,  // How long its log got while it ended in each term.
}

// One leader's term.
pub data Reign {
  leader: NodeId,
  voters: List<Bool>,  // There's one for each node.
  inherited: List<Entry>,
  log: List<Entry>,
  durable: Position,  // The most that its leader knew to be durable.
}

pub spec data History { traces: List<Trace>, reigns: SpecMap<Term, Reign> }

pub spec fn last_term(log: [Entry]) -> Term {
  if log.size == 0 { 0 } else { log[log.size - 1].term }
}

// Whether a log ends at or after this position of this term.
pub spec fn reaches(log: [Entry], term: Term, size: Int) -> Bool {
  last_term(log) > term or (last_term(log) == term and log.size >= size)
}

pub spec fn Trace.reach(self, term: Term) -> Int { @reached.get(term) else 0 }

// Whether a log reaches all that this node stored before a term.
pub spec fn Trace.is_behind(self, log: [Entry], term: Term) -> Bool {
  every earlier: Term {
    if earlier < term and @reach(earlier) > 0 { reaches(log, earlier, @reach(earlier)) }
  }
}

pub spec fn History.log_of(self, term: Term) -> [Entry] {
  if @reigns.get(term) is some(reign) { reign.log } else { [] }
}

pub spec fn History.known_in(self, term: Term) -> Int { @reigns.get(term)?.durable else 0 }

// Whether a log, up to any of its entries, is a prefix of the log of that entry's leader.
pub spec fn History.wrote(self, log: [Entry]) -> Bool {
  every i in 0..log.size {
    i < @log_of(log[i].term).size and every j in 0..=i {
      @log_of(log[i].term)[j] == log[j] and log[j].term <= log[i].term
    }
  }
}

pub spec fn begins(log: [Entry], size: Int, longer: [Entry]) -> Bool {
  0 <= size <= log.size and size <= longer.size and every i in 0..size { log[i] == longer[i] }
}

pub spec fn History.is_quorum(self, members: [Bool]) -> Bool {
  members.size == @traces.size and 2 * members.count(is_member => is_member) > members.size
}

pub spec fn History.is_sound_trace(self, trace: Trace) -> Bool {
  @wrote(trace.log)
    and last_term(trace.log) <= trace.term
    and trace.reach(last_term(trace.log)) == trace.log.size
    and (every term: Term {
      if trace.reach(term) > 0 { reaches(trace.log, term, trace.reach(term)) }
    })
    and every term: Term {
      if trace.votes.get(term) is some(choice) {
        term <= trace.term and choice < @traces.size and trace.is_behind(@traces[choice].log, term)
      }
    }
}

pub spec fn History.is_sound_reign(self, term: Term, reign: Reign) -> Bool {
  @wrote(reign.log)
    and last_term(reign.log) == term
    and begins(reign.inherited, reign.inherited.size, reign.log)
    and last_term(reign.inherited) < term
    and reign.leader < @traces.size
    and last_term(@traces[reign.leader].log) >= term
    and @is_quorum(reign.voters)
    and every id in 0..@traces.size {
      if reign.voters[id] {
        @traces[id].votes.get(term) == reign.leader and @traces[id].is_behind(reign.inherited, term)
      }
    }
}

pub spec fn History.is_sound(self) -> Bool {
  (every id in 0..@traces.size { @is_sound_trace(@traces[id]) }) and every term: Term {
    if @reigns.get(term) is some(reign) { @is_sound_reign(term, reign) }
  }
}

// A majority that stored a leader's log up to an entry of its own, as that leader has learned.
pub data Commit { term: Term, size: Position, holders: List<Bool> }

pub spec fn History.has_commit(self, commit: Commit) -> Bool {
  1 <= commit.size <= @log_of(commit.term).size
    and @log_of(commit.term)[commit.size - 1].term == commit.term
    and commit.size <= @known_in(commit.term)
    and @is_quorum(commit.holders)
    and every id in 0..@traces.size {
      if commit.holders[id] { @traces[id].reach(commit.term) >= commit.size }
    }
}

pub proof fn quorums_meet(a: [Bool], b: [Bool]) {
  require a.size == b.size
  claim if a.count(is_member => is_member) + b.count(is_member => is_member) > a.size {
    any id in 0..a.size { a[id] and b[id] }
  }

  if a.size > 0 { quorums_meet(a[..a.size - 1], b[..b.size - 1]) }
}

// Every later leader has what was committed. One of its voters had stored that, so the log that it
// inherited ends either there or beyond, or in a term between, whose leader had it by induction.
pub proof fn later_leaders_have(history: History, commit: Commit, term: Term) {
  require history.is_sound(), history.has_commit(commit)
  require history.reigns.has(term), term >= commit.term
  decreases term
  claim begins(history.log_of(commit.term), commit.size, history.log_of(term))

  if term > commit.term {
    reign = history.reigns[term]
    prove history.is_sound_reign(term, reign)
    quorums_meet(reign.voters, commit.holders)
    prove reaches(reign.inherited, commit.term, commit.size)
    earlier = last_term(reign.inherited)
    later_leaders_have(history, commit, earlier)
  }
}

pub spec fn has_rising_terms(log: [Entry]) -> Bool {
  every j in 0..log.size {
    every i in 0..j { log[i].term <= log[j].term }
  }
}
