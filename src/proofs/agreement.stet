// Ties the real replicas and messages to a history, and shows that each real step is an allowed
// move after which they all still agree with it.
import /src/messages { Batch, Entry, Message, NodeId, Term }
import /src/replica { Replica }
import ./history { Commit, History, begins, last_term, later_leaders_have, reaches }
import ./moves {
  Move, grows, history_after, is_allowed, move_grows, move_is_sound, one_leader, trace_grows,
  was_leading,
}
import ./steps { has_prefix, is_reply, is_request, is_step, stores }

// Whether a commit of this term or an earlier one takes in the first `size` entries of a log.
pub spec fn covers(history: History, commit: Commit, log: [Entry], size: Int, term: Term) -> Bool {
  history.has_commit(commit)
    and commit.term <= term
    and size <= commit.size
    and begins(log, size, history.log_of(commit.term))
}

pub spec fn is_durable(history: History, log: [Entry], size: Int, term: Term) -> Bool {
  size == 0 or any commit: Commit { covers(history, commit, log, size, term) }
}

pub spec fn agrees(history: History, replica: Replica) -> Bool {
  replica.id < history.traces.size
    and replica.peers.size == history.traces.size
    and history.traces[replica.id].term == replica.term
    and history.traces[replica.id].log == replica.log
    and replica.voted_in <= replica.term
    and (every term: Term {
      if history.traces[replica.id].votes.has(term) { term <= replica.voted_in }
    })
    and is_durable(history, replica.log, replica.durable, replica.term)
    and match replica.role {
      :follower | :polling => true
      :candidate => last_term(replica.log) < replica.term
        and has_real_votes(history, replica)
        and has_real_confirmations(history, replica)
      :leader => was_leading(history, replica.id, replica.term, replica.log)
        and history.known_in(replica.term) == replica.durable
        and has_real_confirmations(history, replica)
    }
}

spec fn has_real_votes(history: History, replica: Replica) -> Bool {
  replica.peers.size == history.traces.size and every id in 0..replica.peers.size {
    if replica.peers[id].backs_until > 0 {
      history.traces[id].votes.get(replica.term) == replica.id
    }
  }
}

spec fn has_real_confirmations(history: History, replica: Replica) -> Bool {
  replica.peers.size == history.traces.size and every id in 0..replica.peers.size {
    replica.peers[id].stored <= history.traces[id].reach(replica.term)
  }
}

// A message that's true stays true, so it does no harm however late or often it arrives.
pub spec fn is_true(history: History, message: Message) -> Bool {
  message.from < history.traces.size and match message.body {
    :ask_vote(theirs) => reaches(history.traces[message.from].log, theirs.term, theirs.size)
    :vote => history.traces[message.from].votes.get(message.term) == message.to
    :append(batch) => is_true_batch(history, batch, message.term)
    :stored(size) => size <= history.traces[message.from].reach(message.term)
    :poll(_) | :willing | :missing(_) | :outdated => true
  }
}

spec fn is_true_batch(history: History, batch: Batch, term: Term) -> Bool {
  log = history.log_of(term)
  size = batch.after.size + batch.entries.size
  size >= 1
    and has_prefix(log, size, term)
    and has_prefix(log, batch.after.size, batch.after.term)
    and batch.entries == log[batch.after.size..size]
    and is_durable(history, log, batch.durable, term)
}

pub spec fn move_of(before: Replica, later: Replica, reply: Message?) -> Move {
  is_standing = later.term > before.term and later.role is :candidate | :leader
  Move {
    node: later.id,
    term: later.term,
    log: later.log,
    durable: later.durable,
    vote: if reply is some(sent) and sent.body is :vote {
      sent.to
    } else if is_standing {
      later.id
    } else {
      none
    },
    is_leader: later.role == :leader,
    voters: later.peers.map(peer => peer.backs_until > 0),
  }
}

// A real step, from a state that agrees with the history, on a message that's true.
pub spec fn is_real_step(
  history: History,
  before: Replica,
  later: Replica,
  heard: Message?,
  reply: Message?,
) -> Bool {
  history.is_sound()
    and agrees(history, before)
    and is_step(before, later, heard)
    and if heard is some(message) {
      message.to == before.id
        and is_true(history, message)
        and (if reply is some(sent) { is_reply(before, later, message, sent) } else { true })
    } else {
      reply is none
    }
}

// What's durable stays so as the history grows, in any log that starts the same way.
proof fn still_durable(
  before: History,
  later: History,
  log: [Entry],
  size: Int,
  term: Term,
  other: [Entry],
  kept: Int,
  later_term: Term,
) {
  require grows(before, later), is_durable(before, log, size, term)
  require kept <= size, begins(log, kept, other), term <= later_term
  claim is_durable(later, other, kept, later_term)
}

pub proof fn leader_has_durable(
  history: History,
  log: [Entry],
  size: Int,
  term: Term,
  later_term: Term,
) {
  require history.is_sound(), is_durable(history, log, size, term)
  require history.reigns.has(later_term), term <= later_term
  claim begins(log, size, history.log_of(later_term))

  prove every commit: Commit {
    if covers(history, commit, log, size, term) { begins(log, size, history.log_of(later_term)) }
  } by {
    later_leaders_have(history, commit, later_term)
  }
}

// The latest leader learned of its own term's commits itself, and any earlier one ends before its
// opening entry.
pub proof fn latest_leader_knows(
  history: History,
  leader: Replica,
  log: [Entry],
  size: Int,
  term: Term,
) {
  require history.is_sound(), agrees(history, leader), leader.role == :leader
  require every other: Term {
    if history.reigns.has(other) { other <= leader.term }
  }

  require is_durable(history, log, size, term)
  claim begins(log, size, leader.log)
  claim if leader.has_taken_over() { size <= leader.durable }

  prove every commit: Commit {
    if covers(history, commit, log, size, term) {
      begins(log, size, leader.log) and (not leader.has_taken_over() or size <= leader.durable)
    }
  } by {
    later_leaders_have(history, commit, leader.term)
  }
}

// A follower that stores a batch then has its leader's log up to the batch's end, and has given up
// nothing that's durable.
proof fn storing_is_safe(
  history: History,
  before: Replica,
  later: Replica,
  message: Message,
  batch: Batch,
) {
  require history.is_sound(), agrees(history, before), is_true(history, message)
  require message.body == :append(batch), stores(before, later, message), before.term <= later.term
  claim begins(later.log, batch.after.size + batch.entries.size, history.log_of(later.term))
  claim later.log == before.log or later.log.size == batch.after.size + batch.entries.size
  claim last_term(later.log) == later.term
  claim reaches(later.log, last_term(before.log), before.log.size)
  claim begins(before.log, before.durable, later.log)

  leader_has_durable(history, before.log, before.durable, before.term, later.term)
}

pub proof fn step_is_allowed(
  history: History,
  before: Replica,
  later: Replica,
  heard: Message?,
  reply: Message?,
) {
  require is_real_step(history, before, later, heard, reply)
  claim is_allowed(history, move_of(before, later, reply))
  claim later.durable >= before.durable, begins(before.log, before.durable, later.log)

  if later.role != :leader
      and stores(before, later, heard)
      and heard is some(message)
      and message.body is :append(batch) {
    storing_is_safe(history, before, later, message, batch)
  }
}

proof fn stepper_is_durable(
  history: History,
  before: Replica,
  later: Replica,
  heard: Message?,
  reply: Message?,
  next: History,
) {
  require is_real_step(history, before, later, heard, reply)
  require is_allowed(history, move_of(before, later, reply))
  require identical(next, history_after(history, move_of(before, later, reply)))
  require if later.role == :leader { has_real_confirmations(next, later) }
  claim is_durable(next, later.log, later.durable, later.term)

  step_is_allowed(history, before, later, heard, reply)
  move_grows(history, move_of(before, later, reply))
  if later.durable == before.durable { return }
  if later.role == :leader {
    // The nodes that have confirmed this much make a new commit.
    holders = later.peers.map(peer => peer.stored >= later.durable)
    prove covers(
      next,
      Commit { term: later.term, size: later.durable, holders },
      later.log,
      later.durable,
      later.term,
    )
  } else if heard is some(message) and message.body is :append(batch) {
    storing_is_safe(history, before, later, message, batch)
  }
}

pub proof fn stepper_agrees(
  history: History,
  before: Replica,
  later: Replica,
  heard: Message?,
  reply: Message?,
  next: History,
) {
  require is_real_step(history, before, later, heard, reply)
  require is_allowed(history, move_of(before, later, reply))
  require identical(next, history_after(history, move_of(before, later, reply)))
  claim agrees(next, later)
  claim if reply is some(sent) { is_true(next, sent) }

  move = move_of(before, later, reply)
  if later.role == :leader { one_leader(history, move) }

  stepper_is_durable(history, before, later, heard, reply, next)
}

pub proof fn bystander_agrees(history: History, move: Move, replica: Replica) {
  require history.is_sound(),
    is_allowed(history, move),
    agrees(history, replica),
    replica.id != move.node
  claim agrees(history_after(history, move), replica)

  next = history_after(history, move)
  move_grows(history, move)
  if move.is_leader { one_leader(history, move) }
  still_durable(
    history, next, replica.log, replica.durable, replica.term, replica.log, replica.durable,
    replica.term,
  )
}

pub proof fn still_true(before: History, later: History, message: Message) {
  require grows(before, later), is_true(before, message)
  claim is_true(later, message)
}
