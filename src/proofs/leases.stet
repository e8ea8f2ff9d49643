// The argument that a leader whose lease is running is the latest leader. Each node that backs it
// has promised not to vote for at least as long as the leader counts on it. So a majority has cast
// no vote in a later term, and nobody can have won one.
import /src/messages { Message, Term, Time }
import /src/replica { Replica, lease_ms }
import ./agreement { agrees }
import ./history { History, quorums_meet }
import ./steps { is_backing, is_mindful }

// Whether a node is sure to cast no vote after this term until this time.
pub spec fn is_bound(
  history: History,
  replica: Replica,
  term: Term,
  until: Int,
  now: Time,
) -> Bool {
  until <= now
    or (until <= replica.promised_until and replica.id < history.traces.size and every voted: Term {
      if history.traces[replica.id].votes.has(voted) { voted <= term }
    })
}

// Whether a node counts on another for no longer than the other is bound.
pub spec fn may_count_on(history: History, replica: Replica, backer: Replica, now: Time) -> Bool {
  if replica.role is :candidate | :leader and backer.id != replica.id {
    backer.id < replica.peers.size
      and is_bound(history, backer, replica.term, replica.peers[backer.id].backs_until, now)
  } else {
    true
  }
}

// Whether a message's sender is bound for as long as its receiver will count on it.
pub spec fn is_honored(history: History, sender: Replica, message: Message, now: Time) -> Bool {
  message.asked_at <= now
    and if is_backing(message.body) {
      is_bound(history, sender, message.term, message.asked_at + lease_ms, now)
    } else {
      true
    }
}

// The majority that elected any leader meets the one that's bound to this one.
pub proof fn lease_rules_out(
  history: History,
  replicas: [Replica],
  id: Size,
  now: Time,
  term: Term,
) {
  require history.is_sound(), history.traces.size == replicas.size, id < replicas.size
  require agrees(history, replicas[id]), replicas[id].leads(now)
  require every other in 0..replicas.size {
    replicas[other].id == other and may_count_on(history, replicas[id], replicas[other], now)
  }

  claim if history.reigns.has(term) { term <= replicas[id].term }

  if history.reigns.get(term) is some(reign) {
    quorums_meet(reign.voters, replicas[id].peers.map(peer => peer.backs_until > now))
  }
}
