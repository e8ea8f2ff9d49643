// What one step of a replica may do to it, and what it may send.
import /src/messages { Batch, Body, Entry, Message, NodeId, Prefix, Term, Time }
import /src/replica { Replica, lease_ms }
import ./history { begins, last_term }

pub spec fn has_prefix(log: [Entry], size: Int, term: Term) -> Bool {
  0 <= size <= log.size and term == if size == 0 { 0 } else { log[size - 1].term }
}

// `heard` is the message that caused the step, if one did.
pub spec fn is_step(before: Replica, later: Replica, heard: Message?) -> Bool {
  is_unchanged = later.log == before.log and later.durable == before.durable
  later.id == before.id
    and later.peers.size == before.peers.size
    and later.term >= before.term
    and keeps_track_of_votes(before, later)
    and match later.role {
      :follower | :polling => is_unchanged or stores(before, later, heard)
      :candidate =>
        is_unchanged and stands(before, later, heard) and counts_confirmations(before, later, heard)
      :leader => leads(before, later, heard)
    }
}

// A node doesn't forget that it has voted, and one that stands has voted for itself.
spec fn keeps_track_of_votes(before: Replica, later: Replica) -> Bool {
  (later.voted_in == before.voted_in or later.voted_in == later.term)
    and if later.term > before.term and later.role is :candidate | :leader {
      later.voted_in == later.term
    } else {
      true
    }
}

pub spec fn stores(before: Replica, later: Replica, heard: Message?) -> Bool {
  message = heard else return false
  :append(batch) = message.body else return false
  size = batch.after.size + batch.entries.size
  message.term == later.term
    and has_prefix(before.log, batch.after.size, batch.after.term)
    and later.durable == max(before.durable, min(batch.durable, size))
    and if batch.entries.size == 0 or has_prefix(before.log, size, last_term(batch.entries)) {
      later.log == before.log
    } else {
      later.log == before.log[..batch.after.size] + batch.entries
    }
}

// A candidate starts a term with only its own vote, and adds those that it's sent.
pub spec fn stands(before: Replica, later: Replica, heard: Message?) -> Bool {
  later.peers.size == before.peers.size
    and (later.term > before.term or before.role == :candidate)
    and every id in 0..later.peers.size {
      if later.peers[id].backs_until > 0 {
        if later.term > before.term {
          id == later.id
        } else {
          before.peers[id].backs_until > 0
            or (heard is some(message)
              and message.from == id
              and message.term == later.term
              and message.body is :vote)
        }
      }
    }
}

pub spec fn leads(before: Replica, later: Replica, heard: Message?) -> Bool {
  led_already = before.role == :leader and later.term == before.term
  is_elected = stands(before, later, heard)
    and later.log.size > before.log.size
    and 2 * later.peers.count(peer => peer.backs_until > 0) > later.peers.size
  (led_already or is_elected)
    and begins(before.log, before.log.size, later.log)
    and (every i in before.log.size..later.log.size { later.log[i].term == later.term })
    and counts_confirmations(before, later, heard)
    and (later.durable == before.durable
      or (later.durable > before.durable and is_confirmed(later)))
}

// A leader credits a node only with what that node has said that it stored.
pub spec fn counts_confirmations(before: Replica, later: Replica, heard: Message?) -> Bool {
  later.peers.size == before.peers.size and every id in 0..later.peers.size {
    stored = later.peers[id].stored
    stored == 0
      or (id == later.id and later.role == :leader and stored <= later.log.size)
      or (later.term == before.term and stored == before.peers[id].stored)
      or (heard is some(message)
        and message.from == id
        and message.term == later.term
        and message.body == :stored(stored))
  }
}

pub spec fn is_confirmed(leader: Replica) -> Bool {
  has_prefix(leader.log, leader.durable, leader.term)
    and 2 * leader.peers.count(peer => peer.stored >= leader.durable) > leader.peers.size
}

pub spec fn is_reply(before: Replica, later: Replica, heard: Message, reply: Message) -> Bool {
  reply.from == later.id
    and reply.to == heard.from
    and reply.term == later.term
    and match reply.body {
      :vote => heard.body is :ask_vote(theirs)
        and before.voted_in < later.term
        and later.voted_in == later.term
        and later.role == :follower
        and (theirs.term > last_term(before.log)
          or (theirs.term == last_term(before.log) and theirs.size >= before.log.size))
      :stored(size) => later.role == :follower
        and stores(before, later, heard)
        and heard.body is :append(batch)
        and size == batch.after.size + batch.entries.size
      :willing | :missing(_) | :outdated => true
      :poll(_) | :ask_vote(_) | :append(_) => false
    }
}

pub spec fn is_request(sender: Replica, request: Message) -> Bool {
  request.from == sender.id
    and request.to < sender.peers.size
    and request.term == sender.term
    and match request.body {
      :poll(_) => true
      :ask_vote(ours) => ours.size == sender.log.size and ours.term == last_term(sender.log)
      :append(batch) => sender.role == :leader
        and has_prefix(sender.log, batch.after.size, batch.after.term)
        and batch.entries == sender.log[batch.after.size..]
        and batch.durable == sender.durable
      :willing | :vote | :stored(_) | :missing(_) | :outdated => false
    }
}

// The rest is about time, which only the lease relies on.

// These replies carry their sender's promise not to vote for a while.
pub spec fn is_backing(body: Body) -> Bool { body is :vote | :stored(_) | :missing(_) }

// A node that has made a promise follows, and won't stand, until that has run out.
pub spec fn is_mindful(replica: Replica, now: Time) -> Bool {
  replica.promised_until <= now
    or (replica.role == :follower
      and replica.promised_until <= min(replica.stand_at, now + lease_ms))
}

// A node takes back no promise, and counts on another's only from when it asked for it.
pub spec fn is_timed_step(before: Replica, later: Replica, now: Time, heard: Message?) -> Bool {
  (if is_mindful(before, now) {
    is_mindful(later, now) and before.promised_until <= later.promised_until
  } else {
    true
  })
    and if later.role is :candidate | :leader {
      counts_promises(before, later, heard)
    } else {
      true
    }
}

spec fn counts_promises(before: Replica, later: Replica, heard: Message?) -> Bool {
  later.peers.size == before.peers.size and every id in 0..later.peers.size {
    until = later.peers[id].backs_until
    until == 0
      or id == later.id
      or (before.role is :candidate | :leader
        and later.term == before.term
        and until <= before.peers[id].backs_until)
      or (heard is some(message)
        and message.from == id
        and message.term == later.term
        and is_backing(message.body)
        and until <= message.asked_at + lease_ms)
  }
}

// A node votes only once it's free to, and makes a new promise whenever it backs another.
pub spec fn is_timed_reply(
  before: Replica,
  later: Replica,
  now: Time,
  heard: Message,
  reply: Message,
) -> Bool {
  reply.asked_at == heard.asked_at
    and (reply.body is not :vote or before.promised_until <= now)
    and (not is_backing(reply.body) or later.promised_until == now + lease_ms)
}
