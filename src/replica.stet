// The rules by which nodes choose a leader and copy its log. They follow Raft, with a lease that
// lets the leader answer reads without asking anyone.
import ./book { Edit, Position }
import ./messages { Batch, Body, Entry, Message, NodeId, Prefix, Term, Time }
import ./proofs/steps { is_reply, is_request, is_step, is_timed_reply, is_timed_step }

// How often a node repeats its requests.
const heartbeat_ms = 25

// A node that has voted, or has heard from its leader, promises not to vote for this long.
pub const lease_ms = 200

// How long a node goes without a leader before it stands itself. It has to outlast the node's own
// promise, and it differs for each node so that elections seldom tie.
fn patience_ms(id: NodeId) -> Int { lease_ms + 50 + 40 * id }

pub type ClusterSize = Int where it >= 1

// A node polls the others before it stands, so that one that's cut off doesn't keep raising its
// term, and then depose a healthy leader when it comes back.
pub type Role = follower | polling | candidate | leader

// What a node has heard from another since it began to poll or to stand.
pub data Peer {
  backs_until: Time = 0,
  sent: Position = 0,    // How much of our log is there or on its way.
  stored: Position = 0,  // How much of our log it has confirmed.
}

pub type Replica {
  pub readonly id: NodeId,

  // These are on the disk. A change to them is synced before any message is sent.
  pub readonly term: Term = 0,
  pub readonly voted_in: Term = 0,  // The last term in which it voted, for itself or another.
  pub readonly log: List<Entry> = [],
  pub readonly durable: Position = 0,  // How much of the log is known to be safe on a majority.

  // These are lost in a crash.
  pub readonly role: Role = :follower,
  pub readonly peers: List<Peer>,
  pub readonly promised_until: Time = 0,
  pub readonly stand_at: Time,
  send_at: Time = 0,
  // When another node's message last raised our term, or we restarted, if that was later. It
  // decides which requests we vote on (`is_asked_again`), and how soon after a vote we stand
  // (`vote`).
  heard_of_term_at: Time = 0,
}

pub fn Replica.new(id: NodeId, size: ClusterSize) -> Replica {
  require id < size

  Replica { id, peers: List.filled(size, Peer {}), stand_at: patience_ms(id) }
}

// Forgets all that isn't on the disk. The node may have made a promise just before it crashed, so
// it keeps one from now.
pub fn Replica.lose_memory(edit self, now: Time) {
  claim is_step(old self, self, none), is_timed_step(old self, self, now, none)
  claim @role == :follower

  @follow(now)
  @heard_of_term_at = now
}

// Whether this node is the leader, and can be sure that no other has been elected since.
pub fn Replica.leads(self, now: Time) -> Bool { @role == :leader and @is_backed(now) }

// Whether this node is a leader whose opening entry is durable. Until then, it can't tell which of
// the edits that it inherited are durable, and edits that it lacks may still come back.
pub fn Replica.has_taken_over(self) -> Bool {
  @role == :leader and @holds(Prefix { size: @durable, term: @term })
}

pub fn Replica.tick(edit self, now: Time) {
  claim is_step(old self, self, none), is_timed_step(old self, self, now, none)

  if @role == :leader {
    if not @is_backed(now) { @follow(now) }
  } else if now >= @stand_at {
    @begin_round(:polling, now)
    @count_backers(now)
  }
}

// Writes entries to the leader's own disk, and has the next requests take them to the others.
pub fn Replica.propose(edit self, now: Time, changes: [Edit?]) {
  require @role == :leader
  claim is_step(old self, self, none), is_timed_step(old self, self, now, none)
  claim @role == :leader, @term == old @term, @leads(now) == (old self).leads(now)
  claim @log.size == (old @log).size + changes.size
  claim every i in 0..changes.size { @log[(old @log).size + i].change == changes[i] }

  for change in changes { @log.push(Entry { term: @term, change }) }
  @send_at = now
  @note_stored(@id, @log.size)
}

// Returns the requests that are due to be sent.
pub fn Replica.requests(edit self, now: Time) -> List<Message> {
  claim is_step(old self, self, none), is_timed_step(old self, self, now, none)
  claim every request in result { is_request(self, request) and request.asked_at == now }

  if now < @send_at { return [] }
  @send_at = now + heartbeat_ms
  if @role == :follower { return [] }  // This is for speed, since most nodes have nothing to send.

  var requests = List<Message>()
  for to in 0..@peers.size {
    if to != @id and @request(to) is some(body) {
      requests.push(Message { from: @id, to, term: @term, asked_at: now, body })
      @peers[to].sent = @log.size
    }
  }

  requests
}

// Acts on a message, and returns the reply if there is one.
pub fn Replica.receive(edit self, now: Time, message: Message) -> Message? {
  claim is_step(old self, self, message), is_timed_step(old self, self, now, message)
  claim if old @role == :leader and @role == :leader { @log == old @log }
  claim if result is some(reply) { is_reply(old self, self, message, reply) }
  claim if result is some(reply) { is_timed_reply(old self, self, now, message, reply) }

  body = try @respond(now, message)
  Message { from: @id, to: message.from, term: @term, asked_at: message.asked_at, body }
}

fn Replica.respond(edit self, now: Time, message: Message) -> Body? {
  if message.term < @term {
    return if message.body is :outdated { none } else { :outdated }
  }

  is_promised = @role == :leader or now < @promised_until
  if is_promised and message.body is :poll(_) | :ask_vote(_) { return none }

  is_new_term = message.term > @term
  if is_new_term {
    @term = message.term
    @role = :follower
    @heard_of_term_at = now
  }

  match message.body {
    :poll(theirs) => if is_up_to_date(theirs, @prefix(@log.size)) { return :willing }
    :ask_vote(theirs) => {
      may_vote = @voted_in < @term and is_up_to_date(theirs, @prefix(@log.size))
      if may_vote and (is_new_term or @is_asked_again(message)) {
        @vote(now)
        return :vote
      }
    }
    :append(batch) => {
      @follow(now)
      return @store(batch)
    }
    :willing => if @role == :polling { @note_backing(message, now) }
    :vote => if @role == :candidate { @note_backing(message, now) }
    :stored(size) => if @role == :leader {
      @note_backing(message, now)
      @note_stored(message.from, size)
    }
    :missing(size) => if @role == :leader {
      @note_backing(message, now)
      @peers[message.from].sent = max(size, @peers[message.from].stored)
      @send_at = now
    }
    :outdated => {}
  }

  none
}

// A node votes at once if a candidate's request is the first that it hears of the term. But it may
// hear of the term from a neighbor while that request is on its way. It then lets the request pass,
// and votes on one that was sent afterward. A candidate asks again at each heartbeat until it wins,
// so it still gets every vote that it needs, as it must when only a bare majority is up.
//
// Voting at once would be just as safe, since `voted_in` allows one vote in a term. The node holds
// back so that an election that doesn't need its vote is decided without it. That matters only
// because a script and a seed have to keep their timeline: voting at once would move elections, and
// change who wins some, such as the last in examples/split.txt.
fn Replica.is_asked_again(self, request: Message) -> Bool { request.asked_at > @heard_of_term_at }

fn Replica.request(self, to: NodeId) -> Body? {
  match @role {
    :follower => none
    :polling => :poll(@prefix(@log.size))
    :candidate => :ask_vote(@prefix(@log.size))
    :leader => {
      sent = @peers[to].sent
      :append(Batch { after: @prefix(sent), entries: @log[sent..], durable: @durable })
    }
  }
}

fn Replica.store(edit self, batch: Batch) -> Body {
  // Every leader has what's durable, so that's always a safe place to start again.
  if not @holds(batch.after) { return :missing(@durable) }

  // A batch that's late or repeated mustn't cut off the entries that have come since.
  size = batch.after.size + batch.entries.size
  if batch.entries.last() is some(last) and not @holds(Prefix { size, term: last.term }) {
    @log.truncate(batch.after.size)
    @log.extend(batch.entries)
  }

  @durable = max(@durable, min(batch.durable, size))
  :stored(size)
}

fn Replica.note_stored(edit self, id: NodeId, size: Position) {
  @peers[id].stored = max(@peers[id].stored, size)
  for peer in @peers {
    if peer.stored > @durable and @is_safe(peer.stored) { @durable = peer.stored }
  }
}

// An entry of an earlier term can still be replaced even though a majority has it. It's safe only
// once an entry of this term is, which is why a leader opens its term with one.
fn Replica.is_safe(self, size: Position) -> Bool {
  @prefix(size).term == @term
    and is_majority(@peers.count(peer => peer.stored >= size), @peers.size)
}

fn Replica.follow(edit self, now: Time) {
  @role = :follower
  @promised_until = now + lease_ms
  @stand_at = now + patience_ms(@id)
}

// Patience runs from when the node heard of the term, however late it votes. All hear at about the
// same time, so if this election ties, they stand well apart in the next.
fn Replica.vote(edit self, now: Time) {
  @voted_in = @term
  @promised_until = now + lease_ms
  @role = :follower
  @stand_at = max(@promised_until, @heard_of_term_at + patience_ms(@id))
}

fn Replica.begin_round(edit self, role: Role, now: Time) {
  @role = role
  @peers = List.filled(@peers.size, Peer { sent: @log.size })
  @peers[@id].backs_until = Size.largest()
  @stand_at = now + patience_ms(@id)
  @send_at = now
}

// The lease runs from when we asked, which is no later than when the other node promised.
fn Replica.note_backing(edit self, reply: Message, now: Time) {
  edit peer = @peers[reply.from]
  peer.backs_until = max(peer.backs_until, reply.asked_at + lease_ms)
  @count_backers(now)
}

fn Replica.count_backers(edit self, now: Time) {
  if @role == :polling and @is_backed(now) {
    @term += 1
    @voted_in = @term
    @begin_round(:candidate, now)
  }

  if @role == :candidate and @is_backed(now) {
    @role = :leader
    @propose(now, [none])
  }
}

fn Replica.is_backed(self, now: Time) -> Bool {
  is_majority(@peers.count(peer => peer.backs_until > now), @peers.size)
}

fn Replica.prefix(self, size: Position) -> Prefix {
  Prefix { size, term: if size == 0 { 0 } else { @log[size - 1].term } }
}

// Two logs that have the same term at one position are the same up to there.
fn Replica.holds(self, prefix: Prefix) -> Bool {
  prefix.size <= @log.size and @prefix(prefix.size) == prefix
}

fn is_majority(count: Size, total: Size) -> Bool { 2 * count > total }

fn is_up_to_date(theirs: Prefix, ours: Prefix) -> Bool {
  theirs.term > ours.term or (theirs.term == ours.term and theirs.size >= ours.size)
}
