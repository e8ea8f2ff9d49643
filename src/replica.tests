// Replicas on a network with no delay, in which some can be cut off.
data Group { replicas: List<Replica>, now: Time = 0, cut_off: List<NodeId> = [] }

fn Group.new(size: ClusterSize) -> Group {
  Group { replicas: List.filled_by(size, id => Replica.new(id, size)) }
}

fn Group.run(edit self, ms: Size) {
  for _ in 0..ms {
    @now += 1
    var queue = List<Message>()
    for edit replica in @replicas {
      replica.tick(@now)
      queue.append(replica.requests(@now))
    }

    while queue.pop() is some(message) {
      if @cut_off.has(message.from) != @cut_off.has(message.to) { continue }
      if @replicas[message.to].receive(@now, message) is some(reply) { queue.push(reply) }
    }

    expect @leaders().size <= 1
  }
}

fn Group.leaders(self) -> List<NodeId> {
  @replicas.filter_map(replica => if replica.leads(@now) { replica.id } else { none })
}

fn ask_vote(from: NodeId, term: Term, log: Prefix = Prefix { size: 0, term: 0 }) -> Message {
  Message { from, to: 0, term, asked_at: 0, body: :ask_vote(log) }
}

test "a cluster of any size elects one leader, and keeps it" {
  var group = Group.new(each(1, 2, 3, 4, 5))
  group.run(2000)
  expect group.leaders() == [0]
  expect group.replicas.all(replica => replica.term == 1)
}

test "a leader that's cut off gives way before another is elected" {
  var group = Group.new(3)
  group.run(300)
  group.cut_off = [0]
  group.run(lease_ms)
  expect group.leaders().is_empty()
  group.run(200)
  expect group.leaders() == [1]
}

test "half of a cluster can't elect a leader" {
  var group = Group.new(4)
  group.cut_off = [0, 1]
  group.run(2000)
  expect group.leaders().is_empty()
}

test "a node that comes back doesn't depose the leader" {
  var group = Group.new(3)
  group.run(300)
  group.cut_off = [2]
  group.run(2000)
  group.cut_off = []
  group.run(500)
  expect group.leaders() == [0] and group.replicas[2].term == 1
}

test "a node votes once in a term, even if it restarts" {
  var voter = Replica.new(0, 3)
  expect voter.receive(0, ask_vote(1, 1))?.body == :vote
  voter.lose_memory(10)
  expect voter.receive(1000, ask_vote(2, 1)) is none
  expect voter.receive(1000, ask_vote(2, 2))?.body == :vote
}

test "a node that heard of a term from another still has a vote in it, and only one" {
  var voter = Replica.new(0, 3)
  _ = voter.receive(10, Message { from: 2, to: 0, term: 1, asked_at: 5, body: :outdated })
  expect voter.receive(35, Message { ..ask_vote(1, 1), asked_at: 30 })?.body == :vote
  if each(false, true) { voter.lose_memory(40) }
  expect voter.receive(1000, Message { ..ask_vote(2, 1), asked_at: 995 }) is none
}

test "a node that heard of a term from another lets pass a request that was already on its way" {
  var voter = Replica.new(0, 3)
  _ = voter.receive(10, Message { from: 2, to: 0, term: 1, asked_at: 5, body: :outdated })
  expect voter.receive(12, Message { ..ask_vote(1, 1), asked_at: each(2, 10) }) is none
  expect voter.receive(13, Message { ..ask_vote(1, 1), asked_at: 11 })?.body == :vote
}

test "a candidate doesn't vote for its rival" {
  var candidate = Replica.new(0, 3)
  candidate.tick(250)
  _ = candidate.receive(255, Message { from: 1, to: 0, term: 0, asked_at: 250, body: :willing })
  expect candidate.role == :candidate
  expect candidate.receive(265, Message { ..ask_vote(2, 1), asked_at: 260 }) is none
}

test "a vote that comes late doesn't put off its node's turn to stand" {
  var early = Replica.new(0, 3), late = Replica.new(0, 3)
  expect early.receive(10, ask_vote(1, 1))?.body == :vote
  _ = late.receive(10, Message { from: 2, to: 0, term: 1, asked_at: 5, body: :outdated })
  expect late.receive(35, Message { ..ask_vote(1, 1), asked_at: 30 })?.body == :vote
  expect late.stand_at == early.stand_at and late.promised_until == 35 + lease_ms
}

test "a node that has just restarted keeps the promise that it may have made" {
  var voter = Replica.new(0, 3)
  voter.lose_memory(1000)
  expect voter.receive(1000 + lease_ms - 1, ask_vote(1, 1)) is none
  expect voter.receive(1000 + lease_ms, ask_vote(1, 1))?.body == :vote
}

test "a lease runs from when the leader asked, however late the reply comes" {
  var group = Group.new(3)
  group.run(300)
  edit leader = group.replicas[0]
  body: Body = each(Body.stored(1), Body.missing(0))
  _ = leader.receive(450, Message { from: 1, to: 0, term: 1, asked_at: 400, body })
  expect leader.leads(400 + lease_ms - 1) and not leader.leads(400 + lease_ms)
}

test "a node that has heard from its leader votes for nobody until its promise runs out" {
  var voter = Replica.new(0, 3)
  batch = Batch { after: Prefix { size: 0, term: 0 }, entries: [], durable: 0 }
  _ = voter.receive(1000, Message { from: 2, to: 0, term: 1, asked_at: 990, body: :append(batch) })
  expect voter.receive(1000 + lease_ms - 1, ask_vote(1, 2)) is none
  expect voter.receive(1000 + lease_ms, ask_vote(1, 2))?.body == :vote
}

test "a node doesn't vote for one whose log is behind its own" {
  var voter = Replica.new(0, 3)
  voter.term = 2
  voter.log = [Entry { term: 2, change: none }, Entry { term: 2, change: none }]
  expect voter.receive(0, ask_vote(1, 3, Prefix { size: 9, term: 1 })) is none
  expect voter.receive(0, ask_vote(1, 4, Prefix { size: 1, term: 2 })) is none
  expect voter.receive(0, ask_vote(1, 5, Prefix { size: 2, term: 2 }))?.body == :vote
}

fn put(text: Str) -> Edit? { Edit("leave", text) }

fn Replica.texts(self) -> List<Text> { @log.filter_map(entry => entry.change?.wording?.text) }

test "an entry is durable once a majority has it, and the others catch up later" {
  var group = Group.new(5)
  group.run(300)
  group.cut_off = [2, 3, 4]
  group.replicas[0].propose(group.now, [put("a"), put("b")])
  group.run(50)
  expect group.replicas[1].texts() == ["a", "b"] and group.replicas[0].durable == 1

  group.cut_off = [3, 4]
  group.run(50)
  expect group.replicas[0].durable == 3

  group.cut_off = []
  group.run(50)
  expect group.replicas.all(replica => replica.texts() == ["a", "b"] and replica.durable == 3)
}

test "a new leader's log replaces what the old one couldn't copy" {
  var group = Group.new(3)
  group.run(300)
  group.replicas[0].propose(group.now, [put("kept")])
  group.run(1)
  group.cut_off = [0]
  group.replicas[0].propose(group.now, [put("lost"), put("lost too")])
  group.run(500)
  group.replicas[1].propose(group.now, [put("new")])
  group.cut_off = []
  group.run(100)
  expect group.replicas.all(replica => replica.texts() == ["kept", "new"] and replica.durable == 4)
}

test "a batch that comes late doesn't shorten the log" {
  entries = [put("a"), put("b")].map(change => Entry { term: 1, change })
  var follower = Replica.new(0, 3)
  for size in [2, 1] {
    batch = Batch { after: Prefix { size: 0, term: 0 }, entries: entries[..size], durable: 0 }
    expect follower.store(batch) == :stored(size)
  }

  expect follower.log == entries
}

test "what a majority has is durable, even if each of them has a different amount" {
  var group = Group.new(5)
  group.run(300)
  edit leader = group.replicas[0]
  leader.propose(group.now, [put("a"), put("b")])
  leader.note_stored(1, 2)
  expect leader.durable == 1
  leader.note_stored(2, 3)
  expect leader.durable == 2
}

test "a leader sends what a node is missing at once, without waiting for a heartbeat" {
  var group = Group.new(3)
  group.run(300)
  edit leader = group.replicas[0]
  leader.propose(300, [put("a")])
  _ = leader.requests(300)
  _ = leader.receive(301, Message { from: 1, to: 0, term: 1, asked_at: 300, body: :missing(1) })
  expect leader.requests(301).first()?.body is some(:append(batch)) and batch.entries.size == 1
}

test "a majority alone doesn't make an earlier term's entry durable" {
  var leader = Replica.new(0, 3)
  leader.term = 3
  leader.role = :leader
  leader.log = [Entry { term: 1, change: put("a") }]
  leader.propose(0, [none])
  leader.note_stored(1, 1)
  expect leader.durable == 0
  leader.note_stored(1, 2)
  expect leader.durable == 2
}
