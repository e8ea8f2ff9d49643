import ./messages { Body }

const elected_at = 250

// The first of three nodes, as leader, with its opening entry durable. The tests play its peers.
fn leader() -> Node {
  var node = just_elected()
  node.hear(:stored(1))
  node
}

fn just_elected() -> Node {
  var node = Node.new(0, 3, copy_delay_ms: 100)
  node.tick(elected_at)
  node.hear(:willing)
  node.hear(:vote)
  node
}

fn Node.hear(edit self, body: Body) {
  message = Message { from: 1, to: 0, term: @replica.term, asked_at: elected_at, body }
  expect @receive(elected_at, message) is none
}

fn Node.put(edit self, section: Str, text: Str) { _ = @accept(elected_at, Edit(section, text)) }

fn Node.ask(edit self, query: Query) -> Reading { @read(elected_at, 7, query) }

test "a new leader serves nobody until its opening entry is durable" {
  var node = just_elected()
  expect node.replica.leads(elected_at)
  expect node.ask(:contents) fails NotLeader {}
  node.hear(:stored(1))
  expect node.ask(:contents) is :answered(_)
}

test "an edit is accepted at once, and copied only after the delay" {
  var node = leader()
  expect node.accept(elected_at, Edit("leave", "25 days")) == 2
  node.tick(elected_at + 99)
  expect node.replica.log.size == 1
  node.tick(elected_at + 100)
  expect node.replica.log.size == 2
}

test "a stream of autosaves doesn't put off the copy of the first" {
  var node = leader()
  for ms in 0..100 {
    _ = node.accept(elected_at + ms, Edit("leave", "{ms} days"))
    node.tick(elected_at + ms)
  }

  expect node.replica.log.size == 1
  node.tick(elected_at + 100)
  expect node.replica.log.size == 101
}

test "a read that copies some of the edits doesn't put off the copy of the rest" {
  var node = leader()
  node.put("pay", "monthly")
  node.put("leave", "25 days")
  expect node.read(elected_at + 50, 1, :section("pay")) == :held(2)
  node.tick(elected_at + 100)
  expect node.replica.log.size == 3
}

test "a read copies as far as it has to, and is answered once a majority has that" {
  var node = leader()
  node.put("pay", "monthly")
  node.put("leave", "25 days")
  node.put("dress", "smart")
  expect node.ask(:section("leave")) == :held(3)
  expect node.replica.log.size == 3

  node.put("leave", "30 days")
  node.hear(:stored(2))
  expect node.release().is_empty()
  node.hear(:stored(3))
  expect node.release()
    == [Reply { ticket: 7, query: :section("leave"), answer: :text("25 days"), as_of: 3 }]
  expect node.release().is_empty()
}

test "a copy goes as far as it's asked to, and doesn't put off the copy of the rest" {
  var node = leader()
  for section in ["pay", "leave", "dress"] { node.put(section, "words") }
  node.copy_through(elected_at + 50, 3)
  node.copy_through(elected_at + 50, 2)
  expect node.replica.log.size == 3
  node.tick(elected_at + 100)
  expect node.replica.log.size == 4
}

test "a read that depends on no provisional edit neither waits nor starts a copy" {
  var node = leader()
  node.put("leave", "25 days")
  node.copy_all(elected_at)
  node.hear(:stored(2))
  node.put("leave", "30 days")
  query: Query = each(Query.contents, Query.search("days"))
  expect node.ask(query) is :answered(reply) and reply.answer == :names(["leave"])
  expect node.replica.log.size == 2
}

test "a crash loses the provisional edits and the held reads" {
  var node = leader()
  node.put("leave", "25 days")
  expect node.ask(:contents) == :held(2)
  node.put("pay", "monthly")
  node.lose_memory(elected_at)
  expect node.replica.log.size == 2 and node.desk is none
  expect node.ask(:contents) fails NotLeader {}
}

test "a leader whose lease has run out refuses, even before its next tick" {
  var node = leader()
  expect node.read(elected_at + 199, 1, :contents) succeeds
  expect node.read(elected_at + 200, 1, :contents) fails NotLeader {}
  expect node.accept(elected_at + 200, Edit("pay", none)) fails NotLeader {}
}
