import random
import ./book { Answer }
import ./messages { Entry, Term }
import ./model { needed_prefix, replayed }

// What a read has to return, and the part of the log that has to survive once it does.
data Expected { answer: Answer, prefix: List<Entry> }

// Drives a cluster through a hostile network, with many editors and readers at once, and checks
// the rules from outside after every move.
data Trial {
  cluster: Cluster,
  rng: random.Rng,
  cut_off: NodeId? = none,
  books: Map<Term, List<Entry>> = Map(),  // All that each leader inherited or accepted.
  reads: List<Expected> = [],
  durable: Position = 0,   // The most that any node has ever known to be durable.
  seen: List<Entry> = [],  // The longest prefix that any answer has depended on.
}

fn starts_with(log: [Entry], prefix: [Entry]) -> Bool {
  prefix.size <= log.size and log[..prefix.size] == prefix
}

fn Trial.new(seed: Int, size: ClusterSize) -> Trial {
  Trial { cluster: Cluster.new(size, copy_delay_ms: 150), rng: random.new(seed) }
}

fn Trial.step(edit self) {
  for _ in 0..10 { @cluster.tick() }
  @check_leader()
  @carry_messages()
  @check_logs()

  target = @rng.below(@cluster.nodes.size)
  match @rng.below(100) {
    0 => @cluster.crash(target)
    1 | 2 => @cluster.restart(@cluster.leader() else target)
    3 => @cut_off = @cluster.leader()
    4 => @cut_off = none
    5..=19 => if not @cluster.is_up[target] { @cluster.restart(target) }
    20..=49 => @write()
    50..=69 => @read()
    else => {}
  }
}

// Most messages arrive soon. A few linger for whole terms, and may arrive again and again.
fn Trial.carry_messages(edit self) {
  for at in reverse 0..@cluster.in_flight.size {
    parcel = @cluster.in_flight[at]
    is_old = @cluster.now - parcel.posted_at > 30
    is_cut = @cut_off == parcel.message.from or @cut_off == parcel.message.to
    if not @rng.chance(if is_old { 0.02 } else { 0.6 }) { continue }
    if not is_cut and @rng.chance(0.9) { @cluster.deliver(at) }
    if @rng.chance(0.9) { @cluster.discard(at) }
    @check_leader()
  }
}

fn Trial.write(edit self) {
  id = @cluster.leader() else return
  text = @rng.choice<Text?>([none, "tea", "cake", "tea and cake"]) else panic("there's a choice")
  change = Edit("s{@rng.below(3)}", text)
  term = @cluster.nodes[id].replica.term
  @books[term].push(Entry { term, change })
  expect @cluster.accept(id, change) == @books[term].size
}

fn Trial.read(edit self) {
  id = @cluster.leader() else return
  queries: List<Query> = [:section("s0"), :section("s1"), :contents, :search("tea")]
  query = queries[@rng.below(queries.size)]
  book = @books[@cluster.nodes[id].replica.term]
  edits = book.map(entry => entry.change)
  needed = needed_prefix(edits, query)

  // The answer also rests on this leader's opening entry, which shuts out the edits that it lacks.
  opening = book.find_last_where(entry => entry.change is none) else panic("a book has an opening")
  @reads.push(Expected { answer: replayed(edits, query), prefix: book[..max(needed, opening + 1)] })

  must_wait = needed > @durable
  reading = @cluster.read(id, @reads.size - 1, query)
  expect (reading is :held(_)) == must_wait
  if reading is :answered(reply) { @see(reply) }
}

fn Trial.see(edit self, reply: Reply) {
  Expected { answer, prefix } = @reads[reply.ticket]
  expect reply.answer == answer
  expect starts_with(prefix, @seen) or starts_with(@seen, prefix)
  if prefix.size > @seen.size { @seen = prefix }
  @check_seen()
}

fn Trial.check_seen(self) {
  copies = @cluster.nodes.count(each => starts_with(each.replica.log, @seen))
  expect 2 * copies > @cluster.nodes.size
}

// There's one leader at most, and it has all that anyone has seen, so no read goes back in time.
fn Trial.check_leader(edit self) {
  expect @cluster.nodes.count(each => each.replica.leads(@cluster.now)) <= 1
  for each in @cluster.nodes { @durable = max(@durable, each.replica.durable) }
  id = @cluster.nodes.find_where(each => each.replica.leads(@cluster.now)) else return
  replica = @cluster.nodes[id].replica
  if not @books.has(replica.term) { @books[replica.term] = replica.log }
  expect starts_with(replica.log, @seen)
  for reply in @cluster.release(id) { @see(reply) }
}

// Each log is an unbroken prefix of the book of the leader that wrote its last entry.
fn Trial.check_logs(self) {
  @check_seen()
  for each in @cluster.nodes {
    log = each.replica.log
    if log.last() is some(last) { expect starts_with(@books[last.term], log) }
  }
}

type TrialSize = Int where 1 <= it <= 5

test "the rules hold however messages are delayed, repeated or lost" (seed: Int, size: TrialSize) {
  set_time_limit(120s)
  var trial = Trial.new(seed, size)
  for _ in 0..600 { trial.step() }
}

test "a trial goes through failovers, answers reads and loses edits" {
  var trial = Trial.new(1, 3)
  for _ in 0..1000 { trial.step() }
  books = trial.books.values()
  expect books.size >= 5 and trial.seen.size >= 30
  expect any i in 1..books.size { not starts_with(books[i], books[i - 1]) }
}
