// Takes each read or save to the leader, and keeps it waiting until it can be answered.
part of simulation

// A request that hasn't been answered, with its waits so far.
data Pending { request: Request, waits: List<Wait> = [] }

fn Pending.answered(take self, take outcome: Outcome) -> Event {
  :answered(@request, outcome, @waits)
}

// Gives the script's next request its numbers, and submits it.
fn Simulation.ask(edit self, take subject: Subject) {
  proved require @is_caught_up()
  proved require if subject is :save(cover) {
    @ledger.editors().is_cover(cover) and cover.edits_before == @ledger.edit_count()
  }

  claim @is_caught_up()
  claim @has_added(old @requests, old subject)

  if subject is :read(_) { @read_count += 1 } else { @save_count += 1 }
  request = Request {
    ticket: @read_count + @save_count,
    number: if subject is :read(_) { @read_count } else { @save_count },
    edits_before: @ledger.edit_count(),
    subject,
  }

  @requests = proof_only(@requests + [request])
  @submit(Pending { request })
}

// The leader gets a request after all the edits that are before it in the script.
fn Simulation.submit(edit self, take pending: Pending) {
  proved require is_in_script(pending.request, @requests), @knows_leader()

  claim @ledger.sent() >= (old @ledger).sent()
  claim if @leader is none { @ledger.sent() == (old @ledger).sent() }

  @send_edits(through: pending.request.edits_before)
  leader = @leader else {
    @queue.push(@kept_waiting(pending, :no_leader))
    return
  }

  match pending.request.subject {
    :read(query) => @read(leader, pending, query)
    :save(cover) => @save(leader, pending, cover)
  }
}

fn Simulation.read(edit self, leader: Leader, take pending: Pending, take query: Query) {
  proved require @leader == leader, @knows_leader(), is_in_script(pending.request, @requests)
  proved require pending.request.subject == :read(query)
  proved require pending.request.edits_before <= @ledger.sent()

  // The reader gets an answer from the leader's latest edits, or else the leader holds one for it.
  spec node = (old @cluster).nodes[leader.id]
  spec asked = old pending
  claim @events.last() is some(timed) and @events == old @events + [timed] and match timed.event {
    :answered(request, :answer(answer), waits) =>
      Pending { request, waits } == asked and is_answer(answer, node.edits(), old query)
    :waiting(request, :copying(_)) => request == asked.request
      and @cluster.nodes[leader.id].held().last() is some(reply)
      and reply.ticket == request.ticket
      and is_answer(reply.answer, node.edits(), old query)
    else => false
  }

  // With resending, those take in every edit that's before the read in the script.
  claim if @ledger.resend {
    every number in 1..=asked.request.edits_before { is_among(node.edits(), old @ledger, number) }
  }

  prove if @ledger.resend {
    every number in 1..=asked.request.edits_before { is_among(node.edits(), @ledger, number) }
  } by {
    the_leader_has_all_that_was_sent(self, leader)
  }

  reading = @cluster.read(leader.id, pending.request.ticket, query) catch _ {
    panic("the leader is serving")
  }

  match take reading {
    :answered(reply) => @tell(pending.answered(:answer(reply.answer)))
    :held(dependency) => {
      needed = @ledger.try_id_at(@cluster.nodes[leader.id].replica.log, dependency)
      @held.push(@kept_waiting(pending, :copying(needed)))
    }
  }
}

fn Simulation.save(edit self, leader: Leader, take pending: Pending, cover: Cover) {
  proved require is_in_script(pending.request, @requests), pending.request.subject == :save(cover)
  proved require pending.request.edits_before <= @ledger.sent()

  // A save waits just while a covered edit has no fate, and the log is copied as far as the last
  // such edit. Any other is answered at once, and starts no copy.
  spec ledger = old @ledger
  spec log_size = (old @cluster).nodes[leader.id].replica.log.size
  spec asked = old pending
  claim @events.last() is some(timed) and @events == old @events + [timed] and match timed.event {
    :answered(request, :verdict(_), waits) =>
      Pending { request, waits } == asked and identical(@cluster, old @cluster)
    :waiting(request, :copying(id)) => request == asked.request
      and id.number == ledger.editors().awaited(cover)
      and id == ledger.last_try(id.number).id
      and ledger.latest[id.number - 1] >= ledger.settled
      and @cluster.nodes[leader.id].replica.log.size
        == max(log_size, ledger.last_try(id.number).position)
    else => false
  }

  needed = @ledger.awaited(cover) else {
    verdict = @ledger.verdict(cover)
    @tell(pending.answered(:verdict(verdict)))
    return
  }

  // The tries under way are those of the next edits after the ones with a fate.
  spec index = @ledger.settled + needed.id.number - 1 - @ledger.editors().fates.size
  prove @ledger.tries[index].id.number == needed.id.number

  @cluster.copy_through(leader.id, needed.position)
  @held.push(@kept_waiting(pending, :copying(needed.id)))
}

// Answers the held requests that are ready, and goes on holding the rest.
fn Simulation.answer_held(edit self, id: NodeId) {
  // Each reader gets the very answer that the leader held for it.
  spec node = (old @cluster).nodes[id]
  spec ready = node.held().filter(reply => reply.as_of <= node.replica.durable)
  spec told = without_verdicts(old @events).size
  claim passes_on(without_verdicts(@events)[told..], ready)
  claim @ledger.sent() == (old @ledger).sent()

  // The leader took the reads in the order that they're held, so its replies are in that order too.
  var replies = @cluster.release(id)
  replies.reverse()  // The next one is now at the end.
  candidates = @held.take()
  @held.reserve(candidates.size)
  for pending in take candidates {
    invariant replies.size <= ready.size
    invariant every i, reply in replies { reply == ready[ready.size - 1 - i] }
    invariant passes_on(without_verdicts(@events)[told..], ready[..ready.size - replies.size])

    if replies.last()?.ticket == pending.request.ticket {
      reply = replies.remove(replies.size - 1)
      prove pending.request.subject == :read(reply.query)
      prove @cluster.has_made_durable(@cluster.nodes[id].replica.log[..reply.as_of])
      @tell(pending.answered(:answer(reply.answer)))
    } else if pending.request.subject is :save(cover) and @ledger.awaited(cover) is none {
      verdict = @ledger.verdict(cover)
      @tell(pending.answered(:verdict(verdict)))
    } else {
      @held.push(pending)
    }
  }

  if not replies.is_empty() {
    panic("the leader answers only the reads that wait, in their order")
  }
}

// Tells that a request has to wait, and returns it with that wait added.
fn Simulation.kept_waiting(edit self, take pending: Pending, cause: Cause) -> Pending {
  claim result.request == (old pending).request

  @tell(:waiting(pending.request, cause))
  pending.waits.push(Wait { cause, since: @cluster.now })
  pending
}
