// What the events of a run, and so its report, mean for the nodes' logs. Here each try of an edit
// counts as an edit of its own, except where a comment speaks of the script's edits or of tries.
part of simulation

// Whether what an event says of an edit or an answer is true of the cluster. It then stays true.
spec fn is_borne_out(event: Event, cluster: Cluster) -> Bool {
  match event {
    :accepted(accepted) => was_accepted(accepted, cluster)
    :settled(accepted, fate) => was_accepted(accepted, cluster) and any log: List<Entry> {
      cluster.has_made_durable(log) and is_fate(fate, accepted, log)
    }
    :answered(request, :answer(answer), _) => request.subject is :read(query)
      and any log: List<Entry> {
        cluster.has_made_durable(log) and is_answer(answer, log.map(entry => entry.change), query)
      }
    else => true
  }
}

spec fn was_accepted(accepted: Try, cluster: Cluster) -> Bool {
  cluster.has_accepted(accepted.position, accepted.entry())
}

// Whether a save is told the right answer for what it covered when the script asked.
spec fn is_right_for_save(event: Event, requests: [Request], editors: Editors) -> Bool {
  :answered(request, :verdict(verdict), _) = event else return true
  is_in_script(request, requests)
    and request.subject is :save(cover)
    and editors.is_verdict(verdict, cover)
}

// Whether this is one of the script's requests, just as it was asked.
spec fn is_in_script(request: Request, requests: [Request]) -> Bool {
  1 <= request.ticket <= requests.size and requests[request.ticket - 1] == request
}

// Whether a request, if it's a save, covers the edits that are before it in the script.
spec fn has_true_cover(request: Request, editors: Editors) -> Bool {
  :save(cover) = request.subject else return true
  editors.is_cover(cover) and cover.edits_before == request.edits_before
}

// Whether the script's requests are the earlier ones and then this, which follows all its edits.
spec fn Simulation.has_added(self, earlier: [Request], subject: Subject) -> Bool {
  @requests.last() is some(last)
    and @requests == earlier + [last]
    and last.subject == subject
    and last.number == (if subject is :read(_) { @read_count } else { @save_count })
    and last.edits_before == @ledger.editors().edits.size
}

// Whether a leader's edits have this one of the script's, in the place of its last try.
spec fn is_among(edits: [Edit?], ledger: Ledger, number: Int) -> Bool {
  1 <= number <= ledger.latest.size
    and 1 <= ledger.last_try(number).position <= edits.size
    and edits[ledger.last_try(number).position - 1] == ledger.editors().edits[number - 1]
}

// Between steps, the simulator knows who leads, and that node has been sent every edit so far.
pub spec fn Simulation.is_caught_up(self) -> Bool { @knows_leader() and @has_sent_all() }

// The edits whose fates these events tell of.
spec fn told_of(events: [Timed]) -> [Try] {
  events.filter_map(timed => if timed.event is :settled(accepted, _) { accepted } else { none })
}

spec fn without_verdicts(events: [Timed]) -> [Timed] {
  events.filter(timed => timed.event is not :answered(_, :verdict(_), _))
}

// Whether these events give just these answers, each to the read that it's for.
spec fn passes_on(events: [Timed], replies: [Reply]) -> Bool {
  events.size == replies.size and every i, reply in replies {
    events[i].event is :answered(request, :answer(answer), _)
      and request.ticket == reply.ticket
      and answer == reply.answer
  }
}

// Whether the run has told of this fate, at any time up to now.
pub spec fn Simulation.has_told(self, accepted: Try, fate: Fate) -> Bool {
  any timed in @returned { timed.event == :settled(accepted, fate) }
}

// Each answer that a reader has had is right for a durable log, which is still on a majority of
// disks, and starts the log of whoever leads.
pub proof fn what_was_read_stays(
  simulation: Simulation,
  request: Request,
  answer: Answer,
  waits: List<Wait>,
) {
  require any timed in simulation.returned {
    timed.event == :answered(request, :answer(answer), waits)
  }

  claim is_borne_out(:answered(request, :answer(answer), waits), simulation.cluster)
  claim every log: List<Entry> {
    if simulation.cluster.has_made_durable(log) { simulation.cluster.keeps(log) }
  } by {
    what_is_durable_is_kept(simulation.cluster, log)
  }
}

// An edit that was called durable is on a majority of disks, and in the log of whoever leads.
pub proof fn a_durable_edit_stays(simulation: Simulation, accepted: Try) {
  require simulation.has_told(accepted, :durable)

  claim is_safe(simulation.cluster, accepted)

  prove every log: List<Entry> {
    if simulation.cluster.has_made_durable(log) and is_fate(:durable, accepted, log) {
      is_safe(simulation.cluster, accepted)
    }
  } by {
    what_is_durable_is_kept(simulation.cluster, log)
    earlier_edit_is_in(simulation.cluster, accepted, accepted, log)
  }
}

spec fn is_safe(cluster: Cluster, accepted: Try) -> Bool {
  2 * cluster.nodes.count(each => accepted.is_in(each.replica.log)) > cluster.nodes.size
    and every each in cluster.nodes {
      if each.replica.leads(cluster.now) { accepted.is_in(each.replica.log) }
    }
}

// An edit that was called lost isn't in the log of whoever leads, and never becomes durable.
// Every answer comes from a durable log, so no reader is shown it, before or after.
pub proof fn a_lost_edit_is_gone(simulation: Simulation, accepted: Try) {
  require simulation.has_told(accepted, :lost)

  claim is_gone(simulation.cluster, accepted)

  prove every passed: List<Entry> {
    if simulation.cluster.has_made_durable(passed) and is_fate(:lost, accepted, passed) {
      is_gone(simulation.cluster, accepted)
    }
  } by {
    lost_edit_is_gone(simulation.cluster, accepted, passed)
  }
}

spec fn is_gone(cluster: Cluster, accepted: Try) -> Bool {
  (every each in cluster.nodes {
    if each.replica.leads(cluster.now) { not accepted.has_place_in(each.replica.log) }
  })
    and every log: List<Entry> {
      if cluster.has_made_durable(log) { not accepted.has_place_in(log) }
    }
}

// If one of a leader's edits is called durable, none that it accepted before is called lost.
pub proof fn losses_leave_no_gap(simulation: Simulation, earlier: Try, later: Try) {
  require simulation.has_told(later, :durable), simulation.has_told(earlier, :lost)

  claim earlier.term != later.term or earlier.id.number > later.id.number

  prove told_of(simulation.returned).has(earlier), told_of(simulation.returned).has(later)

  a_lost_edit_is_gone(simulation, earlier)
  prove every log: List<Entry> {
    if simulation.cluster.has_made_durable(log) and is_fate(:durable, later, log) {
      earlier.term != later.term or earlier.position > later.position
    }
  } by {
    // A durable log with the later edit would have the earlier one too, and that's gone.
    earlier_edit_is_in(simulation.cluster, earlier, later, log)
  }
}

// Once a save is told `saved`, each edit that it covered is on a majority of disks, and in the log
// of whoever leads. It's told that a section is lost just if that section's covered edit is gone.
pub proof fn a_save_is_told_the_truth(
  simulation: Simulation,
  request: Request,
  cover: Cover,
  verdict: Verdict,
  waits: List<Wait>,
  section: Text,
) {
  require request.subject == :save(cover)
  require any timed in simulation.returned {
    timed.event == :answered(request, :verdict(verdict), waits)
  }

  spec ledger = simulation.ledger
  spec number = ledger.editors().covered(cover, section)
  claim if verdict is :lost(sections) and sections.has(section) {
    number > 0 and is_gone(simulation.cluster, ledger.last_try(number))
  } else {
    number == 0 or is_safe(simulation.cluster, ledger.last_try(number))
  }

  claim number == 0 or ledger.last_try(number).change == ledger.editors().edits[number - 1]

  // With resending, no save fails.
  claim not ledger.resend or verdict is not :lost(_)

  prove ledger.editors().is_verdict(verdict, cover)
  prove if verdict is :lost(sections) { sections.has(sections[0]) }
  if number > 0 { last_fate_is_true(simulation, number) }
}

// With resending, each edit that has a last fate was called durable. Once a run has ended, that's
// every edit in the script.
pub proof fn every_resent_edit_is_durable(simulation: Simulation, number: EditNumber) {
  require simulation.ledger.resend, simulation.events.is_empty()
  require 1 <= number <= simulation.ledger.editors().fates.size

  claim simulation.has_told(simulation.ledger.last_try(number), :durable)

  accepted = simulation.ledger.last_try(number)
  if simulation.has_told(accepted, :lost) { a_lost_edit_is_gone(simulation, accepted) }
}

// Only an edit's last try is called durable, and it has the script's wording.
pub proof fn an_edit_is_durable_once(simulation: Simulation, accepted: Try) {
  require simulation.has_told(accepted, :durable)

  spec ledger = simulation.ledger
  claim ledger.editors().has_fate(accepted.id.number, :durable)
  claim accepted == ledger.last_try(accepted.id.number)
  claim accepted.change == ledger.editors().edits[accepted.id.number - 1]

  prove told_of(simulation.returned).has(accepted)
  if is_fate(:lost, accepted, ledger.known) {
    lost_edit_is_gone(simulation.cluster, accepted, ledger.known)
  }
}

// Old wording never overwrites newer, since durable edits are in the log in the script's order.
pub proof fn durable_edits_keep_their_order(simulation: Simulation, earlier: Try, later: Try) {
  require simulation.has_told(earlier, :durable), simulation.has_told(later, :durable)

  claim (earlier.id.number < later.id.number) == (earlier.position < later.position)

  an_edit_is_durable_once(simulation, earlier)
  an_edit_is_durable_once(simulation, later)
}
