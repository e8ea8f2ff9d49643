// What the events of a run, and so its report, mean for the nodes' logs.
part of simulation

// Whether what an event says of an edit or an answer is true of the cluster. It then stays true.
spec fn is_borne_out(event: Event, cluster: Cluster) -> Bool {
  match event {
    :accepted(accepted) => was_accepted(accepted, cluster)
    :settled(accepted, fate) => was_accepted(accepted, cluster) and any log: List<Entry> {
      cluster.has_made_durable(log) and is_fate(fate, accepted, log)
    }
    :answered(asked, answer) => any log: List<Entry> {
      cluster.has_made_durable(log)
        and is_answer(answer, log.map(entry => entry.change), asked.query)
    }
    else => true
  }
}

spec fn was_accepted(accepted: Accepted, cluster: Cluster) -> Bool {
  cluster.has_accepted(accepted.position, accepted.entry())
}

// The edits whose fates these events tell of.
spec fn told_of(events: [Timed]) -> [Accepted] {
  events.filter_map(timed => if timed.event is :settled(accepted, _) { accepted } else { none })
}

// Whether these events, apart from the answers to saves, give just these answers to their reads.
spec fn passes_on(events: [Timed], replies: [Reply]) -> Bool {
  given = events.filter(timed => timed.event is not :save_answered(_, _))
  given.size == replies.size and every i, reply in replies {
    given[i].event is :answered(asked, answer)
      and asked.number == reply.ticket
      and answer == reply.answer
  }
}

// Whether the run has told of this fate, at any time up to now.
pub spec fn Simulation.has_told(self, accepted: Accepted, fate: Fate) -> Bool {
  any timed in @returned { timed.event == :settled(accepted, fate) }
}

// Each answer that a reader has had is right for a durable log, which is still on a majority of
// disks, and starts the log of whoever leads.
pub proof fn what_was_read_stays(simulation: Simulation, asked: Read, answer: Answer) {
  require any timed in simulation.returned { timed.event == :answered(asked, answer) }

  claim is_borne_out(:answered(asked, answer), simulation.cluster)
  claim every log: List<Entry> {
    if simulation.cluster.has_made_durable(log) { simulation.cluster.keeps(log) }
  } by {
    what_is_durable_is_kept(simulation.cluster, log)
  }
}

// An edit that was called durable is on a majority of disks, and in the log of whoever leads.
pub proof fn a_durable_edit_stays(simulation: Simulation, accepted: Accepted) {
  require simulation.has_told(accepted, :durable)

  spec nodes = simulation.cluster.nodes
  claim 2 * nodes.count(each => accepted.is_in(each.replica.log)) > nodes.size
  claim every each in nodes {
    if each.replica.leads(simulation.cluster.now) { accepted.is_in(each.replica.log) }
  }

  prove every log: List<Entry> {
    if simulation.cluster.has_made_durable(log) and is_fate(:durable, accepted, log) {
      2 * nodes.count(each => accepted.is_in(each.replica.log)) > nodes.size
        and every each in nodes {
          if each.replica.leads(simulation.cluster.now) { accepted.is_in(each.replica.log) }
        }
    }
  } by {
    what_is_durable_is_kept(simulation.cluster, log)
    earlier_edit_is_in(simulation.cluster, accepted, accepted, log)
  }
}

// An edit that was called lost isn't in the log of whoever leads, and never becomes durable.
// Every answer comes from a durable log, so no reader is shown it, before or after.
pub proof fn a_lost_edit_is_gone(simulation: Simulation, accepted: Accepted) {
  require simulation.has_told(accepted, :lost)

  claim is_gone(simulation.cluster, accepted)

  prove every passed: List<Entry> {
    if simulation.cluster.has_made_durable(passed) and is_fate(:lost, accepted, passed) {
      is_gone(simulation.cluster, accepted)
    }
  } by {
    lost_edit_is_gone(simulation.cluster, accepted, passed)
  }
}

spec fn is_gone(cluster: Cluster, accepted: Accepted) -> Bool {
  (every each in cluster.nodes {
    if each.replica.leads(cluster.now) { not accepted.has_place_in(each.replica.log) }
  })
    and every log: List<Entry> {
      if cluster.has_made_durable(log) { not accepted.has_place_in(log) }
    }
}

// If one of a leader's edits is called durable, none that it accepted before is called lost.
pub proof fn losses_leave_no_gap(simulation: Simulation, earlier: Accepted, later: Accepted) {
  require simulation.has_told(later, :durable), simulation.has_told(earlier, :lost)

  claim earlier.term != later.term or earlier.number > later.number

  prove told_of(simulation.returned).has(earlier), told_of(simulation.returned).has(later)

  a_lost_edit_is_gone(simulation, earlier)
  prove every log: List<Entry> {
    if simulation.cluster.has_made_durable(log) and is_fate(:durable, later, log) {
      earlier.term != later.term or earlier.position > later.position
    }
  } by {
    // A durable log with the later edit would have the earlier one too, and that's gone.
    earlier_edit_is_in(simulation.cluster, earlier, later, log)
  }
}
