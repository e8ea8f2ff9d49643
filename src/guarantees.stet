// What holds of a cluster after any run of ticks, deliveries, crashes, edits and reads. Each answer
// comes from the durable part of a log (`is_durable_answer`), and no node gives that part up
// (`keeps_durable`). These claims say that no failover does either.
part of cluster

// What any node knows to be durable is on a majority of disks.
pub proof fn durable_is_on_a_majority(cluster: Cluster, id: NodeId) {
  require id < cluster.nodes.size

  spec known = cluster.nodes[id].replica
  claim 2 * cluster.nodes.count(each => begins(known.log, known.durable, each.replica.log))
    > cluster.nodes.size

  prove every commit: Commit {
    if covers(cluster.history, commit, known.log, known.durable, known.term) {
      2 * cluster.nodes.count(each => begins(known.log, known.durable, each.replica.log))
        > cluster.nodes.size
    }
  } by {
    holders_outnumber(cluster, commit, known.log, known.durable, known.term)
  }
}

// Whoever leads that node's term, or any later one, has all of it.
pub proof fn no_failover_loses_what_is_durable(cluster: Cluster, id: NodeId, leader: NodeId) {
  require id < cluster.nodes.size, leader < cluster.nodes.size

  spec known = cluster.nodes[id].replica
  spec leading = cluster.nodes[leader].replica
  claim if leading.role == :leader and leading.term >= known.term {
    begins(known.log, known.durable, leading.log)
  }

  if leading.role == :leader and leading.term >= known.term {
    leader_has_durable(cluster.history, known.log, known.durable, known.term, leading.term)
  }
}

// While a leader's lease runs, nobody has been elected since, and no other node's lease runs.
pub proof fn one_node_leads_at_a_time(cluster: Cluster, leader: NodeId) {
  require leader < cluster.nodes.size, cluster.nodes[leader].replica.leads(cluster.now)

  claim every id in 0..cluster.nodes.size {
    id == leader or not cluster.nodes[id].replica.leads(cluster.now)
  }

  prove every id in 0..cluster.nodes.size {
    if cluster.nodes[id].replica.leads(cluster.now) { id == leader }
  } by {
    is_latest_leader(cluster, leader, cluster.nodes[id].replica.term)

    // Each would be the latest, so they'd share a term, and a term has one leader.
    is_latest_leader(cluster, id, cluster.nodes[leader].replica.term)
  }
}

// The node that leads has all that any node knows to be durable. Once it serves, it knows so too.
pub proof fn the_leader_is_up_to_date(cluster: Cluster, leader: NodeId) {
  require leader < cluster.nodes.size

  spec leading = cluster.nodes[leader].replica
  claim if leading.leads(cluster.now) {
    every each in cluster.nodes { knows_as_much(leading, each.replica) }
  }

  if not leading.leads(cluster.now) { return }
  prove every term: Term {
    if cluster.history.reigns.has(term) { term <= leading.term }
  } by {
    is_latest_leader(cluster, leader, term)
  }

  prove every each in cluster.nodes { knows_as_much(leading, each.replica) } by {
    latest_leader_knows(
      cluster.history, leading, each.replica.log, each.replica.durable, each.replica.term,
    )
  }
}

spec fn knows_as_much(leader: Replica, other: Replica) -> Bool {
  begins(other.log, other.durable, leader.log)
    and (not leader.has_taken_over() or other.durable <= leader.durable)
}

// No two nodes disagree about an entry that both know to be durable.
pub proof fn there_is_one_durable_log(cluster: Cluster, a: NodeId, b: NodeId) {
  require a < cluster.nodes.size, b < cluster.nodes.size

  spec first = cluster.nodes[a].replica
  spec second = cluster.nodes[b].replica
  claim begins(first.log, min(first.durable, second.durable), second.log)

  // The two majorities share a node, whose log starts with both.
  durable_is_on_a_majority(cluster, a)
  durable_is_on_a_majority(cluster, b)
}

// A node that has one of a leader's entries has all that came before it in that leader's log, in
// the same order. `log_of` is that log, which only grows, and is kept after its leader has gone.
pub proof fn survivors_are_a_prefix(cluster: Cluster, id: NodeId, index: Size) {
  require id < cluster.nodes.size, index < cluster.nodes[id].replica.log.size

  spec holder = cluster.nodes[id].replica
  claim begins(holder.log, index + 1, cluster.history.log_of(holder.log[index].term))
  claim if holder.role == :leader { holder.log == cluster.history.log_of(holder.term) }
}

// If a node has anything of a leader's at the place where that leader accepted an edit, it has that
// very edit, and each one that the leader accepted before it, in its own place.
pub proof fn survivors_are_what_was_accepted(
  cluster: Cluster,
  id: NodeId,
  index: Size,
  position: Position,
  entry: Entry,
) {
  require id < cluster.nodes.size, cluster.has_accepted(position, entry)

  spec log = cluster.nodes[id].replica.log
  claim if position <= index + 1 <= log.size and log[index].term == entry.term {
    log[position - 1] == entry
  }

  // Up to that index, this log is the leader's.
  if index < log.size { survivors_are_a_prefix(cluster, id, index) }
}

// Whether a log is on a majority of disks and starts the log of whoever leads, and no node takes
// anything else to be durable in its place.
pub spec fn Cluster.keeps(self, log: [Entry]) -> Bool {
  2 * @nodes.count(each => begins(log, log.size, each.replica.log)) > @nodes.size
    and every each in @nodes { honors(each.replica, log, @now) }
}

spec fn honors(replica: Replica, log: [Entry], now: Time) -> Bool {
  begins(log, min(log.size, replica.durable), replica.log)
    and if replica.leads(now) { begins(log, log.size, replica.log) } else { true }
}

pub proof fn what_is_durable_is_kept(cluster: Cluster, log: [Entry]) {
  require cluster.has_made_durable(log)

  claim cluster.keeps(log)

  id = cluster.nodes.find_where(
    each => log.size <= each.replica.durable and begins(log, log.size, each.replica.log)
  ) else never
  known = cluster.nodes[id].replica
  durable_is_on_a_majority(cluster, id)
  prove cluster.nodes.count(each => begins(known.log, known.durable, each.replica.log))
    <= cluster.nodes.count(each => begins(log, log.size, each.replica.log))
  prove every other in 0..cluster.nodes.size {
    honors(cluster.nodes[other].replica, log, cluster.now)
  } by {
    there_is_one_durable_log(cluster, id, other)
    the_leader_is_up_to_date(cluster, other)
  }
}

// Along any log, the terms are in order.
pub proof fn terms_never_fall(cluster: Cluster) {
  claim every each in cluster.nodes { has_rising_terms(each.replica.log) }
}
