part of simulation

import /src/cluster { terms_never_fall, the_leader_is_up_to_date, what_is_durable_is_kept }
import ./history { last_term }

spec fn is_serving(cluster: Cluster, leader: Leader) -> Bool {
  leader.id < cluster.nodes.size
    and cluster.nodes[leader.id].serves(cluster.now)
    and cluster.nodes[leader.id].replica.term == leader.term
}

// Whether the leader, if there is one, still serves, and its takeover is in the ledger.
spec fn Simulation.knows_leader(self) -> Bool {
  if @leader is some(leader) {
    is_serving(@cluster, leader) and leader.term == last_term(@ledger.known)
  } else {
    true
  }
}

// Whether no edit waits to be sent to the leader, even if that has since stopped.
spec fn Simulation.has_sent_all(self) -> Bool {
  if @leader is some(leader) {
    leader.term == last_term(@ledger.known) and @ledger.sent() == @ledger.editors().edits.size
  } else {
    true
  }
}

// A durable log that has a place for one edit has that very edit, and its leader's earlier ones.
proof fn earlier_edit_is_in(cluster: Cluster, earlier: Try, later: Try, log: [Entry]) {
  require was_accepted(earlier, cluster), cluster.has_made_durable(log), later.has_place_in(log)
  claim if earlier.term == later.term and earlier.position <= later.position { earlier.is_in(log) }
}

// A log that has passed an edit by can only go on in later terms.
proof fn lost_edit_is_gone(cluster: Cluster, accepted: Try, passed: [Entry]) {
  require cluster.has_made_durable(passed), is_fate(:lost, accepted, passed)
  claim is_gone(cluster, accepted)

  what_is_durable_is_kept(cluster, passed)
  terms_never_fall(cluster)
}

// Whether a node's reply is to one of the script's reads, and is for the query that it asked.
spec fn is_reply_to_script(reply: Reply, requests: [Request]) -> Bool {
  requests.get(reply.ticket - 1)?.subject == :read(reply.query)
}

proof fn last_fate_is_true(simulation: Simulation, number: EditNumber) {
  require 1 <= number <= simulation.ledger.editors().fates.size

  spec accepted = simulation.ledger.last_try(number)
  spec known = simulation.ledger.known
  claim accepted.change == simulation.ledger.editors().edits[number - 1]
  claim match simulation.ledger.editors().fates[number - 1] {
    :durable => accepted.is_in(known) and is_safe(simulation.cluster, accepted)
    :lost => is_gone(simulation.cluster, accepted)
  }

  if simulation.ledger.editors().fates[number - 1] == :lost {
    lost_edit_is_gone(simulation.cluster, accepted, known)
  } else {
    what_is_durable_is_kept(simulation.cluster, known)
    earlier_edit_is_in(simulation.cluster, accepted, accepted, known)
  }
}

proof fn the_leader_has_all_that_was_sent(simulation: Simulation, leader: Leader) {
  require simulation.ledger.resend, simulation.leader == leader, simulation.knows_leader()

  spec edits = simulation.cluster.nodes[leader.id].edits()
  claim every number in 1..=simulation.ledger.sent() { is_among(edits, simulation.ledger, number) }

  prove every number in 1..=simulation.ledger.sent() {
    is_among(edits, simulation.ledger, number)
  } by {
    the_leader_has(simulation, leader, number)
  }
}

// The edit is either durable, or under way with this very leader.
proof fn the_leader_has(simulation: Simulation, leader: Leader, number: Int) {
  require simulation.ledger.resend, simulation.leader == leader, simulation.knows_leader()
  require 1 <= number <= simulation.ledger.sent()
  claim is_among(simulation.cluster.nodes[leader.id].edits(), simulation.ledger, number)

  ledger = simulation.ledger
  node = simulation.cluster.nodes[leader.id]
  accepted = ledger.last_try(number)
  if number <= ledger.editors().fates.size {
    last_fate_is_true(simulation, number)
    prove accepted.is_in(node.replica.log)
    prove node.edits()[accepted.position - 1] == accepted.change
  } else {
    index = ledger.settled + number - 1 - ledger.editors().fates.size
    prove ledger.tries[index].id.number == number
    prove ledger.tries[index] == accepted
    prove accepted.term == leader.term
    prove was_accepted(accepted, simulation.cluster)
  }
}
