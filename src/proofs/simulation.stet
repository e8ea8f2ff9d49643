part of simulation

import /src/cluster { terms_never_fall, what_is_durable_is_kept }

// A durable log that has a place for one edit has that very edit, and its leader's earlier ones.
proof fn earlier_edit_is_in(cluster: Cluster, earlier: Accepted, later: Accepted, log: [Entry]) {
  require was_accepted(earlier, cluster), cluster.has_made_durable(log), later.has_place_in(log)
  claim if earlier.term == later.term and earlier.position <= later.position { earlier.is_in(log) }
}

// A log that has passed an edit by can only go on in later terms.
proof fn lost_edit_is_gone(cluster: Cluster, accepted: Accepted, passed: [Entry]) {
  require cluster.has_made_durable(passed), is_fate(:lost, accepted, passed)
  claim is_gone(cluster, accepted)

  what_is_durable_is_kept(cluster, passed)
  terms_never_fall(cluster)
}

// Whether this is what the read with this number asked.
spec fn is_asked(queries: [Query], number: Ticket, query: Query) -> Bool {
  1 <= number <= queries.size and queries[number - 1] == query
}

spec fn is_known(queries: [Query], request: Request) -> Bool {
  if request is :ask(asked) { is_asked(queries, asked.number, asked.query) } else { true }
}

// The simulator and the nodes agree on what each waiting read asked.
spec fn agree_on_reads(
  queries: [Query],
  queue: [Request],
  held: Map<Ticket, Read>,
  cluster: Cluster,
) -> Bool {
  (every request in queue { is_known(queries, request) })
    and (every number, asked in held {
      asked.number == number and is_asked(queries, number, asked.query)
    })
    and every each in cluster.nodes {
      every reply in each.held() { is_asked(queries, reply.ticket, reply.query) }
    }
}
