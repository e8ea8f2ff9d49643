// Returns who leads a new cluster of three after a second on this network.
fn leader_on(take network: Network) -> NodeId? {
  var cluster = Cluster.new(3, copy_delay_ms: 100)
  for _ in 0..1000 {
    cluster.tick()
    network.carry(edit cluster)
    expect cluster.in_flight.all(parcel => cluster.now - parcel.posted_at < max_delay_ms)
  }

  cluster.leader()
}

test "messages arrive in time, unless they're lost or cross a split" (seed: Int) {
  expect leader_on(Network.new(seed)) == 0
  expect leader_on(Network { ..Network.new(seed), isolated: [0] }) == 1
  expect leader_on(Network { ..Network.new(seed), isolated: [1, 2] }) == 1
  expect leader_on(Network { ..Network.new(seed), loss: 100 }) is none
}

// Sends one message to each of 100 nodes, and returns how long each that arrived took.
fn arrivals(edit network: Network) -> List<Int> {
  var cluster = Cluster.new(101, copy_delay_ms: 100)
  while cluster.in_flight.is_empty() { cluster.tick() }
  sent_at = cluster.now

  var delays = List<Int>()
  while cluster.in_flight.any(parcel => parcel.posted_at == sent_at) {
    network.carry(edit cluster)
    for parcel in cluster.in_flight {
      is_reply = parcel.posted_at == cluster.now and parcel.message.to == 0
      if is_reply and parcel.message.asked_at == sent_at { delays.push(cluster.now - sent_at) }
    }

    cluster.tick()
  }

  delays
}

test "a split stops messages in both directions" {
  (isolated, expected): (List<NodeId>, Int) = each(([0], 0), ([1, 2], 98), ([0, 1, 2], 2))
  var network = Network { ..Network.new(1), isolated }
  expect arrivals(edit network).size == expected
}

test "a message takes 2ms to 10ms, and the share that's lost is the one that was set" {
  loss = each(0, 20, 90)
  var network = Network { ..Network.new(1), loss }
  var delays = List<Int>()
  for _ in 0..20 { delays.append(arrivals(edit network)) }
  expect delays.min() == 2 and delays.max() == 10

  // Chance moves the count by about 20, unless nothing is lost.
  expect (delays.size - 20 * (100 - loss)).abs() <= if loss == 0 { 0 } else { 60 }
}
