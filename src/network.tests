// Returns who leads a new cluster of three after a second on this network.
fn leader_on(take network: Network) -> NodeId? {
  var cluster = Cluster.new(3, copy_delay_ms: 100)
  for _ in 0..1000 {
    cluster.tick()
    network.carry(edit cluster)
    expect cluster.in_flight.all(parcel => cluster.now - parcel.posted_at < max_delay_ms)
  }

  cluster.leader()
}

test "messages arrive in time, unless they're lost or cross a split" (seed: Int) {
  expect leader_on(Network.new(seed)) == 0
  expect leader_on(Network { ..Network.new(seed), isolated: [0] }) == 1
  expect leader_on(Network { ..Network.new(seed), isolated: [1, 2] }) == 1
  expect leader_on(Network { ..Network.new(seed), loss: 100 }) is none
}
