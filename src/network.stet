// The simulated network, which decides when each message arrives, if it ever does.
import random
import ./cluster { Cluster }
import ./messages { Message, NodeId }
import ./script { Percent }

const min_delay_ms = 2
const max_delay_ms = 10

pub type Network {
  rng: random.Rng,
  pub loss: Percent = 0,
  pub isolated: List<NodeId> = [],  // These can reach each other, but none of the rest.
}

pub fn Network.new(seed: Int) -> Network { Network { rng: random.new(seed) } }

// Delivers or loses each message whose time has come. It's called once in each millisecond.
pub fn Network.carry(edit self, edit cluster: Cluster) {
  claim cluster.follows(old cluster), cluster.holds_no_more_than(old cluster)

  for at in reverse 0..cluster.in_flight.size {
    age = cluster.now - cluster.in_flight[at].posted_at
    if age < min_delay_ms or (age < max_delay_ms and @rng.below(3) != 0) { continue }
    if @connects(cluster.in_flight[at].message) and @rng.below(100) >= @loss { cluster.deliver(at) }
    cluster.discard(at)
  }
}

fn Network.connects(self, message: Message) -> Bool {
  @isolated.has(message.from) == @isolated.has(message.to)
}
