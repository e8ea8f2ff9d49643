// What a script's faults, and their repairs, do to the nodes and the network.
import ./cluster { Cluster }
import ./events { Event }
import ./messages { NodeId }
import ./network { Network }
import ./script { Fault, Target }

// Returns the event that tells of it.
pub fn carry_out(
  fault: Fault,
  leader: NodeId?,
  edit cluster: Cluster,
  edit network: Network,
) -> Event {
  claim cluster.follows(old cluster), cluster.holds_no_more_than(old cluster)
  claim result is :crashed(_) | :restarted(_) | :isolated(_) | :healed | :loss(_)

  match fault {
    :crash(targets) => {
      ids = chosen(targets, leader, cluster).filter(id => cluster.is_up[id])
      for id in ids { cluster.crash(id) }
      :crashed(ids)
    }
    :restart(targets) => {
      ids = chosen(targets, leader, cluster).filter(id => not cluster.is_up[id])
      for id in ids { cluster.restart(id) }
      :restarted(ids)
    }
    :isolate(targets) => {
      network.isolated = chosen(targets, leader, cluster)
      :isolated(network.isolated)
    }
    :heal => {
      network.isolated = []
      :healed
    }
    :loss(percent) => {
      network.loss = percent
      :loss(percent)
    }
  }
}

pub fn mend_all(edit cluster: Cluster, edit network: Network) {
  claim cluster.follows(old cluster), cluster.holds_no_more_than(old cluster)

  for repair in [Fault.restart([:all]), :heal, :loss(0)] {
    _ = carry_out(repair, none, edit cluster, edit network)
  }
}

fn chosen(targets: [Target], leader: NodeId?, cluster: Cluster) -> List<NodeId> {
  var ids = List<NodeId>()
  for id in 0..cluster.nodes.size {
    if targets.has(:all) or targets.has(:node(id)) or (leader == id and targets.has(:leader)) {
      ids.push(id)
    }
  }

  ids
}
