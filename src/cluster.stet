// The nodes, their clock and the messages between them. Whoever drives a cluster chooses what
// happens next, so a message may arrive late, out of order, twice or never.
import ./book { Edit, Position, Query }
import ./messages { Message, NodeId, Time }
import ./node { Node, Reading, Reply, Ticket }
import ./replica { ClusterSize }

pub data Parcel { message: Message, posted_at: Time }

pub type Cluster {
  pub readonly now: Time = 0,
  pub readonly nodes: List<Node>,
  pub readonly is_up: List<Bool>,
  pub readonly in_flight: List<Parcel> = [],
}

pub fn Cluster.new(size: ClusterSize, copy_delay_ms: Size) -> Cluster {
  Cluster {
    nodes: List.filled_by(size, id => Node.new(id, size, copy_delay_ms)),
    is_up: List.filled(size, true),
  }
}

pub fn Cluster.leader(self) -> NodeId? { @nodes.find_where(each => each.serves(@now)) }

// Lets a millisecond pass, and posts whatever the nodes have to send.
pub fn Cluster.tick(edit self) {
  @now += 1
  for id in 0..@nodes.size {
    if @is_up[id] { @wake(id) }
  }
}

fn Cluster.wake(edit self, id: NodeId) {
  @nodes[id].tick(@now)
  for message in @nodes[id].requests(@now) { @in_flight.push(Parcel { message, posted_at: @now }) }
}

// Hands a message to its node, if that's up. It stays in flight until it's discarded.
pub fn Cluster.deliver(edit self, at: Size) {
  message = @in_flight[at].message
  if not @is_up[message.to] { return }
  reply = @nodes[message.to].receive(@now, message) else return
  @in_flight.push(Parcel { message: reply, posted_at: @now })
}

// Removes a message, and moves the last one into its place.
pub fn Cluster.discard(edit self, at: Size) { _ = @in_flight.swap_remove(at) }

pub fn Cluster.crash(edit self, id: NodeId) {
  @nodes[id].restart(@now)
  @is_up[id] = false
}

// Starts a node that's down. One that's up loses its memory first, as in a crash.
pub fn Cluster.restart(edit self, id: NodeId) {
  @nodes[id].restart(@now)
  @is_up[id] = true
}

pub fn Cluster.accept(edit self, id: NodeId, take change: Edit) -> Position {
  @nodes[id].accept(@now, change)
}

pub fn Cluster.read(edit self, id: NodeId, ticket: Ticket, take query: Query) -> Reading {
  @nodes[id].read(@now, ticket, query)
}

pub fn Cluster.release(edit self, id: NodeId) -> List<Reply> { @nodes[id].release() }

pub fn Cluster.copy_all(edit self, id: NodeId) { @nodes[id].copy_all(@now) }
