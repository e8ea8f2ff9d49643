// What nodes say to each other.
import ./book { Edit, Position }

// A node's place in the cluster, from 0.
pub type NodeId = Size

// Each election begins a new term, which has at most one leader.
pub type Term = Size

// Milliseconds since the cluster started.
pub type Time = Size

// A leader opens its term with an entry that has no edit.
pub data Entry { term: Term, change: Edit? }

// Names a prefix of a log, by its length and the term of its last entry.
pub data Prefix { size: Position, term: Term }

pub data Message {
  from: NodeId,
  to: NodeId,
  term: Term,
  asked_at: Time,  // When the request was sent. A reply repeats its request's time.
  body: Body,
}

pub type Body =
  | poll(Prefix)       // Would you vote for a node with this log?
  | willing            // I would.
  | ask_vote(Prefix)   // Vote for me, a node with this log.
  | vote               // I've voted for you.
  | append(Batch)      // I lead this term. Store these entries, if there are any.
  | stored(Position)   // My disk has your log up to here.
  | missing(Position)  // I lack what comes before that batch. Start again after this position.
  | outdated           // Your term is over.

// A part of the leader's log, and how much of the log the leader knows to be durable.
pub data Batch { after: Prefix, entries: List<Entry>, durable: Position }

pub fn node_name(id: NodeId) -> Text { "n{id + 1}" }
