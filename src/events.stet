// What a simulation tells of as it runs.
import ./book { Answer, Query }
import ./editors { EditNumber, Fate }
import ./ledger { Accepted }
import ./messages { NodeId, Term, Time }
import ./node { Ticket }
import ./script { Percent }

pub type Cause = copying(EditNumber) | no_leader

// A wait lasts until the read's next wait, or until its answer.
pub data Wait { cause: Cause, since: Time }

// Reads are numbered from 1, in the order that they're asked.
pub data Read {
  number: Ticket,
  query: Query,
  edits_before: Size = 0,  // How many edits are before it in the script.
  waits: List<Wait> = [],
}

pub type Event =
  | elected(NodeId, Term)
  | stopped_leading(NodeId)
  | accepted(Accepted)
  | settled(Accepted, Fate)
  | waiting(Ticket, Query, Cause)
  | answered(Read, Answer)
  | crashed(List<NodeId>)
  | restarted(List<NodeId>)
  | isolated(List<NodeId>)
  | healed
  | loss(Percent)
  | script_ended

pub data Timed { at: Time, event: Event }
