// What a simulation tells of as it runs.
import ./book { Answer, Query }
import ./editors { Cover, Fate, Verdict }
import ./ledger { Try, TryId }
import ./messages { NodeId, Term, Time }
import ./node { Ticket }
import ./script { Percent }

pub type Cause = copying(TryId) | no_leader

// A wait lasts until the next wait of its read or save, or until the answer.
pub data Wait { cause: Cause, since: Time }

// Reads are numbered from 1, in the order that they're asked.
pub data Read {
  number: Ticket,
  query: Query,
  edits_before: Size = 0,  // How many edits are before it in the script.
  waits: List<Wait> = [],
}

// Saves are numbered from 1 too, apart from reads.
pub type SaveNumber = Size

pub data Save {
  number: SaveNumber,
  cover: Cover,
  reads_before: Size = 0,  // How many reads are before it in the script.
  waits: List<Wait> = [],
}

pub type Event =
  | elected(NodeId, Term)
  | stopped_leading(NodeId)
  | accepted(Try)
  | settled(Try, Fate)
  | waiting(Ticket, Query, Cause)
  | answered(Read, Answer)
  | save_waiting(SaveNumber, Text?, Cause)
  | save_answered(Save, Verdict)
  | crashed(List<NodeId>)
  | restarted(List<NodeId>)
  | isolated(List<NodeId>)
  | healed
  | loss(Percent)
  | script_ended

pub data Timed { at: Time, event: Event }
