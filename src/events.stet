// What a simulation tells of as it runs.
import ./editors { Fate }
import ./ledger { Try }
import ./messages { NodeId, Term, Time }
import ./requests { Cause, Outcome, Request, Wait }
import ./script { Percent }

pub type Event =
  | elected(NodeId, Term)
  | stopped_leading(NodeId)
  | accepted(Try)
  | settled(Try, Fate)
  | waiting(Request, Cause)
  | answered(Request, Outcome, List<Wait>)
  | crashed(List<NodeId>)
  | restarted(List<NodeId>)
  | isolated(List<NodeId>)
  | healed
  | loss(Percent)
  | script_ended

pub data Timed { at: Time, event: Event }
