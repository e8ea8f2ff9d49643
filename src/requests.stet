// Reads and saves. Both are requests, which wait in one order until a leader can answer them.
import ./book { Answer, Query }
import ./editors { Cover, Verdict }
import ./ledger { TryId }
import ./messages { Time }
import ./node { Ticket }

pub data Request {
  ticket: Ticket,      // Its place among all of the script's requests, from 1.
  number: Size,        // Its place among those of its own kind, as in r2 or s1.
  edits_before: Size,  // How many edits are before it in the script.
  subject: Subject,
}

pub type Subject = read(Query) | save(Cover)

// A read gets an answer, and a save gets a verdict.
pub type Outcome = answer(Answer) | verdict(Verdict)

pub type Cause = copying(TryId) | no_leader

// A wait lasts until its request's next wait, or until the request is answered.
pub data Wait { cause: Cause, since: Time }
