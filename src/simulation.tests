import ./ledger { EditNumber }
import ./script { parse_line }

data Outcome { lost: List<EditNumber> = [], reads: List<(Answer, List<Cause>)> = [] }

// Plays steps that are separated by semicolons.
fn outcome_of(script: Str, size: ClusterSize = 3) -> Outcome {
  var simulation = Simulation.new(size, copy_delay_ms: 500, seed: 1), told = List<Timed>()
  for line in script.split(';') {
    told.append(simulation.play(parse_line(line, size) else panic("there's a step")))
  }

  var outcome = Outcome {}
  for Timed { event, .. } in told + simulation.finish() {
    if event is :settled(accepted, :lost) { outcome.lost.push(accepted.number) }
    if event is :answered(asked, answer) {
      outcome.reads.push((answer, asked.waits.map(wait => wait.cause)))
    }
  }

  outcome
}

test "a crash loses the unread edits that came after the last one to be read" {
  script = "edit a 1; edit b 2; edit c 3; read b; wait 50ms; crash leader; wait 1s; contents"
  expect outcome_of(script, each(3, 4, 5))
    == Outcome { lost: [3], reads: [(:text("2"), [:copying(2)]), (:names(["a", "b"]), [])] }
}

test "what was read survives the loss of every node's memory" {
  script = "edit a 1; read a; wait 50ms; edit a 2; crash all; restart all; wait 1s; read a"
  expect outcome_of(script, each(1, 2, 3))
    == Outcome { lost: [2], reads: [(:text("1"), [:copying(1)]), (:text("1"), [])] }
}

test "what was durable under one leader isn't waited for again under the next" {
  expect outcome_of("edit a 1; read a; wait {each(7..30)}ms; crash leader; read a")
    == Outcome { reads: [(:text("1"), [:copying(1)]), (:text("1"), [:no_leader])] }
}

test "an edit that nobody reads is copied in time" {
  expect outcome_of("edit a 1; wait 600ms; read a; crash leader")
    == Outcome { reads: [(:text("1"), [])] }
}

test "a leader that's cut off never shows an edit that it can't copy" {
  script = "edit a 1; wait 600ms; isolate leader; edit a 2; read a; contents; wait 1s"
  expect outcome_of(script)
    == Outcome { lost: [2], reads: [(:names(["a"]), []), (:text("1"), [:copying(2), :no_leader])] }
}

test "requests wait in order while there's no leader" {
  expect outcome_of("crash all; read a; edit a 1; read a; edit a 2")
    == Outcome { reads: [(:text(none), [:no_leader]), (:text("1"), [:no_leader, :copying(1)])] }
}

test "a script may end with faults unmended and edits uncopied" {
  expect outcome_of("crash n2; isolate n3; loss 100%; edit a 1") == Outcome {}
}
