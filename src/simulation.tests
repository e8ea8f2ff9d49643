import random
import ./audit { Audit, election_ms }
import ./book { Edit }
import ./editors { Verdict }
import ./ledger { TryId }
import ./script { Target, parse_line }
import ./workload { Workload }

data Summary {
  lost: List<EditNumber> = [],
  reads: List<(Answer, List<Cause>)> = [],
  saves: List<(Verdict, List<Cause>)> = [],
}

fn copying(number: EditNumber, attempt: Size = 1) -> Cause { :copying(TryId { number, attempt }) }

// Plays steps that are separated by semicolons.
fn summary_of(script: Str, size: NodeCount = 3, resend: Bool = false) -> Summary {
  var simulation = Simulation.new(size, copy_delay_ms: 500, seed: 1, resend), told = List<Timed>()
  for line in script.split(';') {
    told.append(simulation.play(parse_line(line, size) else panic("there's a step")))
  }

  var summary = Summary {}
  for Timed { event, .. } in told + simulation.finish() {
    if event is :settled(accepted, :lost) { summary.lost.push(accepted.id.number) }
    :answered(_, given, waits) = event else continue
    causes = waits.map(wait => wait.cause)
    match given {
      :answer(answer) => summary.reads.push((answer, causes))
      :verdict(verdict) => summary.saves.push((verdict, causes))
    }
  }

  summary
}

test "a crash loses the unread edits that came after the last one to be read" {
  script = "edit a 1; edit b 2; edit c 3; read b; wait 50ms; crash leader; wait 1s; contents"
  expect summary_of(script, each(3, 4, 5))
    == Summary { lost: [3], reads: [(:text("2"), [copying(2)]), (:names(["a", "b"]), [])] }
}

test "what was read survives the loss of every node's memory" {
  script = "edit a 1; read a; wait 50ms; edit a 2; crash all; restart all; wait 1s; read a"
  expect summary_of(script, each(1, 2, 3))
    == Summary { lost: [2], reads: [(:text("1"), [copying(1)]), (:text("1"), [])] }
}

test "a section that was suggested survives a crash, though its later wording may not" {
  script = "edit pay 1; edit pay 2; read PA; wait 50ms; crash leader; wait 1s; read pay"
  expect summary_of(script)
    == Summary { lost: [2], reads: [(:suggestion("pay"), [copying(1)]), (:text("1"), [])] }
}

test "a section that a reader found no trace of doesn't come back after a crash" {
  script = "edit pay 1; wait 600ms; remove pay; read pa; wait 50ms; crash leader; wait 1s; read pa"
  expect summary_of(script) == Summary { reads: [(:text(none), [copying(2)]), (:text(none), [])] }
}

test "a leader that's cut off never suggests a section that it can't copy" {
  script = "edit payroll 1; wait 600ms; isolate leader; edit pay 2; read pa; read payr; wait 1s"
  expect summary_of(script) == Summary {
    lost: [2],
    reads: [(:suggestion("payroll"), []), (:suggestion("payroll"), [copying(2), :no_leader])],
  }
}

test "what was durable under one leader isn't waited for again under the next" {
  expect summary_of("edit a 1; read a; wait {each(7..30)}ms; crash leader; read a; wait 1s")
    == Summary { reads: [(:text("1"), [copying(1)]), (:text("1"), [:no_leader])] }
}

test "an edit that nobody reads is copied in time" {
  expect summary_of("edit a 1; wait 600ms; read a; crash leader")
    == Summary { reads: [(:text("1"), [])] }
}

test "a steady stream of unread autosaves loses only those since the last copy" {
  autosaves = List.filled_by(13, index => "edit a {index + 1}; wait 100ms").join("; ")
  expect summary_of("{autosaves}; crash leader; wait 1s").lost == [11, 12, 13]
}

test "a leader that's cut off never shows an edit that it can't copy" {
  script = "edit a 1; wait 600ms; isolate leader; edit a 2; read a; contents; wait 1s"
  expect summary_of(script)
    == Summary { lost: [2], reads: [(:names(["a"]), []), (:text("1"), [copying(2), :no_leader])] }
}

test "requests wait in order while there's no leader" {
  expect summary_of("crash all; read a; edit a 1; read a; edit a 2")
    == Summary { reads: [(:text(none), [:no_leader]), (:text("1"), [:no_leader, copying(1)])] }
}

test "a lone node's edit is told of as durable before any read of it is answered" {
  var simulation = Simulation.new(1, copy_delay_ms: 500, seed: 1)
  steps: List<Step> = [:fault(:crash([:all])), :write(Edit("a", "1")), :ask(:contents)]
  for step in steps { _ = simulation.play(step) }
  _ = simulation.play(:ask(:contents))
  told = simulation.finish().map(timed => timed.event)
  expect told.last_items(3)
    is [:settled(_, :durable), :answered(_, :answer(_), _), :answered(_, :answer(_), _)]
}

test "a script may end with faults unmended and edits uncopied" {
  expect summary_of("crash n2; isolate n3; loss 100%; edit a 1") == Summary {}
}

test "a split lasts until it's healed, or the next one takes its place" {
  split = "edit a 1; wait 600ms; isolate n1 n2; wait 1s; read a"
  expect summary_of("{split}; {each("heal", "isolate n4")}; wait 1s; read a", 4)
    == Summary { reads: [(:text("1"), [:no_leader]), (:text("1"), [])] }
}

test "messages are lost until the loss is set back" {
  script = "edit a 1; wait 600ms; loss 100%; wait 1s; read a; loss 0%; wait 1s; read a"
  expect summary_of(script) == Summary { reads: [(:text("1"), [:no_leader]), (:text("1"), [])] }
}

test "a crashed node is down until it's restarted" {
  script = "edit a 1; wait 600ms; crash n2 n3; wait 1s; read a; restart n3; wait 1s; read a"
  expect summary_of(script) == Summary { reads: [(:text("1"), [:no_leader]), (:text("1"), [])] }
}

test "restarting a node that's up takes nothing from it" {
  expect summary_of("edit a 1; restart {each("all", "leader")}; read a")
    == Summary { reads: [(:text("1"), [copying(1)])] }
}

test "the reads that a leader was holding are asked again in order, before any that came later" {
  durable = "edit a 1; edit b 2; edit c 3; wait 600ms"
  held = "edit c 4; edit b 5; edit a 6; read a; read b; read c"
  expect summary_of("{durable}; {held}; crash leader; contents; wait 1s") == Summary {
    lost: [4, 5, 6],
    reads: [
      (:text("1"), [copying(6), :no_leader]),
      (:text("2"), [copying(5), :no_leader]),
      (:text("3"), [copying(4), :no_leader]),
      (:names(["a", "b", "c"]), [:no_leader]),
    ],
  }
}

test "held reads keep their order when an earlier one has been answered" {
  first = "edit a 1; read a; wait 5ms; edit b 2; edit c 3; edit d 4"
  summary = summary_of("{first}; read b; read c; read d; wait 2ms; crash leader")
  expect summary.reads == [
    (:text("1"), [copying(1)]),
    (:text("2"), [copying(2), :no_leader]),
    (:text("3"), [copying(3), :no_leader]),
    (:text("4"), [copying(4), :no_leader]),
  ]
}

test "what's left when a script ends is copied at once, however long the delay" {
  var simulation = Simulation.new(3, copy_delay_ms: 60_000, seed: 1)
  _ = simulation.play(:write(Edit("a", "1")))
  [ended, settled] = simulation.finish() else panic("the script ends, and its edit is settled")
  expect settled.event is :settled(_, :durable) and settled.at - ended.at <= 21
}

test "a save keeps its edit and the earlier ones from a crash, and no later one" {
  script = "edit a 1; edit b 2; edit c 3; save b; wait 50ms; crash leader; save a; save c; save d"
  expect summary_of(script, each(3, 4, 5)) == Summary {
    lost: [3],
    saves: [
      (:saved, [copying(2)]),
      (:saved, [:no_leader]),
      (:lost(["c"]), [:no_leader]),
      (:nothing_to_save, [:no_leader]),
    ],
  }
}

test "a save that needn't wait starts no copy" {
  script = "edit a 1; wait 600ms; edit b 2; save a; save c; wait 50ms; crash leader"
  expect summary_of(script) == Summary { lost: [2], saves: [(:saved, []), (:nothing_to_save, [])] }
}

test "a save waits for an autosave that changed nothing, and can lose it" {
  expect summary_of("edit a 1; wait 600ms; edit a 1; save {each("a", "")}; crash leader; wait 1s")
    == Summary { lost: [2], saves: [(:lost(["a"]), [copying(2), :no_leader])] }
}

test "a save that's asked again doesn't cover the edits that came after it" {
  script = "edit a 1; save {each("a", "")}; wait 4ms; edit a 2; edit b 3; crash leader; wait 1s"
  expect summary_of(script) == Summary { lost: [2, 3], saves: [(:saved, [copying(1), :no_leader])] }
}

test "a save covers an edit that's still waiting for a leader" {
  expect summary_of("crash all; save a; remove a; save a; edit a 1", each(1, 3))
    == Summary { saves: [(:nothing_to_save, [:no_leader]), (:saved, [:no_leader, copying(1)])] }
}

test "lost edits are sent again before a waiting read, and before a waiting edit" {
  script = "edit a 1; read a; edit a 2; crash leader; read a; edit a 3; read a; wait 1s"
  expect summary_of(script, resend: true) == Summary {
    lost: [1, 2],
    reads: [
      (:text("2"), [copying(1), :no_leader, copying(2, 2)]),
      (:text("2"), [:no_leader, copying(2, 2)]),
      (:text("3"), [:no_leader, copying(3)]),
    ],
  }
}

test "an edit is sent again however often it's lost" {
  crashes = "crash all; restart all; wait 300ms; ".repeat(120)
  expect summary_of("edit a 1; {crashes}save; read a", 1, resend: true) == Summary {
    lost: List.filled(120, 1),
    reads: [(:text("1"), [])],
    saves: [(:saved, [copying(1, 121)])],
  }
}

type AuditSize = Int where 1 <= it <= 5

fn audit_run(steps: [Step], size: NodeCount, copy_delay_ms: Size, seed: Int, resend: Bool = false) {
  var simulation = Simulation.new(size, copy_delay_ms, seed, resend)
  var audit = Audit.new(size, copy_delay_ms, resend, simulation.play(:wait(0)))
  for step in steps { audit.play(step, simulation.play(step)) }
  audit.finish(simulation.finish())

  // The last leader's log has just the edits that weren't reported lost.
  id = simulation.cluster.leader() else panic("a run ends with a leader")
  log = simulation.cluster.nodes[id].replica.log
  expect log.map(entry => entry.change).filter(change => change is not none) == audit.survivors
}

test "the timeline of a made-up script keeps every rule" (seed: Int, size: AuditSize, delay: u16) {
  set_time_limit(120s)
  var workload = Workload.new(seed), steps = List<Step>()
  workload.generate(10_000, step => steps.push(step))
  audit_run(steps, size, delay, seed)
}

fn audit_drawn_script(
  draw_step: fn(edit random.Rng, NodeCount) -> Step,
  size: NodeCount,
  seed: Int,
  resend: Bool = false,
) {
  var rng = random.new(seed)
  steps = List.filled_by(150, _ => draw_step(edit rng, size))
  audit_run(steps, size, [0, 40, 500, 60_000][rng.below(4)], seed, resend)
}

// A made-up script has one fault at a time, and always waits between steps. Here faults overlap,
// strike any node, and come in the middle of a copy.
fn unruly_step(edit rng: random.Rng, size: NodeCount) -> Step {
  section = "s{rng.below(3)}"
  target: Target = if rng.below(2) == 0 { :leader } else { :node(rng.below(size)) }
  match rng.below(40) {
    0..=9 => :write(Edit(section, ["tea", "cake", "tea and cake"][rng.below(3)]))
    10 | 11 => :write(Edit(section, none))
    12..=16 => :ask(:section(section))
    17 | 18 => :ask(:contents)
    19 | 20 => :ask(:search("tea"))
    21 | 22 => :fault(:crash([target]))
    23 => :fault(:restart([target]))
    24 | 25 => :fault(:restart([:all]))
    26 => :fault(:isolate([target, :node(rng.below(size))]))
    27 | 28 => :fault(:heal)
    29 | 30 => :fault(:loss([0, 0, 0, 40, 100][rng.below(5)]))
    else => :wait([1, 3, 6, 12, 30, 200, 600, 2000][rng.below(8)])
  }
}

test "a script whose faults overlap keeps every rule" (seed: Int, size: AuditSize) {
  set_time_limit(120s)
  audit_drawn_script(unruly_step, size, seed)
}

// Some saves are of every section, and some of one that's never edited.
fn step_or_save(edit rng: random.Rng, size: NodeCount) -> Step {
  match rng.below(20) {
    0 => :save(none)
    1 | 2 => :save("s{rng.below(4)}")
    else => unruly_step(edit rng, size)
  }
}

test "saves keep every rule, among reads and faults that overlap" (seed: Int, size: AuditSize) {
  set_time_limit(120s)
  audit_drawn_script(step_or_save, size, seed)
}

test "resending keeps every rule, among saves and faults that overlap" (
  seed: Int,
  size: AuditSize,
) {
  set_time_limit(120s)
  audit_drawn_script(step_or_save, size, seed, resend: true)
}

// Most reads here miss, and several sections may fit them.
fn step_with_similar_names(edit rng: random.Rng, size: NodeCount) -> Step {
  names: List<Text> = ["pay", "Pay", "par", "payroll", "p", "PA", "PAY", "payr"]
  match step_or_save(edit rng, size) {
    :write(change) => :write(Edit { ..change, section: names[rng.below(4)] })
    :save(some(_)) => :save(names[rng.below(names.size)])
    :ask(_) => :ask(:section(names[rng.below(names.size)]))
    other => other
  }
}

test "suggestions keep every rule, among saves and faults that overlap" (
  seed: Int,
  size: AuditSize,
  resend: Bool,
) {
  set_time_limit(120s)
  audit_drawn_script(step_with_similar_names, size, seed, resend)
}

// Leaves just this many nodes able to talk, which are random ones or else the most patient.
fn faults_that_spare(count: Size, edit rng: random.Rng, size: NodeCount) -> List<Step> {
  var others = List.filled_by(size, id => Target.node(id))
  if rng.below(3) > 0 { rng.shuffle(edit others) }
  others.truncate(size - count)
  down = [0, others.size, rng.below(others.size + 1)][rng.below(3)]
  [:fault(:restart([:all])), :fault(:crash(others[..down])), :fault(:isolate(others[down..]))]
}

// These leave the nodes with different logs and terms, and some in the middle of an election.
fn earlier_faults(edit rng: random.Rng, size: NodeCount) -> List<Step> {
  var steps = List<Step>()
  for round in 0..rng.below(5) {
    steps.append(faults_that_spare(rng.between(size / 2, size), edit rng, size))
    steps.push(:fault(:loss([0, 0, 0, 40, 100][rng.below(5)])))
    steps.push(:write(Edit("pay", "{round}")))
    steps.push(:ask(:section("pay")))
    steps.push(:wait(rng.below([30, 400, 400 + 40 * size][rng.below(3)])))
  }

  steps
}

type LargeSize = Int where 1 <= it <= 31

test "a majority soon has a leader and answers, whatever its size and its earlier faults" (
  seed: Int,
  size: LargeSize,
) {
  set_time_limit(120s)
  var rng = random.new(seed), steps = List<Step>()
  for _ in 0..3 {
    steps.append(earlier_faults(edit rng, size))
    majority = size / 2 + 1
    spared = if rng.below(3) == 0 { rng.between(majority, size) } else { majority }
    steps.append(faults_that_spare(spared, edit rng, size))
    steps.append([:fault(:loss(0)), :write(Edit("pay", "{steps.size}"))])
    steps.append([:ask(:section("pay")), :wait(election_ms(size)), :wait(200)])
  }

  audit_run(steps, size, 40, seed)
}
