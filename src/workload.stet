// Makes up a script: a personnel department at work, on machines that keep failing.
import random
import ./book { Edit }
import ./script { Fault, Step }

const sections: List<Text> = [
  "benefits", "conduct", "dress", "expenses", "hiring", "hours",
  "leave", "pay", "privacy", "remote", "safety", "travel",
]

const topics: List<Text> = ["approval", "contractors", "managers", "overtime", "receipts"]

// How many sections are open in an editor at one time.
const editor_count = 3

pub type Workload {
  rng: random.Rng,
  drafts: List<Draft>,
  fault_in_ms: Int = 2000,
  repair: Fault? = none,  // What ends the current fault.
}

data Draft { section: Text, topic: Text, revision: Int = 0 }

pub fn Workload.new(seed: Int) -> Workload {
  var rng = random.new(seed)
  drafts = List.filled_by(editor_count, _ => new_draft(edit rng))
  Workload { rng, drafts }
}

// Passes `play` the steps of a script that lasts this long.
pub fn Workload.generate<E>(edit self, length_ms: Size, play: fn(Step) fails E) {
  var left_ms = length_ms
  while left_ms > 0 {
    play(if @rng.below(100) < 85 { @autosave() } else { @reading() })
    if @fault_in_ms <= 0 { play(:fault(@fault_or_repair())) }

    pause = min(@rng.between(1, 100), left_ms)
    play(:wait(pause))
    left_ms -= pause
    @fault_in_ms -= pause
  }
}

fn Workload.autosave(edit self) -> Step {
  edit draft = @drafts[@rng.below(editor_count)]
  match @rng.below(100) {
    0 | 1 => return :write(Edit(draft.section, none))
    2..=9 => draft = new_draft(edit @rng)
    10..=24 => {}  // The editor saves the same text again.
    else => draft.revision += 1
  }

  :write(Edit(draft.section, "Rules on {draft.topic}, revision {draft.revision}."))
}

fn Workload.reading(edit self) -> Step {
  match @rng.below(4) {
    0 => :ask(:contents)
    1 => :ask(:search(one_of(topics, edit @rng)))
    else => :ask(:section(one_of(sections, edit @rng)))
  }
}

fn Workload.fault_or_repair(edit self) -> Fault {
  if @repair.take() is some(repair) {
    @fault_in_ms = @rng.between(1000, 4000)
    return repair
  }

  (fault, repair): (Fault, Fault) = match @rng.below(10) {
    0 => (:crash([:all]), :restart([:all]))
    1 => (:loss(30), :loss(0))
    2 | 3 => (:isolate([:leader]), :heal)
    else => (:crash([:leader]), :restart([:all]))
  }

  @fault_in_ms = @rng.between(100, 1500)
  @repair = repair
  fault
}

fn new_draft(edit rng: random.Rng) -> Draft {
  Draft { section: one_of(sections, edit rng), topic: one_of(topics, edit rng) }
}

fn one_of(words: [Text], edit rng: random.Rng) -> Text { words[rng.below(words.size)] }
