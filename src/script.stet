// The language that drives a simulation, which has one step on each line.
import time
import ./book { Edit, Query }
import ./messages { NodeId, node_name }
import ./replica { ClusterSize }

pub type Percent = Int where 0 <= it <= 100

pub type Target = leader | all | node(NodeId)

pub type Step = write(Edit) | ask(Query) | save(section: Text?) | wait(ms: Size) | fault(Fault)

// A step that breaks or mends the nodes or the network.
pub type Fault =
  | crash(List<Target>)
  | restart(List<Target>)
  | isolate(List<Target>)
  | heal
  | loss(Percent)

pub table Problem | message: Str {
  not_utf8        | "the line isn't UTF-8"
  unknown_step    | "expected edit, remove, save, read, contents, search, wait, crash, restart, isolate, heal or loss"
  no_section      | "expected the name of a section"
  no_phrase       | "expected a phrase to search for"
  extra_words     | "there's more on the line than this step takes"
  bad_time        | "expected a time in whole milliseconds, such as 50ms or 2s"
  bad_target      | "expected leader, all, or nodes such as n1 n2"
  no_such_node    | "the cluster has no such node"
  bad_percent     | "expected a percentage from 0% to 100%"
}

// Returns none for a blank line or a comment.
pub fn parse_line(line: [u8], size: ClusterSize) -> Step? {
  text = line.utf8() else fail Problem.not_utf8
  (word, rest) = first_word(text.trim())
  if word.is_empty() or word.starts_with("#") { return none }

  match word {
    "edit" => {
      (section, words) = first_word(rest)
      :write(Edit(parse_section(section), words))
    }
    "remove" => :write(Edit(parse_section(rest), none))
    "save" => :save(if rest.is_empty() { none } else { parse_section(rest) })
    "read" => :ask(:section(parse_section(rest)))
    "contents" => if rest.is_empty() { :ask(:contents) } else { fail Problem.extra_words }
    "search" => if rest.is_empty() { fail Problem.no_phrase } else { :ask(:search(rest)) }
    "wait" => :wait(whole_ms(time.parse_duration(rest) else fail Problem.bad_time))
    "crash" => :fault(:crash(parse_targets(rest, size)))
    "restart" => :fault(:restart(parse_targets(rest, size)))
    "isolate" => :fault(:isolate(parse_targets(rest, size)))
    "heal" => if rest.is_empty() { :fault(:heal) } else { fail Problem.extra_words }
    "loss" => :fault(:loss(parse_percent(rest) else fail Problem.bad_percent))
    else => fail Problem.unknown_step
  }
}

// The simulated clock counts milliseconds, and only goes forward.
pub fn whole_ms(length: Duration) -> Size {
  if length.micros() % 1000 != 0 { fail Problem.bad_time }
  Size.of(length.ms()) else fail Problem.bad_time
}

// Returns the line that `parse_line` reads as this step.
pub fn Step.line(self) -> Text {
  match self {
    :write(Edit { section, wording: some(wording) }) => "edit {section} {wording.text}"
    :write(Edit { section, wording: none }) => "remove {section}"
    :ask(:section(name)) => "read {name}"
    :ask(:contents) => "contents"
    :ask(:search(phrase)) => "search {phrase}"
    :save(some(name)) => "save {name}"
    :save(none) => "save"
    :wait(ms) => "wait {ms}ms"
    :fault(:crash(targets)) => "crash {target_words(targets)}"
    :fault(:restart(targets)) => "restart {target_words(targets)}"
    :fault(:isolate(targets)) => "isolate {target_words(targets)}"
    :fault(:heal) => "heal"
    :fault(:loss(percent)) => "loss {percent}%"
  }
}

// These are the characters that `trim` removes.
const blank = ascii_set_where(byte => byte.is_space())

fn first_word(text: Str) -> (Str, Str) {
  end = text.find_in(blank) else text.size
  (text[..end], text[end..].trim_start())
}

fn parse_section(text: Str) -> Text {
  (name, rest) = first_word(text)
  if name.is_empty() { fail Problem.no_section }
  if not rest.is_empty() { fail Problem.extra_words }
  name
}

fn parse_targets(text: Str, size: ClusterSize) -> List<Target> {
  if text.is_empty() { fail Problem.bad_target }
  text.words().map(word => parse_target(word, size))
}

fn parse_target(word: Str, size: ClusterSize) -> Target {
  if word == "leader" { return :leader }
  if word == "all" { return :all }
  digits = word.strip_prefix("n") else fail Problem.bad_target
  number = digits.parse_digits(10) else fail Problem.bad_target
  if number < 1 or number > size { fail Problem.no_such_node }
  :node(number - 1)
}

fn parse_percent(text: Str) -> Percent? {
  digits = try text.strip_suffix("%")
  Percent.of(try digits.parse_digits(10))
}

fn target_words(targets: [Target]) -> Text {
  words: List<Text> = targets.map(target => match target {
    :leader => "leader"
    :all => "all"
    :node(id) => node_name(id)
  })

  words.join(" ")
}
