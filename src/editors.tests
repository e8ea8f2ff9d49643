import ./model { covered_edits, verdict_of }

fn Editors.put(edit self, section: Str) { @add_edit(Edit(section, "words")) }

test "a save with no earlier edit of its section has nothing to save" {
  var editors = Editors.new()
  everything = editors.cover(none)
  editors.put("leave")
  expect editors.verdict(everything) == :nothing_to_save
  expect editors.verdict(editors.cover("Leave")) == :nothing_to_save
}

test "a save waits for its last covered edit, and for no later one" {
  var editors = Editors.new()
  for section in ["pay", "pay", "leave"] { editors.put(section) }
  (pay, everything) = (editors.cover("pay"), editors.cover(none))
  editors.put("pay")
  editors.learn(:durable)
  expect editors.awaited(pay) == 2 and editors.awaited(everything) == 3
  editors.learn(:durable)
  expect editors.awaited(pay) is none and editors.awaited(everything) == 3
}

test "a section is lost until a later edit of it is durable" {
  var editors = Editors.new()
  for section in ["pay", "dress", "Travel"] { editors.put(section) }
  earlier = editors.cover(none)
  editors.add_edit(Edit("pay", none))
  for fate in [Fate.lost, :lost, :lost, :durable] { editors.learn(fate) }
  expect editors.verdict(earlier) == :lost(["Travel", "dress", "pay"])
  expect editors.verdict(editors.cover(none)) == :lost(["Travel", "dress"])
  expect editors.verdict(editors.cover("dress")) == :lost(["dress"])
  expect editors.verdict(editors.cover("pay")) == :saved
}

type Name = a | b | c
type Move = put(Name, Fate) | save(Name?)

test "saves are answered as the slow model answers them" (moves: List<Move>) {
  var editors = Editors.new(), fates = List<Fate>(), asked = List<(Cover, Verdict)>()
  for move in moves {
    match move {
      :put(name, fate) => {
        editors.put(name.name)
        fates.push(fate)
      }
      :save(name) => {
        section: Text? = if name is some(given) { given.name } else { none }
        covered = covered_edits(editors.edits, section)
        cover = editors.cover(section)
        expect editors.awaited(cover) == covered.last()
        asked.push((cover, verdict_of(covered, editors.edits, fates)))
      }
    }
  }

  for fate in fates { editors.learn(fate) }
  for (cover, verdict) in asked { expect editors.verdict(cover) == verdict }
}
