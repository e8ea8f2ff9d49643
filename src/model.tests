// A slow and obvious handbook, for tests to compare with. Its searches mind the case.
import unicode
import ./book { Answer, Edit, Query }
import ./editors { EditNumber, Fate, Verdict }

// Works out an answer by replaying the edits from the start.
pub fn replayed(edits: [Edit?], query: Query) -> Answer {
  var texts = Map<Text, Text?>()
  for entry in edits {
    if entry is some(change) { texts[change.section] = change.wording?.text }
  }

  phrase = match query {
    :section(name) => return section_answer(texts, name)
    :contents => ""
    :search(words) => words
  }

  :names(texts.keys().sorted().filter(name => texts[name] is some(text) and text.contains(phrase)))
}

fn section_answer(texts: Map<Text, Text?>, asked: Text) -> Answer {
  if texts.has(asked) and texts[asked] is some(text) { return :text(text) }
  contents = texts.keys().sorted().filter(name => texts[name] is not none)
  fitting = contents.filter(name => unicode.fold_full(name).starts_with(unicode.fold_full(asked)))
  if fitting.sorted_by(name => name.size).first() is some(best) { return :suggestion(best) }
  :text(none)
}

// How many of these edits have to survive for the answer to stay as it is.
pub fn needed_prefix(edits: [Edit?], query: Query) -> Int {
  answer = replayed(edits, query)
  var needed = edits.size
  while needed > 0 and replayed(edits[..needed - 1], query) == answer { needed -= 1 }
  needed
}

// The edits that a save after these covers, in order.
pub fn covered_edits(edits: [Edit], section: Text?) -> List<EditNumber> {
  var last = Map<Text, EditNumber>()
  for index, change in edits {
    if section is none or section == change.section { last[change.section] = index + 1 }
  }

  last.values().sorted()
}

pub fn verdict_of(covered: [EditNumber], edits: [Edit], fates: [Fate]) -> Verdict {
  if covered.is_empty() { return :nothing_to_save }
  if covered.all(number => fates[number - 1] == :durable) { return :saved }
  lost = covered.filter(number => fates[number - 1] == :lost)
  names: List<Text> = lost.map(number => edits[number - 1].section)
  :lost(names.sorted())
}
