// The handbook as a leader sees it: a log of edits, and which of them last touched each section.
import unicode

part proofs/book

// A place in a log. The first entry is at position 1, so a position is also the length of the
// prefix that ends there, and 0 means "before any entry".
pub type Position = Size

// Gives a section a new text, or removes the section if there's none.
pub data Edit { section: Text, text: Text? }

pub type Query = section(Text) | contents | search(Text)

// A section's text, or the names of some sections in order.
pub type Answer = text(Text?) | names(List<Text>)

pub type Book {
  // An entry that's none holds a place in the log, and changes nothing.
  pub readonly edits: List<Edit?> = [],
  // Where each section last changed. A removed section stays here, since a reader who finds it
  // gone depends on its removal.
  last_touch: Map<Text, Position> = Map(),
  // For each entry, where its section had last changed before it.
  earlier_touch: List<Position> = [],
}
  claim every name: Text { (@last_touch.get(name) else 0) == last_change(@edits, name) }
  claim @earlier_touch.size == @edits.size
  claim every index in 0..@edits.size {
    if @edits[index] is some(change) {
      @earlier_touch[index] == last_change(@edits[..index], change.section)
    }
  }

// The text that these edits leave in a section.
pub spec fn text_after(edits: [Edit?], name: Text) -> Text? {
  claim if result is some(text) { text.size <= Size.max_items() }

  if edits.size == 0 { return none }
  if edits[edits.size - 1] is some(change) and change.section == name { return change.text }
  text_after(edits[..edits.size - 1], name)
}

// Whether this is the right answer for the handbook that these edits leave.
pub spec fn is_answer(answer: Answer, edits: [Edit?], query: Query) -> Bool {
  match query {
    :section(name) => answer is :text(text) and text == text_after(edits, name)
    :contents => answer is :names(names) and lists_matches(names, edits, "")
    :search(phrase) => answer is :names(names) and lists_matches(names, edits, phrase)
  }
}

// Whether this is the right answer however many of the edits after a position are lost.
pub spec fn outlasts_losses(answer: Answer, edits: [Edit?], after: Position, query: Query) -> Bool {
  every kept in after..=edits.size { is_answer(answer, edits[..kept], query) }
}

spec fn lists_matches(names: [Text], edits: [Edit?], phrase: Text) -> Bool {
  is_rising(names) and every name: Text {
    names.has(name) == has_phrase(text_after(edits, name), phrase)
  }
}

// Whether names are in byte order, with no repeats.
pub spec fn is_rising(names: [Text]) -> Bool {
  every i in 1..names.size { names[i - 1] < names[i] }
}

// Unlike the call itself, which could run out of memory, this has a value for every text.
spec fn has_phrase(text: Text?, phrase: Text) -> Bool {
  is_match(text, phrase) returns _ and is_match(text, phrase)
}

// Whether a reader who makes this query can't tell two logs apart.
pub spec fn look_alike(a: [Edit?], b: [Edit?], query: Query) -> Bool {
  match query {
    :section(name) => text_after(a, name) == text_after(b, name)
    :contents => match_alike(a, b, "")
    :search(phrase) => match_alike(a, b, phrase)
  }
}

spec fn match_alike(a: [Edit?], b: [Edit?], phrase: Text) -> Bool {
  every name: Text {
    has_phrase(text_after(a, name), phrase) == has_phrase(text_after(b, name), phrase)
  }
}

pub fn Book.new() -> Book {
  claim result.edits.is_empty()

  Book {}
}

pub fn Book.add(edit self, take entry: Edit?) {
  claim @edits == old @edits + [old entry]

  var earlier: Position = 0
  if entry is some(change) {
    earlier = @touch_of(change.section)
    if change.text != @text_at(earlier) { @last_touch[change.section] = @edits.size + 1 }
  }

  @earlier_touch.push(earlier)
  @edits.push(entry)
}

pub fn Book.answer(self, query: Query) -> Answer {
  claim is_answer(result, @edits, query)

  match query {
    :section(name) => :text(@text_at(@touch_of(name)))
    :contents => :names(@names_with(""))
    :search(phrase) => :names(@names_with(phrase))
  }
}

// Returns the last edit after `durable` that changed this query's answer. Once the log is durable
// up to there, no failover can take the answer back.
pub fn Book.dependency(self, query: Query, durable: Position) -> Position? {
  // Whatever is lost after the dependency, the answer stays the same.
  claim every kept in (result else durable)..=@edits.size {
    look_alike(@edits[..kept], @edits, query)
  }

  // There's a dependency only if losing it would change the answer.
  claim if result is some(needed) {
    durable < needed <= @edits.size and not look_alike(@edits[..needed - 1], @edits, query)
  }

  match query {
    :section(name) => {
      touch = @touch_of(name)
      if touch > durable { touch } else { none }
    }
    :contents => @last_change_of_matches("", durable)
    :search(phrase) => @last_change_of_matches(phrase, durable)
  }
}

// A list of names changes only when a section starts or stops matching. Most autosaves do neither.
fn Book.last_change_of_matches(self, phrase: Text, durable: Position) -> Position? {
  claim every kept in (result else durable)..=@edits.size {
    match_alike(@edits[..kept], @edits, phrase)
  }

  claim if result is some(needed) {
    durable < needed <= @edits.size and not match_alike(@edits[..needed - 1], @edits, phrase)
  }

  for index in reverse durable..@edits.size {
    invariant every kept in index..=@edits.size { match_alike(@edits[..kept], @edits, phrase) }

    if @edits[index] is some(change) {
      matched = is_match(@text_at(@earlier_touch[index]), phrase)
      if matched != is_match(change.text, phrase) { return index + 1 }
    }
  }

  none
}

// The text that the edit at this position left in its section.
fn Book.text_at(self, position: Position) -> Text? {
  if position == 0 { none } else { @edits[position - 1]?.text }
}

fn Book.touch_of(self, name: Str) -> Position { @last_touch.get(name) else 0 }

fn Book.names_with(self, phrase: Text) -> List<Text> {
  claim lists_matches(result, @edits, phrase)

  var names = List<Text>()
  for name, position in @last_touch {
    invariant every listed in names { not _rest.has(listed) }
    invariant every j in 0..names.size {
      every i in 0..j { names[i] != names[j] }
    }

    if is_match(@text_at(position), phrase) { names.push(name) }
  }

  names.sort()
  names
}

// Every section that exists matches the empty phrase, which is how the contents are listed.
fn is_match(text: Text?, phrase: Str) -> Bool {
  claim if phrase.is_empty() or text is none { result == (text is not none) }

  text is some(words)
    and (phrase.is_empty() or unicode.fold_full(words).contains(unicode.fold_full(phrase)))
}
