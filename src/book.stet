// The handbook as a leader sees it: a log of edits, and which of them last touched each section.
import unicode

// A place in a log. The first entry is at position 1, so a position is also the length of the
// prefix that ends there, and 0 means "before any entry".
pub type Position = Size

// Gives a section a new text, or removes the section if there's none.
pub data Edit { section: Text, text: Text? }

pub type Query = section(Text) | contents | search(Text)

// A section's text, or the names of some sections in alphabetical order.
pub type Answer = text(Text?) | names(List<Text>)

pub type Book {
  // An entry that's none holds a place in the log, and changes nothing.
  pub readonly edits: List<Edit?> = [],
  // Where each section last changed. A removed section stays here, since a reader who finds it
  // gone depends on its removal.
  last_touch: Map<Text, Position> = Map(),
  // For each entry, where its section had last changed before it.
  earlier_touch: List<Position> = [],
}

pub fn Book.new() -> Book { Book {} }

pub fn Book.add(edit self, take entry: Edit?) {
  var earlier: Position = 0
  if entry is some(change) {
    earlier = @touch_of(change.section)
    if change.text != @text_at(earlier) { @last_touch[change.section] = @edits.size + 1 }
  }

  @earlier_touch.push(earlier)
  @edits.push(entry)
}

pub fn Book.answer(self, query: Query) -> Answer {
  match query {
    :section(name) => :text(@text_at(@touch_of(name)))
    :contents => :names(@names_with(""))
    :search(phrase) => :names(@names_with(phrase))
  }
}

// Returns the last edit after `durable` that changed this query's answer. Once the log is durable
// up to there, no failover can take the answer back.
pub fn Book.dependency(self, query: Query, durable: Position) -> Position? {
  match query {
    :section(name) => {
      touch = @touch_of(name)
      if touch > durable { touch } else { none }
    }
    :contents => @last_change_of_matches("", durable)
    :search(phrase) => @last_change_of_matches(phrase, durable)
  }
}

// A list of names changes only when a section starts or stops matching. Most autosaves do neither.
fn Book.last_change_of_matches(self, phrase: Str, durable: Position) -> Position? {
  for index in reverse durable..@edits.size {
    if @edits[index] is some(change) {
      matched = is_match(@text_at(@earlier_touch[index]), phrase)
      if matched != is_match(change.text, phrase) { return index + 1 }
    }
  }

  none
}

// The text that the edit at this position left in its section.
fn Book.text_at(self, position: Position) -> Text? {
  if position == 0 { none } else { @edits[position - 1]?.text }
}

fn Book.touch_of(self, name: Str) -> Position { @last_touch.get(name) else 0 }

fn Book.names_with(self, phrase: Str) -> List<Text> {
  var names = List<Text>()
  for name, position in @last_touch {
    if is_match(@text_at(position), phrase) { names.push(name) }
  }

  names.sort()
  names
}

// Every section that exists matches the empty phrase, which is how the contents are listed.
fn is_match(text: Text?, phrase: Str) -> Bool {
  text is some(words)
    and (phrase.is_empty() or unicode.fold_simple(words).contains(unicode.fold_simple(phrase)))
}
