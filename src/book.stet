// The handbook as a leader sees it: a log of edits, and which of them last touched each section.
import unicode

// A place in a log. The first entry is at position 1, so a position is also the length of the
// prefix that ends there, and 0 means "before any entry".
pub type Position = Size

// Gives a section a new text, or removes the section if there's none.
pub data Edit { section: Text, text: Text? }

pub type Query = section(Text) | contents | search(Text)

// A section's text, or the names of some sections in alphabetical order.
pub type Answer = text(Text?) | names(List<Text>)

pub type Book {
  // An entry that's none holds a place in the log, and changes nothing.
  pub readonly edits: List<Edit?> = [],
  // Where each section last changed. A removed section stays here, since a reader who finds it
  // gone depends on its removal.
  last_touch: Map<Text, Position> = Map(),
}

pub fn Book.new() -> Book { Book {} }

pub fn Book.add(edit self, take entry: Edit?) {
  if entry is some(change) and change.text != @text_of(change.section) {
    @last_touch[change.section] = @edits.size + 1
  }

  @edits.push(entry)
}

pub fn Book.answer(self, query: Query) -> Answer {
  match query {
    :section(name) => :text(@text_of(name))
    :contents => :names(@names_with(""))
    :search(phrase) => :names(@names_with(phrase))
  }
}

// The text that the edit at this position left in its section.
fn Book.text_at(self, position: Position) -> Text? {
  if position == 0 { none } else { @edits[position - 1]?.text }
}

fn Book.text_of(self, name: Str) -> Text? { @text_at(@last_touch.get(name) else 0) }

fn Book.names_with(self, phrase: Str) -> List<Text> {
  var names = List<Text>()
  for name, position in @last_touch {
    if is_match(@text_at(position), phrase) { names.push(name) }
  }

  names.sort()
  names
}

// Every section that exists matches the empty phrase, which is how the contents are listed.
fn is_match(text: Text?, phrase: Str) -> Bool {
  text is some(words)
    and (phrase.is_empty() or unicode.fold_simple(words).contains(unicode.fold_simple(phrase)))
}
