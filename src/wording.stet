// The words of a section or a search, and how one is found in the other.
import unicode

// The case is folded once, since a text may be searched many times.
pub type Wording { pub readonly text: Text, folded: Text }
  claim is_folded(@folded, @text)

// Unlike a plain call, which could run out of memory, this has a value for every text.
spec fn is_folded(folded: Text, text: Text) -> Bool {
  opaque

  unicode.fold_full(text) returns _
    and if unicode.fold_full(text) returns expected { folded == expected }
}

// Every section that exists has the empty phrase, which is how the contents are listed.
pub spec fn has_phrase(text: Text?, phrase: Text) -> Bool {
  opaque

  claim if phrase.is_empty() or text is none { result == (text is not none) }

  words = text else return false
  phrase.is_empty()
    or (unicode.fold_full(words) returns _
      and unicode.fold_full(phrase) returns _
      and unicode.fold_full(words).contains(unicode.fold_full(phrase)))
}

pub fn Wording.new(text: Str) -> Wording {
  claim result.text == text

  Wording { text, folded: folded(text) }
}

pub fn Wording.has(self, phrase: Wording) -> Bool {
  claim result == has_phrase(@text, phrase.text)

  phrase.text.is_empty() or @folded.contains(phrase.folded)
}

// Searches and suggestions ignore case in the same way.
pub fn folded(text: Str) -> Text { unicode.fold_full(text) }
