// What the right answer to a query is, for claims to use. None of this is built. It's kept apart
// from the code in book.stet, however alike they look, so that one slip can't change both.
part of book

import unicode

// The text that these edits leave in a section.
pub spec fn text_after(edits: [Edit?], name: Text) -> Text? {
  claim if result is some(text) { text.size <= Size.max_items() }

  if edits.size == 0 { return none }
  if edits[edits.size - 1] is some(change) and change.section == name {
    return change.wording?.text
  }

  text_after(edits[..edits.size - 1], name)
}

// Whether this is the right answer for the handbook that these edits leave.
pub spec fn is_answer(answer: Answer, edits: [Edit?], query: Query) -> Bool {
  match query {
    :section(name) => match answer {
      :text(some(text)) => text_after(edits, name) == text
      :text(none) => not has_section(edits, name) and is_best_fit(none, edits, name)
      :suggestion(best) => not has_section(edits, name) and is_best_fit(best, edits, name)
      :names(_) => false
    }
    :contents => answer is :names(names) and lists_matches(names, edits, "")
    :search(phrase) => answer is :names(names) and lists_matches(names, edits, phrase)
  }
}

// Whether this is the right answer however many of the edits after a position are lost.
pub spec fn outlasts_losses(answer: Answer, edits: [Edit?], after: Position, query: Query) -> Bool {
  every kept in after..=edits.size { is_answer(answer, edits[..kept], query) }
}

spec fn has_section(edits: [Edit?], name: Text) -> Bool { text_after(edits, name) is not none }

// Whether this is the section to suggest, or is none and no section fits.
spec fn is_best_fit(offer: Text?, edits: [Edit?], asked: Text) -> Bool {
  best = offer else return every name: Text { not (has_section(edits, name) and fits(name, asked)) }
  has_section(edits, best) and fits(best, asked) and every name: Text {
    if has_section(edits, name) and fits(name, asked) {
      best.size < name.size or (best.size == name.size and best <= name)
    }
  }
}

spec fn fits(name: Text, asked: Text) -> Bool {
  unicode.fold_full(name) returns _
    and unicode.fold_full(asked) returns _
    and unicode.fold_full(name).starts_with(unicode.fold_full(asked))
}

spec fn lists_matches(names: [Text], edits: [Edit?], phrase: Text) -> Bool {
  is_rising(names) and every name: Text {
    names.has(name) == has_phrase(text_after(edits, name), phrase)
  }
}

// Whether names are in byte order, with no repeats.
pub spec fn is_rising(names: [Text]) -> Bool {
  every i in 1..names.size { names[i - 1] < names[i] }
}

// Whether a reader who makes this query can't tell two logs apart.
pub spec fn look_alike(a: [Edit?], b: [Edit?], query: Query) -> Bool {
  match query {
    :section(name) => text_after(a, name) == text_after(b, name)
      and (has_section(a, name) or suggest_alike(a, b, name))
    :contents => match_alike(a, b, "")
    :search(phrase) => match_alike(a, b, phrase)
  }
}

spec fn suggest_alike(a: [Edit?], b: [Edit?], asked: Text) -> Bool {
  every offer: Text? { is_best_fit(offer, a, asked) == is_best_fit(offer, b, asked) }
}

spec fn match_alike(a: [Edit?], b: [Edit?], phrase: Text) -> Bool {
  every name: Text {
    has_phrase(text_after(a, name), phrase) == has_phrase(text_after(b, name), phrase)
  }
}
