part of book

// The position of the last edit that touched a section, or 0 if none did.
spec fn find_last_touch(edits: [Edit?], name: Text) -> Int {
  claim 0 <= result <= edits.size
  claim text_after(edits, name) == if result == 0 { none } else { edits[result - 1]?.wording?.text }
  claim every kept in result..=edits.size {
    text_after(edits[..kept], name) == text_after(edits, name)
  }

  claim result == 0 or edits[result - 1]?.section == name
  claim last_coming_or_going(edits[..result], name) == last_coming_or_going(edits, name)

  // If the section is missing, that edit removed it.
  claim if result > 0 {
    has_section(edits, name) or has_section(edits[..result - 1], name)
  }

  if edits.size == 0 { return 0 }
  earlier = edits[..edits.size - 1]
  is_or_was_there = has_section(edits, name) or has_section(earlier, name)
  if edits[edits.size - 1]?.section == name and is_or_was_there { return edits.size }
  find_last_touch(earlier, name)
}

// Whether this position is 0 or has an edit of the section, and its text hasn't changed since.
spec fn is_same_since(edits: [Edit?], name: Text, since: Position) -> Bool {
  since <= edits.size
    and (since == 0 or edits[since - 1]?.section == name)
    and every kept in since..=edits.size {
      text_after(edits[..kept], name) == text_after(edits, name)
    }
}

// The position of the last edit that added or removed a section, or 0 if none did.
spec fn last_coming_or_going(edits: [Edit?], name: Text) -> Int {
  claim 0 <= result <= edits.size
  claim every kept in result..=edits.size {
    has_section(edits[..kept], name) == has_section(edits, name)
  }

  claim if result > 0 {
    has_section(edits[..result - 1], name) != has_section(edits, name)
  }

  if edits.size == 0 { return 0 }
  earlier = edits[..edits.size - 1]
  if has_section(earlier, name) != has_section(edits, name) { return edits.size }
  last_coming_or_going(earlier, name)
}

// The position of the last edit that added or removed any section, or 0 if none did.
spec fn last_change_of_contents(edits: [Edit?]) -> Int {
  claim 0 <= result <= edits.size
  claim every kept in result..=edits.size { match_alike(edits[..kept], edits, "") }
  claim if result > 0 { not match_alike(edits[..result - 1], edits, "") }

  if edits.size == 0 { return 0 }
  earlier = edits[..edits.size - 1]
  if edits[edits.size - 1] is some(change)
      and has_section(earlier, change.section) != has_section(edits, change.section) {
    return edits.size
  }

  last_change_of_contents(earlier)
}

// Whether a section with this name would be suggested, if `best` were the only other.
spec fn rivals(name: Text, best: Text?, asked: Text) -> Bool {
  offer = best else return fits(name, asked)
  fits(name, asked) and (name.size < offer.size or (name.size == offer.size and name <= offer))
}

// A suggestion is the same whichever of the worse fits there are.
proof fn only_rivals_matter(a: [Edit?], b: [Edit?], best: Text?, asked: Text) {
  require is_best_fit(best, b, asked)
  require every name: Text {
    if rivals(name, best, asked) { has_section(a, name) == has_section(b, name) }
  }

  claim suggest_alike(a, b, asked)
}
