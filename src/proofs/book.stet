part of book

// The position of the last edit that changed a section's text, or 0 if none did. Each of its
// edits among the first `inherited` counts as a change.
spec fn last_change(edits: [Edit?], name: Text, inherited: Position) -> Int {
  claim 0 <= result <= edits.size
  claim text_after(edits, name) == if result == 0 { none } else { edits[result - 1]?.wording?.text }
  claim every kept in result..=edits.size {
    text_after(edits[..kept], name) == text_after(edits, name)
  }

  claim result == 0 or edits[result - 1]?.section == name
  claim last_coming_or_going(edits[..result], name) == last_coming_or_going(edits, name)

  claim if result > inherited {
    text_after(edits[..result - 1], name) != text_after(edits, name)
  }

  if edits.size == 0 { return 0 }
  earlier = edits[..edits.size - 1]
  if edits.size <= inherited and edits[edits.size - 1]?.section == name { return edits.size }
  if text_after(earlier, name) != text_after(edits, name) { return edits.size }
  last_change(earlier, name, inherited)
}

// The position of the last edit that added or removed a section, or 0 if none did.
spec fn last_coming_or_going(edits: [Edit?], name: Text) -> Int {
  claim 0 <= result <= edits.size
  claim every kept in result..=edits.size {
    has_section(edits[..kept], name) == has_section(edits, name)
  }

  claim if result > 0 {
    has_section(edits[..result - 1], name) != has_section(edits, name)
  }

  if edits.size == 0 { return 0 }
  earlier = edits[..edits.size - 1]
  if has_section(earlier, name) != has_section(edits, name) { return edits.size }
  last_coming_or_going(earlier, name)
}

// Whether a section with this name would be suggested, if `best` were the only other.
spec fn rivals(name: Text, best: Text?, asked: Text) -> Bool {
  offer = best else return fits(name, asked)
  fits(name, asked) and (name.size < offer.size or (name.size == offer.size and name <= offer))
}

// A suggestion is the same whichever of the worse fits there are.
proof fn only_rivals_matter(a: [Edit?], b: [Edit?], best: Text?, asked: Text) {
  require is_best_fit(best, b, asked)
  require every name: Text {
    if rivals(name, best, asked) { has_section(a, name) == has_section(b, name) }
  }

  claim suggest_alike(a, b, asked)
}
