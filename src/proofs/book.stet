part of book

// The position of the last edit that changed a section's text, or 0 if none did.
spec fn last_change(edits: [Edit?], name: Text) -> Int {
  claim 0 <= result <= edits.size
  claim text_after(edits, name) == if result == 0 { none } else { edits[result - 1]?.text }
  claim every kept in result..=edits.size {
    text_after(edits[..kept], name) == text_after(edits, name)
  }

  claim if result > 0 {
    text_after(edits[..result - 1], name) != text_after(edits, name)
  }

  if edits.size == 0 { return 0 }
  earlier = edits[..edits.size - 1]
  if text_after(earlier, name) != text_after(edits, name) { return edits.size }
  last_change(earlier, name)
}

// The position of the last edit that added or removed a section, or 0 if none did.
spec fn last_coming_or_going(edits: [Edit?], name: Text) -> Int {
  claim 0 <= result <= edits.size
  claim every kept in result..=edits.size {
    has_section(edits[..kept], name) == has_section(edits, name)
  }

  claim if result > 0 {
    has_section(edits[..result - 1], name) != has_section(edits, name)
  }

  if edits.size == 0 { return 0 }
  earlier = edits[..edits.size - 1]
  if has_section(earlier, name) != has_section(edits, name) { return edits.size }
  last_coming_or_going(earlier, name)
}
