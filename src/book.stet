// The handbook as a leader sees it: a log of edits, and which of them last touched each section.
import ./wording { Wording, folded, has_phrase }

part answers, proofs/book

// A place in a log. The first entry is at position 1, so a position is also the length of the
// prefix that ends there, and 0 means "before any entry".
pub type Position = Size

// Gives a section a new wording, or removes the section if there's none. Every log, message and
// book has its own copy of an edit, so they share the wording, which may be long.
pub data Edit { section: Text, wording: Frozen<Wording>? }

pub fn Edit.new(section: Str, text: Str?) -> Edit {
  Edit { section, wording: text.map(words => Frozen.of(Wording(words))) }
}

pub type Query = section(Text) | contents | search(Text)

pub type Answer =
  | text(Text?)        // It's none if the section is missing, and there's nothing to suggest.
  | suggestion(Text)   // The section is missing, and this one may have been meant.
  | names(List<Text>)  // These are in order.

// An edit touches its section if it writes it, even with the same text, or removes it while it's
// there. This is what a book knows of that section as of one entry.
data Touch {
  earlier: Position = 0,       // Where the section was last touched before this entry.
  came_or_went: Position = 0,  // Where it was last added or removed, which may be at this entry.
  same_since: Position = 0,    // How far back its text is known to have been the same.
}

// A part of the log in which no section starts or stops matching some phrase. Losing the edits
// after `from`, up to `to`, wouldn't change a search for it.
data Stretch { from: Position, to: Position }

// Whether a section came or went is cheap to tell, so it's noted as each entry is added. Whether a
// text or a search's matches changed takes a look at the texts, which may be long, and each new
// leader adds its whole log again. So that waits until a read asks, and skips what's durable.
pub type Book {
  // An entry that's none holds a place in the log, and changes nothing.
  pub readonly edits: List<Edit?> = [],
  touches: List<Touch> = [],  // There's one for each entry.
  // Where each section was last touched. A removed section stays here, since a reader who finds it
  // gone depends on its removal.
  last_touch: Map<Text, Position> = Map(),
  last_came_or_went: Position = 0,  // Where any section was last added or removed.
  // For each phrase that has been searched for, the stretch that the last search went through.
  steady: Map<Text, Stretch> = Map(),
}
  claim @touches.size == @edits.size
  claim every index, touch in @touches {
    if @edits[index] is some(change) {
      touch.earlier == find_last_touch(@edits[..index], change.section)
        and touch.came_or_went == last_coming_or_going(@edits[..index + 1], change.section)
        and is_same_since(@edits[..index + 1], change.section, touch.same_since)
    }
  }
  claim every name: Text {
    (@last_touch.get(name) else 0) == find_last_touch(@edits, name)
  }
  claim @last_came_or_went == last_change_of_contents(@edits)
  claim every phrase, stretch in @steady {
    stretch.to <= @edits.size and every kept in stretch.from..=stretch.to {
      match_alike(@edits[..kept], @edits[..stretch.to], phrase)
    }
  }

pub fn Book.new() -> Book {
  claim result.edits.is_empty()

  Book {}
}

pub fn Book.add(edit self, take entry: Edit?) {
  claim @edits == old @edits + [old entry]

  var touch = Touch {}
  if entry is some(change) {
    position = @edits.size + 1
    earlier = @last_touch_of(change.section)
    (was_there, is_there) = (@has_text_at(earlier), change.wording is not none)
    touch = Touch { ..@touch_at(earlier), earlier }
    if was_there != is_there {
      touch.came_or_went = position
      @last_came_or_went = position
    }

    if was_there or is_there {
      touch.same_since = position
      @last_touch[change.section] = position
    }
  }

  @touches.push(touch)
  @edits.push(entry)
}

pub fn Book.answer(self, query: Query) -> Answer {
  claim is_answer(result, @edits, query)

  match query {
    :section(name) => {
      text: Text? = @wording_at(@last_touch_of(name))?.text
      if text is none and @best_fit(name) is some(best) { :suggestion(best) } else { :text(text) }
    }
    :contents => :names(@names_with(""))
    :search(phrase) => :names(@names_with(phrase))
  }
}

// Returns the last edit after `durable` that changed this query's answer. Once the log is durable
// up to there, no failover can take the answer back. It edits the book only to remember how far
// back it has looked, so that repeated reads don't each go through the same long backlog.
pub fn Book.dependency(edit self, query: Query, durable: Position) -> Position? {
  claim @edits == old @edits

  // Whatever is lost after the dependency, the answer stays the same.
  claim every kept in (result else durable)..=@edits.size {
    look_alike(@edits[..kept], @edits, query)
  }

  // There's a dependency only if losing it would change the answer.
  claim if result is some(needed) {
    durable < needed <= @edits.size and not look_alike(@edits[..needed - 1], @edits, query)
  }

  match query {
    :section(name) => {
      touch = @last_touch_of(name)
      if not @has_text_at(touch) { return @last_change_of_suggestion(name, durable) }
      @last_change_of_text(touch, durable)
    }
    :contents => if @last_came_or_went > durable { @last_came_or_went } else { none }
    :search(phrase) => @last_change_of_matches(phrase, durable)
  }
}

// Goes back from a section's last touch, past any autosaves that changed nothing.
fn Book.last_change_of_text(edit self, touch: Position, durable: Position) -> Position? {
  proved require 1 <= touch <= @edits.size and @edits[touch - 1] is not none

  spec name = (old @edits)[touch - 1]?.section else ""
  claim @edits == old @edits
  claim every kept in (result else durable)..=touch {
    text_after(@edits[..kept], name) == text_after(@edits[..touch], name)
  }

  claim if result is some(needed) {
    durable < needed <= touch
      and text_after(@edits[..needed - 1], name) != text_after(@edits[..touch], name)
  }

  var since = @touch_at(touch).same_since
  while since > durable {
    invariant is_same_since(@edits[..touch], name, since)

    earlier = @touch_at(since).earlier
    if @wording_at(since)?.text != @wording_at(earlier)?.text { break }
    since = @touch_at(earlier).same_since
  }

  @touches[touch - 1].same_since = since
  if since > durable { since } else { none }
}

// The last edit that removed this missing section, added the one to suggest, or removed a better.
fn Book.last_change_of_suggestion(self, asked: Text, durable: Position) -> Position? {
  proved require not has_section(@edits, asked)
  claim every kept in (result else durable)..=@edits.size {
    look_alike(@edits[..kept], @edits, :section(asked))
  }

  claim if result is some(needed) {
    durable < needed <= @edits.size
      and not look_alike(@edits[..needed - 1], @edits, :section(asked))
  }

  best = @best_fit(asked)
  prefix = folded(asked)
  var last = max(durable, @last_touch_of(asked))
  for name, touch in @last_touch {
    invariant max(durable, find_last_touch(@edits, asked)) <= last
    invariant last == durable
      or (0 < last <= @edits.size and not look_alike(@edits[..last - 1], @edits, :section(asked)))
    invariant every other: Text {
      _rest.has(other)
        or not rivals(other, best, asked)
        or last_coming_or_going(@edits, other) <= last
    }

    position = @touch_at(touch).came_or_went
    prove position == last_coming_or_going(@edits, name)
    if position <= last or (best is some(offer) and is_better(offer, name)) { continue }
    if folded(name).starts_with(prefix) { last = position }
  }

  prove every kept in last..=@edits.size { suggest_alike(@edits[..kept], @edits, asked) } by {
    only_rivals_matter(@edits[..kept], @edits, best, asked)
  }

  if last > durable { last } else { none }
}

// Only the edits since the last search for this phrase are gone through.
fn Book.last_change_of_matches(edit self, phrase: Text, durable: Position) -> Position? {
  claim @edits == old @edits
  claim every kept in (result else durable)..=@edits.size {
    match_alike(@edits[..kept], @edits, phrase)
  }

  claim if result is some(needed) {
    durable < needed <= @edits.size and not match_alike(@edits[..needed - 1], @edits, phrase)
  }

  sought = Wording(phrase)
  known = @steady.get(phrase) else Stretch { from: 0, to: 0 }
  var from: Position = @edits.size
  while from > durable {
    invariant from <= @edits.size
    invariant every kept in from..=@edits.size { match_alike(@edits[..kept], @edits, phrase) }

    if known.from < from <= known.to {
      from = known.from
    } else if @changes_matches(from, sought) {
      break
    } else {
      from -= 1
    }
  }

  @steady[phrase] = Stretch { from, to: @edits.size }
  if from > durable { from } else { none }
}

// A search's answer changes only when a section starts or stops matching. Most autosaves do
// neither.
fn Book.changes_matches(self, position: Position, phrase: Wording) -> Bool {
  @edits[position - 1] is not none
    and @is_match_at(position, phrase) != @is_match_at(@touch_at(position).earlier, phrase)
}

// The wording that the edit at this position left in its section.
fn Book.wording_at(self, position: Position) -> read Frozen<Wording>? {
  if position == 0 { none } else { @edits[position - 1]?.wording }
}

fn Book.is_match_at(self, position: Position, phrase: Wording) -> Bool {
  @wording_at(position) is some(wording) and wording.has(phrase)
}

fn Book.touch_at(self, position: Position) -> Touch {
  if position == 0 { Touch {} } else { @touches[position - 1] }
}

fn Book.last_touch_of(self, name: Str) -> Position { @last_touch.get(name) else 0 }

fn Book.has_text_at(self, position: Position) -> Bool { @wording_at(position) is not none }

fn Book.best_fit(self, asked: Text) -> Text? {
  claim is_best_fit(result, @edits, asked)

  prefix = folded(asked)
  var best: Text? = none
  for name, touch in @last_touch {
    invariant if best is some(offer) { has_section(@edits, offer) and fits(offer, asked) }
    invariant every other: Text {
      _rest.has(other)
        or not has_section(@edits, other)
        or not rivals(other, best, asked)
        or best == other
    }

    if best is some(offer) and is_better(offer, name) { continue }
    if folded(name).starts_with(prefix) and @has_text_at(touch) { best = name }
  }

  best
}

fn is_better(a: Str, b: Str) -> Bool { (a.size, a) < (b.size, b) }

fn Book.names_with(self, phrase: Text) -> List<Text> {
  claim lists_matches(result, @edits, phrase)

  sought = Wording(phrase)
  var names = List<Text>()
  for name, position in @last_touch {
    invariant every j in 0..names.size {
      every i in 0..j { names[i] != names[j] }
    }

    invariant every other: Text {
      names.has(other) == (not _rest.has(other) and has_phrase(text_after(@edits, other), phrase))
    }

    if @is_match_at(position, sought) { names.push(name) }
  }

  names.sort()
  names
}
