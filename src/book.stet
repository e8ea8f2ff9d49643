// The handbook as a leader sees it: a log of edits, and which of them last touched each section.
import ./wording { Wording, folded, has_phrase }

part answers, proofs/book

// A place in a log. The first entry is at position 1, so a position is also the length of the
// prefix that ends there, and 0 means "before any entry".
pub type Position = Size

// Gives a section a new wording, or removes the section if there's none. Every log, message and
// book has its own copy of an edit, so they share the wording, which may be long.
pub data Edit { section: Text, wording: Frozen<Wording>? }

pub fn Edit.new(section: Str, text: Str?) -> Edit {
  Edit { section, wording: text.map(words => Frozen.of(Wording(words))) }
}

pub type Query = section(Text) | contents | search(Text)

pub type Answer =
  | text(Text?)        // It's none if the section is missing, and there's nothing to suggest.
  | suggestion(Text)   // The section is missing, and this one may have been meant.
  | names(List<Text>)  // These are in order.

data Stretch { from: Position, to: Position }

pub type Book {
  // An entry that's none holds a place in the log, and changes nothing.
  pub readonly edits: List<Edit?> = [],
  // How many of them are durable from the start. No read waits for one of those, so each is taken
  // as a change, and a new leader needn't compare their texts.
  pub readonly inherited: Position,
  // Where each section last changed. A removed section stays here, since a reader who finds it
  // gone depends on its removal.
  last_touch: Map<Text, Position> = Map(),
  // For each entry, where its section had last changed before it.
  earlier_touch: List<Position> = [],
  // For each entry, where its section was last added or removed, which may be at that entry.
  came_or_went: List<Position> = [],
  // For each phrase that has been looked for, a part of the log in which its matches don't change.
  steady: Map<Text, Stretch> = Map(),
}
  claim every phrase, stretch in @steady {
    stretch.to <= @edits.size and every kept in stretch.from..=stretch.to {
      match_alike(@edits[..kept], @edits[..stretch.to], phrase)
    }
  }
  claim every name: Text {
    (@last_touch.get(name) else 0) == last_change(@edits, name, @inherited)
  }
  claim @earlier_touch.size == @edits.size, @came_or_went.size == @edits.size
  claim every index in 0..@edits.size {
    if @edits[index] is some(change) {
      @earlier_touch[index] == last_change(@edits[..index], change.section, @inherited)
        and @came_or_went[index] == last_coming_or_going(@edits[..index + 1], change.section)
    }
  }

pub fn Book.new(inherited: Position = 0) -> Book {
  claim result.edits.is_empty(), result.inherited == inherited

  Book { inherited }
}

pub fn Book.add(edit self, take entry: Edit?) {
  claim @edits == old @edits + [old entry], @inherited == old @inherited

  var earlier: Position = 0, came_or_went: Position = 0
  if entry is some(change) {
    earlier = @touch_of(change.section)
    comes_or_goes = (change.wording is not none) != @has_text_at(earlier)
    came_or_went = if comes_or_goes { @edits.size + 1 } else { @came_or_went_at(earlier) }
    if @edits.size < @inherited or change.wording?.text != @wording_at(earlier)?.text {
      @last_touch[change.section] = @edits.size + 1
    }
  }

  @earlier_touch.push(earlier)
  @came_or_went.push(came_or_went)
  @edits.push(entry)
}

pub fn Book.answer(self, query: Query) -> Answer {
  claim is_answer(result, @edits, query)

  match query {
    :section(name) => {
      text: Text? = @wording_at(@touch_of(name))?.text
      if text is none and @best_fit(name) is some(best) { :suggestion(best) } else { :text(text) }
    }
    :contents => :names(@names_with(""))
    :search(phrase) => :names(@names_with(phrase))
  }
}

// Returns the last edit after `durable` that changed this query's answer. Once the log is durable
// up to there, no failover can take the answer back.
pub fn Book.dependency(edit self, query: Query, durable: Position) -> Position? {
  proved require durable >= @inherited

  claim @edits == old @edits, @inherited == old @inherited

  // Whatever is lost after the dependency, the answer stays the same.
  claim every kept in (result else durable)..=@edits.size {
    look_alike(@edits[..kept], @edits, query)
  }

  // There's a dependency only if losing it would change the answer.
  claim if result is some(needed) {
    durable < needed <= @edits.size and not look_alike(@edits[..needed - 1], @edits, query)
  }

  match query {
    :section(name) => {
      touch = @touch_of(name)
      if not @has_text_at(touch) { return @last_change_of_suggestion(name, durable) }
      if touch > durable { touch } else { none }
    }
    :contents => @last_change_of_matches("", durable)
    :search(phrase) => @last_change_of_matches(phrase, durable)
  }
}

// The last edit that removed this missing section, added the one to suggest, or removed a better.
fn Book.last_change_of_suggestion(self, asked: Text, durable: Position) -> Position? {
  proved require not has_section(@edits, asked), durable >= @inherited
  claim every kept in (result else durable)..=@edits.size {
    look_alike(@edits[..kept], @edits, :section(asked))
  }

  claim if result is some(needed) {
    durable < needed <= @edits.size
      and not look_alike(@edits[..needed - 1], @edits, :section(asked))
  }

  best = @best_fit(asked)
  prefix = folded(asked)
  var last = max(durable, @touch_of(asked))
  for name, touch in @last_touch {
    invariant max(durable, last_change(@edits, asked, @inherited)) <= last
    invariant last == durable
      or (0 < last <= @edits.size and not look_alike(@edits[..last - 1], @edits, :section(asked)))
    invariant every other: Text {
      _rest.has(other)
        or not rivals(other, best, asked)
        or last_coming_or_going(@edits, other) <= last
    }

    position = @came_or_went_at(touch)
    prove position == last_coming_or_going(@edits, name)
    if position <= last or (best is some(offer) and is_better(offer, name)) { continue }
    if folded(name).starts_with(prefix) { last = position }
  }

  prove every kept in last..=@edits.size { suggest_alike(@edits[..kept], @edits, asked) } by {
    only_rivals_matter(@edits[..kept], @edits, best, asked)
  }

  if last > durable { last } else { none }
}

// Only the edits since this phrase was last looked for are gone through.
fn Book.last_change_of_matches(edit self, phrase: Text, durable: Position) -> Position? {
  claim @edits == old @edits, @inherited == old @inherited
  claim every kept in (result else durable)..=@edits.size {
    match_alike(@edits[..kept], @edits, phrase)
  }

  claim if result is some(needed) {
    durable < needed <= @edits.size and not match_alike(@edits[..needed - 1], @edits, phrase)
  }

  sought = Wording(phrase)
  known = @steady.get(phrase) else Stretch { from: 0, to: 0 }
  var from: Position = @edits.size
  while from > durable {
    invariant from <= @edits.size
    invariant every kept in from..=@edits.size { match_alike(@edits[..kept], @edits, phrase) }

    if known.from < from <= known.to {
      from = known.from
    } else if @changes_matches(from, sought) {
      break
    } else {
      from -= 1
    }
  }

  @steady[phrase] = Stretch { from, to: @edits.size }
  if from > durable { from } else { none }
}

// A list of names changes only when a section starts or stops matching. Most autosaves do neither.
fn Book.changes_matches(self, position: Position, phrase: Wording) -> Bool {
  @edits[position - 1] is not none
    and @is_match_at(position, phrase) != @is_match_at(@earlier_touch[position - 1], phrase)
}

// The wording that the edit at this position left in its section.
fn Book.wording_at(self, position: Position) -> read Frozen<Wording>? {
  if position == 0 { none } else { @edits[position - 1]?.wording }
}

fn Book.is_match_at(self, position: Position, phrase: Wording) -> Bool {
  @wording_at(position) is some(wording) and wording.has(phrase)
}

fn Book.came_or_went_at(self, position: Position) -> Position {
  if position == 0 { 0 } else { @came_or_went[position - 1] }
}

fn Book.touch_of(self, name: Str) -> Position { @last_touch.get(name) else 0 }

fn Book.has_text_at(self, position: Position) -> Bool { @wording_at(position) is not none }

fn Book.best_fit(self, asked: Text) -> Text? {
  claim is_best_fit(result, @edits, asked)

  prefix = folded(asked)
  var best: Text? = none
  for name, touch in @last_touch {
    invariant if best is some(offer) { has_section(@edits, offer) and fits(offer, asked) }
    invariant every other: Text {
      _rest.has(other)
        or not has_section(@edits, other)
        or not rivals(other, best, asked)
        or best == other
    }

    if best is some(offer) and is_better(offer, name) { continue }
    if folded(name).starts_with(prefix) and @has_text_at(touch) { best = name }
  }

  best
}

fn is_better(a: Str, b: Str) -> Bool { (a.size, a) < (b.size, b) }

fn Book.names_with(self, phrase: Text) -> List<Text> {
  claim lists_matches(result, @edits, phrase)

  sought = Wording(phrase)
  var names = List<Text>()
  for name, position in @last_touch {
    invariant every j in 0..names.size {
      every i in 0..j { names[i] != names[j] }
    }

    invariant every other: Text {
      names.has(other) == (not _rest.has(other) and has_phrase(text_after(@edits, other), phrase))
    }

    if @is_match_at(position, sought) { names.push(name) }
  }

  names.sort()
  names
}
