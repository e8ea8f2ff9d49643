// What the editors have written, what became of it in the end, and so how a save is answered.
import ./book { Edit, is_rising }

// Edits are numbered from 1, in the script's order.
pub type EditNumber = Size

pub type Fate = durable | lost

// The edits that a save covers: the last of one section, or of each if it names none.
pub data Cover {
  section: Text?,
  edits_before: Size,  // How many edits are before the save in the script.
  last: EditNumber?,   // The last of them that it covers.
}

pub type Verdict = saved | nothing_to_save | lost(sections: List<Text>)

pub type Editors {
  pub readonly edits: List<Edit> = [],  // The script's so far, even those that no leader has taken.
  pub readonly fates: List<Fate> = [],  // In order. An edit that's to be sent again has none yet.
  last_edit: Map<Text, EditNumber> = Map(),
  // The sections whose last edit among the first `tallied` was lost. Each save of every section
  // carries this on from the one before, so that it needn't look through the whole handbook.
  lost_sections: Set<Text> = Set(),
  tallied: Size = 0,
}
  claim @tallied <= @fates.size <= @edits.size
  claim every name: Text {
    if @last_edit.get(name) is some(last) {
      last > 0 and last == last_edit_of(@edits, name)
    } else {
      last_edit_of(@edits, name) == 0
    }
  }
  claim every name: Text {
    @lost_sections.has(name) == @has_fate(last_edit_of(@edits[..@tallied], name), :lost)
  }
  claim every method { @follows(old self) }

// The number of the last of these edits that's of this section, or 0 if none is.
pub spec fn last_edit_of(edits: [Edit], name: Text) -> Int {
  claim 0 <= result <= edits.size
  claim result == 0 or edits[result - 1].section == name
  claim every later in result..edits.size { edits[later].section != name }

  if edits.size == 0 or edits[edits.size - 1].section == name { return edits.size }
  last_edit_of(edits[..edits.size - 1], name)
}

// The number of this section's edit that a save covers, or 0 if it covers none.
pub spec fn Editors.covered(self, cover: Cover, name: Text) -> Int {
  if cover.edits_before > @edits.size or (cover.section is some(named) and named != name) {
    return 0
  }

  last_edit_of(@edits[..cover.edits_before], name)
}

pub spec fn Editors.has_fate(self, number: Int, fate: Fate) -> Bool {
  1 <= number <= @fates.size and @fates[number - 1] == fate
}

// Whether a cover's `last` is the last edit that it covers.
pub spec fn Editors.is_cover(self, cover: Cover) -> Bool {
  cover.edits_before <= @edits.size
    and cover.last != 0
    and (cover.last else 0) == match cover.section {
      some(name) => @covered(cover, name)
      none => cover.edits_before
    }
}

// Whether this is the right answer to a save, which is only once each covered edit has its fate.
pub spec fn Editors.is_verdict(self, verdict: Verdict, cover: Cover) -> Bool {
  opaque

  cover.edits_before <= @edits.size
    and (verdict is :nothing_to_save) == (every name: Text { @covered(cover, name) == 0 })
    and (if verdict is :lost(sections) { sections.size > 0 and is_rising(sections) } else { true })
    and every name: Text {
      number = @covered(cover, name)
      if verdict is :lost(sections) and sections.has(name) {
        @has_fate(number, :lost)
      } else {
        number == 0 or @has_fate(number, :durable)
      }
    }
}

// Whether what was true of a save earlier still is, whatever has been written or learned since.
pub spec fn Editors.follows(self, earlier: Editors) -> Bool {
  every cover: Cover {
    (not earlier.is_cover(cover) or @is_cover(cover)) and every verdict: Verdict {
      if earlier.is_verdict(verdict, cover) { @is_verdict(verdict, cover) }
    }
  }
}

pub fn Editors.new() -> Editors { Editors {} }

pub fn Editors.add_edit(edit self, take change: Edit) {
  claim @edits == old @edits + [old change], @fates == old @fates

  @last_edit[change.section] = @edits.size + 1
  @edits.push(change)
}

// Notes what became of the first edit that had no fate.
pub fn Editors.learn(edit self, fate: Fate) {
  require @fates.size < @edits.size

  claim @fates == old @fates + [fate], @edits == old @edits

  @fates.push(fate)
}

// Returns what a save at this point of the script covers.
pub fn Editors.cover(self, take section: Text?) -> Cover {
  claim @is_cover(result), result.section == old section, result.edits_before == @edits.size

  last: EditNumber? = match section {
    some(name) => @last_edit.get(name)
    none => if @edits.is_empty() { none } else { @edits.size }
  }

  Cover { section, edits_before: @edits.size, last }
}

// Returns the last covered edit that has no fate yet. A save has to wait while there is one.
pub fn Editors.awaited(self, cover: Cover) -> EditNumber? {
  claim if @is_cover(cover) {
    (every name: Text { @covered(cover, name) <= (result else @fates.size) })
      and if result is some(number) {
        @fates.size < number <= @edits.size
          and @covered(cover, @edits[number - 1].section) == number
      } else {
        true
      }
  }

  if cover.last is some(last) and last > @fates.size { last } else { none }
}

// Saves of every section have to be answered in the script's order.
pub fn Editors.verdict(edit self, cover: Cover) -> Verdict {
  require @awaited(cover) is none

  claim if (old self).is_cover(cover) { @is_verdict(result, cover) }
  claim @edits == old @edits, @fates == old @fates

  last = cover.last else return :nothing_to_save
  if cover.section is some(name) {
    return if @fates[last - 1] == :lost { :lost([name]) } else { :saved }
  }

  @tally_through(last)
  prove if @is_cover(cover) { @covered(cover, @edits[last - 1].section) == last }
  if @lost_sections.is_empty() { :saved } else { :lost(@lost_sections.keys().sorted()) }
}

fn Editors.tally_through(edit self, last: EditNumber) {
  require @tallied <= last <= @fates.size

  claim @tallied == last, @edits == old @edits, @fates == old @fates

  while @tallied < last {
    match @fates[@tallied] {
      :lost => @lost_sections.add(@edits[@tallied].section)
      :durable => @lost_sections.swap_remove(@edits[@tallied].section)
    }

    @tallied += 1
  }
}
