// What the editors have written, what became of it in the end, and so how a save is answered.
import ./book { Edit }

// Edits are numbered from 1, in the script's order.
pub type EditNumber = Size

pub type Fate = durable | lost

// The edits that a save covers: the last of one section, or of each if it names none.
pub data Cover {
  section: Text?,
  edits_before: Size,  // How many edits are before the save in the script.
  last: EditNumber?,   // The last of them that it covers.
}

pub type Verdict = saved | nothing_to_save | lost(sections: List<Text>)

pub type Editors {
  pub readonly edits: List<Edit> = [],  // The script's so far, even those that no leader has taken.
  pub readonly fates: List<Fate> = [],  // In order. An edit that's to be sent again has none yet.
  last_edit: Map<Text, EditNumber> = Map(),
  // The sections whose last edit among the first `tallied` was lost. Each save of every section
  // carries this on from the one before, so that it needn't look through the whole handbook.
  lost_sections: Set<Text> = Set(),
  tallied: Size = 0,
}

pub fn Editors.new() -> Editors { Editors {} }

pub fn Editors.write(edit self, take change: Edit) {
  @last_edit[change.section] = @edits.size + 1
  @edits.push(change)
}

// Notes what became of the first edit that had no fate.
pub fn Editors.learn(edit self, fate: Fate) {
  require @fates.size < @edits.size

  @fates.push(fate)
}

// Returns what a save at this point of the script covers.
pub fn Editors.cover(self, take section: Text?) -> Cover {
  last: EditNumber? = match section {
    some(name) => @last_edit.get(name)
    none => if @edits.is_empty() { none } else { @edits.size }
  }

  Cover { section, edits_before: @edits.size, last }
}

// Returns the last covered edit that has no fate yet. A save has to wait while there is one.
pub fn Editors.awaited(self, cover: Cover) -> EditNumber? {
  if cover.last is some(last) and last > @fates.size { last } else { none }
}

// Saves of every section have to be answered in the script's order.
pub fn Editors.verdict(edit self, cover: Cover) -> Verdict {
  require @awaited(cover) is none

  last = cover.last else return :nothing_to_save
  if cover.section is some(name) {
    return if @fates[last - 1] == :lost { :lost([name]) } else { :saved }
  }

  @tally_through(last)
  if @lost_sections.is_empty() { :saved } else { :lost(@lost_sections.keys().sorted()) }
}

fn Editors.tally_through(edit self, last: EditNumber) {
  require @tallied <= last <= @fates.size

  while @tallied < last {
    match @fates[@tallied] {
      :lost => @lost_sections.add(@edits[@tallied].section)
      :durable => @lost_sections.swap_remove(@edits[@tallied].section)
    }

    @tallied += 1
  }
}
