// How tabs and other control characters in a script are printed.
import server/scenarios { CommandResult, run_command }
import /src/main { expect_output, with_tool }

with scenarios

test "a script's control characters don't reach the terminal" {
  with_tool(() => {
    printed = run_command("run", input: "edit \u{1b}a \u{1b}[2J\nread \u{1b}a\ncontents").stdout
    expect printed.contains("[2J") and not printed.contains("\u{1b}")
  })
}

test "control characters in a save or its answer don't reach the terminal" {
  with_tool(() => {
    printed = run_command("run", input: "edit \u{1b}a 1\ncrash leader\nsave \u{1b}a").stdout
    expect printed.contains("=> lost [") and not printed.contains("\u{1b}")
  })
}

test "a tab in a text or a phrase is printed as a tab" {
  script =
    "edit scale Grade\tDays\nread scale\nedit note A\tB\u{7}C\nsearch a\tb\nread note\nwait 1s\n"
  printed = """
      0.250s  n1 leads term 1
      0.250s  e1 accepted by n1: edit scale Grade\tDays
      0.250s  r1 waits for e1 to be copied: read scale
      0.250s  e1 is durable
      0.250s  r1 answered after 0ms: read scale => "Grade\tDays"
      0.250s  e2 accepted by n1: edit note A\tB\u{fffd}C
      0.250s  r2 waits for e2 to be copied: search a\tb
      0.250s  e2 is durable
      0.250s  r2 answered after 0ms: search a\tb => [note]
      0.250s  r3 answered at once: read note => "A\tB\u{fffd}C"
      1.250s  the script ends: any faults are mended, and what's left is copied

    Failovers: 0
    Unread edits that were lost: 0 of 2
    Reads that had to wait: 2 of 3 (2 for copying, 0 only for a leader)
      r1  read scale  0ms for e1 to be copied
      r2  search a\tb  0ms for e2 to be copied

    """
  expect_output("run --nodes 1", script, printed)
}

test "the report shows a lost edit with its tabs" {
  script = "edit scale A\t25\t\tdays\ncrash leader\nrestart all\nwait 1s\n"
  printed = """
      0.250s  n1 leads term 1
      0.250s  e1 accepted by n1: edit scale A\t25\t\tdays
      0.250s  crashed n1
      0.250s  n1 no longer leads
      0.250s  restarted n1
      0.500s  n1 leads term 2
      0.500s  e1 is LOST
      1.250s  the script ends: any faults are mended, and what's left is copied

    Failovers: 1
    Unread edits that were lost: 1 of 1
      e1  accepted by n1 at 0.250s  edit scale A\t25\t\tdays
    Reads that had to wait: 0 of 0 (0 for copying, 0 only for a leader)

    """
  expect_output("run --nodes 1", script, printed)
}

// Each of these is printed just as its stand-in is, with the stand-in for a tab put back.
table Mark  | typed: Str | stand_in: Str {
  letters   | "abcdefg"  | "abcdefg"
  wide      | "給"       | "給"
  accent    | "e\u{301}" | "e\u{301}"
  space     | " "        | " "
  tab       | "\t"       | "~"
  bell      | "\u{7}"    | "\u{fffd}"
  escape    | "\u{1b}"   | "\u{fffd}"
  form_feed | "\u{c}"    | "\u{fffd}"
  next_line | "\u{85}"   | "\u{fffd}"
  leftward  | "\u{200f}" | "\u{fffd}"
  override  | "\u{202e}" | "\u{fffd}"
}

// Puts each text everywhere that one can be printed: in an edit that's read, a search that waits
// and an edit that's lost. The numbers keep texts apart that differ only in their controls.
fn script_that_shows(texts: [Text]) -> Text {
  var kept = "", lost = ""
  for number, text in texts {
    kept.add("edit a <{text}>{number}.\nread a\nsearch <{text}>{number}.\nwait 50ms\n")
    lost.add("edit b <{text}>{number}.\n")
  }

  "{kept}{lost}crash leader\ncontents\n"
}

test "wherever a text is printed, a tab is kept and takes one column, and no other control is" (
  texts: List<List<Mark>>,
) {
  typed: List<Text> = texts.map(marks => marks.map(mark => mark.typed).join(""))
  plain: List<Text> = texts.map(marks => marks.map(mark => mark.stand_in).join(""))
  with_tool(() => {
    expected = run_command("run", input: script_that_shows(plain)).stdout.replace("~", "\t")
    expect run_command("run", input: script_that_shows(typed)) == CommandResult { stdout: expected }
  })
}
