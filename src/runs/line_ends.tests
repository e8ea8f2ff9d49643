// Scripts whose lines end in LF, CR or CR LF.
import server/scenarios { run_command }
import /src/main { expect_mistake, expect_output, with_tool }

with scenarios

test "a script whose lines end in a lone carriage return is played" {
  script = "# Pay day\redit pay Weekly.\rcrash leader\rrestart all\rread pay\rwait 1s\r"
  printed = """
      0.250s  n1 leads term 1
      0.250s  e1 accepted by n1: edit pay Weekly.
      0.250s  crashed n1
      0.250s  n1 no longer leads
      0.250s  restarted n1
      0.250s  r1 waits for a leader: read pay
      0.500s  n1 leads term 2
      0.500s  e1 is LOST
      0.500s  r1 answered after 250ms: read pay => no such section
      1.250s  the script ends: any faults are mended, and what's left is copied

    Failovers: 1
    Unread edits that were lost: 1 of 1
      e1  accepted by n1 at 0.250s  edit pay Weekly.
    Reads that had to wait: 1 of 1 (0 for copying, 1 only for a leader)
      r1  read pay  250ms for a leader

    """
  expect_output("run --nodes 1", script, printed)
}

test "a mistake's line number counts every kind of line end" {
  script = "# Pay day\r\nedit pay Weekly.\r\rread pay\nwait soon\r"
  expect_mistake("run", script, "line 5: expected a time in whole milliseconds, such as 50ms or 2s")
}

table Line | words: Str {
  blank    | ""
  comment  | "# Pay day"
  write    | "edit pay Weekly."
  ask      | "read pay"
  fault    | "crash leader"
  pause    | "wait 20ms"
}

table LineEnd     | characters: Str {
  line_feed       | "\n"
  carriage_return | "\r"
  both            | "\r\n"
}

test "a script plays the same, and its mistake is on the same line, whichever line ends it has" (
  lines: List<(Line, LineEnd)>,
) {
  var mixed = "", plain = ""
  for (line, end) in lines {
    ended = "{line.words}{end.characters}"
    completes_a_pair = mixed.ends_with("\r") and ended == "\n"
    if not completes_a_pair { plain.add("{line.words}\n") }
    mixed.add(ended)
  }

  with_tool(() => {
    for last in ["", "contents", "wait soon"] {
      expect run_command("run", input: mixed + last) == run_command("run", input: plain + last)
    }
  })
}
