fn parsed(line: Str) -> Step? { parse_line(line, 3) }

test parsed {
  "edit leave Staff get  25 days." => :write(Edit("leave", "Staff get  25 days."))
  "  edit\tcongé  #1 "             => :write(Edit("congé", "#1"))
  "edit leave"                     => :write(Edit("leave", ""))
  "remove leave"                   => :write(Edit("leave", none))
  "read leave"                     => :ask(:section("leave"))
  "contents"                       => :ask(:contents)
  "search 25 days"                 => :ask(:search("25 days"))
  "save leave"                     => :save("leave")
  "save "                          => :save(none)
  "wait 1.5s"                      => :wait(1500)
  "crash leader n3"                => :fault(:crash([:leader, :node(2)]))
  "restart all"                    => :fault(:restart([:all]))
  "isolate n1"                     => :fault(:isolate([:node(0)]))
  "heal"                           => :fault(:heal)
  "loss 100%"                      => :fault(:loss(100))
  "# a comment"                    => none
  " "                              => none
}

test "a line that's wrong says why" {
  expect parse_line([0xff], 3) fails :not_utf8
  expect parsed("publish leave") fails :unknown_step
  expect parsed(each("edit", "read", "remove")) fails :no_section
  expect parsed("search") fails :no_phrase
  expect parsed("read sick leave") fails :extra_words
  expect parsed("save leave pay") fails :extra_words
  expect parsed("contents now") fails :extra_words
  expect parsed("heal n1") fails :extra_words
  expect parsed("wait {each("", "5", "-1s", "500us", "99999999999999999999s")}") fails :bad_time
  expect parsed("crash") fails :bad_target
  expect parsed("crash 1") fails :bad_target
  expect parsed("crash n0") fails :no_such_node
  expect parsed("crash n4") fails :no_such_node
  expect parsed("loss 101%") fails :bad_percent
  expect parsed("loss 5") fails :bad_percent
}

test "a step is written as it's read" {
  line = each(
    "edit a b c",
    "remove a",
    "read a",
    "contents",
    "search a b",
    "save a",
    "save",
    "wait 5ms",
    "crash leader n2",
    "restart all",
    "isolate n1 n3",
    "heal",
    "loss 5%",
  )
  expect parsed(line)?.line() == line
}

test "a section's name ends at any whitespace, as it does at the end of a line" {
  space = each("\r", "\u{c}")
  expect parsed("read pay{space}") == :ask(:section("pay"))
  expect parsed("edit pay{space} Weekly") == :write(Edit("pay", "Weekly"))
}

test "whatever follows a name, an edit, a read and a removal agree on the section" {
  name = "pay{Char(u8(each(0..=255)))}"
  some(:write(change)) = parsed("edit {name} Weekly") else panic("it's an edit")
  expect parsed("read {name}") == :ask(:section(change.section))
  expect parsed("remove {name}") == :write(Edit(change.section, none))
}
