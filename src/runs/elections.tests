// Who comes to lead, in the smallest clusters and in large ones.
import server/scenarios { run_command }
import /src/main { expect_output, with_tool }

with scenarios

test "a lone node is its own majority" {
  with_tool(() => {
    printed = run_command("run -q --nodes 1", input: "edit a 1\nread a").stdout
    expect printed.ends_with("  r1  read a  0ms for e1 to be copied\n")
  })
}

fn nodes_from(first: Int, last: Int) -> Text {
  List.filled_by(last - first + 1, index => "n{first + index}").join(" ")
}

const one_edit_and_no_wait = """
  Failovers: 2
  Unread edits that were lost: 0 of 1
  Reads that had to wait: 0 of 1 (0 for copying, 0 only for a leader)

  """

test "a bare majority of 101 nodes gets a leader, though only one has the edit" {
  set_time_limit(120s)
  script = """
    crash {nodes_from(1, 50)}
    edit pay Weekly.
    wait 15s
    restart all
    crash {nodes_from(51, 100)}
    wait 15s
    read pay
    """
  expect_output("run --quiet --nodes 101", script, one_edit_and_no_wait)
}

test "a bare majority of 51 nodes that a split leaves gets a leader" {
  set_time_limit(120s)
  script = """
    isolate {nodes_from(1, 25)}
    wait 10s
    edit pay Weekly.
    wait 10s
    isolate {nodes_from(26, 50)}
    wait 10s
    read pay
    """
  expect_output("run --quiet --nodes 51", script, one_edit_and_no_wait)
}

// With this seed the first election ties, and n99 votes in it late.
test "an election that ties in a large cluster doesn't tie again" {
  set_time_limit(120s)
  script = """
    crash {nodes_from(49, 98)}
    edit a 1
    read a
    wait 100ms
    crash all
    restart n101
    wait 38ms
    restart n100
    wait 56ms
    restart n99
    wait 43ms
    restart {nodes_from(51, 98)}
    wait 12100ms
    contents
    """
  with_tool(() => {
    printed = run_command("run --nodes 101 --seed 55", input: script).stdout
    expect printed.contains("n99 leads term 3\n")
    expect printed.contains("r2 answered at once: contents => [a]\n")
  })
}
