// These tests run the real main on a simulated machine, to try its commands, options and exit
// codes. Those in runs/ use the same helpers to play whole scripts, with a file for each subject.
import server/scenarios { CommandResult, run_command }

with scenarios

const crash: [u8] = embed "../examples/crash.txt"
const crash_output: [u8] = embed "../examples/crash.out"
const failover: [u8] = embed "../examples/failover.txt"
const failover_output: [u8] = embed "../examples/failover.out"
const split: [u8] = embed "../examples/split.txt"
const split_output: [u8] = embed "../examples/split.out"

pub fn with_tool(scene: fn()) {
  scenarios.run(main, autostart: false, files: [("failover.txt", failover.utf8_lossy())], scene)
}

// Runs a command on a script. It has to succeed, and print just this.
pub fn expect_output(command: Str, script: Str, printed: Str) {
  with_tool(() => {
    expect run_command(command, input: script) == CommandResult { stdout: printed }
  })
}

// Runs a command on a script with a mistake. It has to exit with 1, and print only this message.
pub fn expect_mistake(command: Str, script: Str, message: Str) {
  with_tool(() => {
    expect run_command(command, input: script)
      == CommandResult { exit_code: 1, stderr: "handbook: {message}\n" }
  })
}

test "examples/crash.txt, which README.md begins with, prints its .out file" {
  expect_output("run", crash.utf8_lossy(), crash_output.utf8_lossy())
}

test "examples/failover.txt prints its .out file, from a file or from standard input" {
  with_tool(() => {
    expected = CommandResult { stdout: failover_output.utf8_lossy() }
    expect run_command("run failover.txt") == expected
    expect run_command("run", input: failover.utf8_lossy()) == expected
  })
}

test "examples/split.txt prints its .out file, with the options that it names" {
  command = "run --nodes 5 --copy-after 2s --seed 7"
  expect_output(command, split.utf8_lossy(), split_output.utf8_lossy())
}

test "a script with a mistake isn't played" {
  script = "edit a 1\n\ncrash n3\n"
  expect_mistake("run --nodes 2", script, "line 3: the cluster has no such node")
}

test "a missing file or a wrong option exits with 2" {
  with_tool(() => {
    expect run_command("run x")
      == CommandResult { exit_code: 2, stderr: "handbook: \"x\": no such file or folder\n" }
    for option in ["--nodes 0", "--copy-after=-1s", "--copy-after 10us"] {
      expect run_command("run {option}").exit_code == 2
    }
  })
}

test "a cluster that's too large to simulate is a wrong option" {
  with_tool(() => {
    for nodes in [Int.max_value(), 5_555_555, 1001] {
      expect run_command("run --nodes {nodes}").exit_code == 2
    }
  })
}

test "--quiet prints only the report, and --copy-after decides what a crash loses" {
  with_tool(() => {
    expect run_command("run -q failover.txt").stdout == """
      Failovers: 1
      Unread edits that were lost: 1 of 4
        e4  accepted by n1 at 1.283s  edit pay Salaries are paid weekly.
      Reads that had to wait: 1 of 5 (1 for copying, 0 only for a leader)
        r3  read leave  6ms for e3 to be copied

      """
    expect run_command("run -q --copy-after 0ms failover.txt").stdout.contains("lost: 0 of 4")
  })
}

test "a generated script depends only on its seed, and can be played" {
  with_tool(() => {
    generated = run_command("generate --seed 5").stdout
    expect generated == run_command("generate --seed 5").stdout
    expect generated != run_command("generate --seed 6").stdout
    expect run_command("generate --length 1ms").stdout.lines() is [_, "wait 1ms"]
    expect run_command("run -q", input: generated).stdout.starts_with("Failovers: ")
  })
}

test "the help says that --copy-after is when copying starts" {
  with_tool(() => {
    expect run_command("run --help").stdout.contains("TIME  how long until copying starts")
  })
}

test "with --copy-after 0ms, a crash with no wait still loses the last edit" {
  script = """
    edit pay Weekly.
    wait 50ms
    edit pay Weekly.
    read pay
    crash leader
    wait 1s
    restart all
    wait 1s
    edit leave 25 days.
    wait 5ms
    crash leader
    wait 1s
    contents
    """
  printed = """
      0.283s  n1 leads term 1
      0.283s  e1 accepted by n1: edit pay Weekly.
      0.289s  e1 is durable
      0.333s  e2 accepted by n1: edit pay Weekly.
      0.333s  r1 answered at once: read pay => "Weekly."
      0.333s  crashed n1
      0.333s  n1 no longer leads
      0.625s  n2 leads term 2
      0.625s  e2 is LOST
      1.333s  restarted n1
      2.333s  e3 accepted by n2: edit leave 25 days.
      2.338s  e3 is durable
      2.338s  crashed n2
      2.338s  n2 no longer leads
      2.606s  n1 leads term 3
      3.338s  r2 answered at once: contents => [leave pay]
      3.338s  the script ends: any faults are mended, and what's left is copied

    Failovers: 2
    Unread edits that were lost: 1 of 3
      e2  accepted by n1 at 0.333s  edit pay Weekly.
    Reads that had to wait: 0 of 2 (0 for copying, 0 only for a leader)

    """
  scenarios.run(main, autostart: false, files: [("day.txt", script)], () => {
    expect run_command("run --copy-after 0ms day.txt") == CommandResult { stdout: printed }
  })
}

test "a --copy-after that isn't whole milliseconds is refused, and the message says so" {
  with_tool(() => {
    refused = run_command("run --copy-after 1500us", input: "read pay\n")
    expect refused.exit_code == 2
      and refused.stdout == ""
      and refused.stderr.contains("milliseconds")
  })
}

test "a seed always generates the same script" {
  printed = """
    edit privacy Rules on contractors, revision 1.
    wait 16ms
    edit travel Rules on receipts, revision 1.
    wait 89ms
    edit safety Rules on receipts, revision 1.
    wait 47ms
    edit privacy Rules on contractors, revision 1.
    wait 66ms
    edit privacy Rules on contractors, revision 2.
    wait 13ms
    edit safety Rules on receipts, revision 1.
    wait 48ms
    edit privacy Rules on contractors, revision 3.
    wait 99ms
    search contractors
    wait 22ms

    """
  expect_output("generate --length 400ms --seed 7", "", printed)
}
