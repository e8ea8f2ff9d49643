// These tests run the real main on a simulated machine.
import server/scenarios { CommandResult, run_command }

const failover: [u8] = embed "../examples/failover.txt"
const failover_output: [u8] = embed "../examples/failover.out"
const split: [u8] = embed "../examples/split.txt"
const split_output: [u8] = embed "../examples/split.out"

fn with_tool(scene: fn()) {
  scenarios.run(main, autostart: false, files: [("failover.txt", failover.utf8_lossy())], scene)
}

test "the example prints what it should, from a file or from standard input" with scenarios {
  with_tool(() => {
    expected = CommandResult { stdout: failover_output.utf8_lossy() }
    expect run_command("run failover.txt") == expected
    expect run_command("run", input: failover.utf8_lossy()) == expected
  })
}

test "the example with a split follows its options, and reports what its end decides"
    with scenarios {
  with_tool(() => {
    expect run_command("run --nodes 5 --copy-after 2s --seed 7", input: split.utf8_lossy())
      == CommandResult { stdout: split_output.utf8_lossy() }
  })
}

test "a lone node is its own majority" with scenarios {
  with_tool(() => {
    printed = run_command("run -q --nodes 1", input: "edit a 1\nread a").stdout
    expect printed.ends_with("  r1  read a  0ms for e1 to be copied\n")
  })
}

test "a script with a mistake isn't played" with scenarios {
  with_tool(() => {
    expect run_command("run --nodes 2", input: "edit a 1\n\ncrash n3\n")
      == CommandResult { exit_code: 1, stderr: "handbook: line 3: the cluster has no such node\n" }
  })
}

test "a missing file or a wrong option exits with 2" with scenarios {
  with_tool(() => {
    expect run_command("run x")
      == CommandResult { exit_code: 2, stderr: "handbook: \"x\": no such file or folder\n" }
    for option in ["--nodes 0", "--copy-after=-1s", "--copy-after 10us"] {
      expect run_command("run {option}").exit_code == 2
    }
  })
}

test "a cluster that's too large to simulate is a wrong option" with scenarios {
  with_tool(() => {
    for nodes in [Int.max_value(), 5_555_555, 1001] {
      expect run_command("run --nodes {nodes}").exit_code == 2
    }
  })
}

test "a script's control characters don't reach the terminal" with scenarios {
  with_tool(() => {
    printed = run_command("run", input: "edit \u{1b}a \u{1b}[2J\nread \u{1b}a\ncontents").stdout
    expect printed.contains("[2J") and not printed.contains("\u{1b}")
  })
}

test "--quiet prints only the report, and --copy-after decides what a crash loses" with scenarios {
  with_tool(() => {
    expect run_command("run -q failover.txt").stdout == """
      Failovers: 1
      Unread edits that were lost: 1 of 4
        e4  accepted by n1 at 1.283s  edit pay Salaries are paid weekly.
      Reads that had to wait: 1 of 5 (1 for copying, 0 only for a leader)
        r3  read leave  6ms for e3 to be copied

      """
    expect run_command("run -q --copy-after 0ms failover.txt").stdout.contains("lost: 0 of 4")
  })
}

test "a generated script depends only on its seed, and can be played" with scenarios {
  with_tool(() => {
    generated = run_command("generate --seed 5").stdout
    expect generated == run_command("generate --seed 5").stdout
    expect generated != run_command("generate --seed 6").stdout
    expect run_command("generate --length 1ms").stdout.lines() is [_, "wait 1ms"]
    expect run_command("run -q", input: generated).stdout.starts_with("Failovers: ")
  })
}

test "the help says that --copy-after is when copying starts" with scenarios {
  with_tool(() => {
    expect run_command("run --help").stdout.contains("TIME  how long until copying starts")
  })
}
