// These tests run the real main on a simulated machine.
import server/scenarios { CommandResult, run_command }

const failover: [u8] = embed "../examples/failover.txt"
const failover_output: [u8] = embed "../examples/failover.out"

fn with_tool(scene: fn()) {
  scenarios.run(main, autostart: false, files: [("failover.txt", failover.utf8_lossy())], scene)
}

test "the example prints what it should, from a file or from standard input" with scenarios {
  with_tool(() => {
    expected = CommandResult { stdout: failover_output.utf8_lossy() }
    expect run_command("run failover.txt") == expected
    expect run_command("run", input: failover.utf8_lossy()) == expected
  })
}

test "a script with a mistake isn't played" with scenarios {
  with_tool(() => {
    expect run_command("run --nodes 2", input: "edit a 1\n\ncrash n3\n")
      == CommandResult { exit_code: 1, stderr: "handbook: line 3: the cluster has no such node\n" }
  })
}

test "a missing file or a wrong option exits with 2" with scenarios {
  with_tool(() => {
    expect run_command("run x")
      == CommandResult { exit_code: 2, stderr: "handbook: \"x\": no such file or folder\n" }
    for option in ["--nodes 0", "--copy-after=-1s", "--copy-after 10us"] {
      expect run_command("run {option}").exit_code == 2
    }
  })
}

test "a script's control characters don't reach the terminal" with scenarios {
  with_tool(() => {
    printed = run_command("run", input: "edit \u{1b}a \u{1b}[2J\nread \u{1b}a\ncontents").stdout
    expect printed.contains("[2J") and not printed.contains("\u{1b}")
  })
}
