// The command, which plays a script on a simulated cluster, or makes one up.
import cli
import io
import system
import ./events { Timed }
import ./report { Report }
import ./script { Step }
import ./simulation { NodeCount, Simulation }
import ./timeline
import ./workload { Workload }

// Simulates a replicated handbook that makes an edit durable before anyone reads it.
type Command =
  | run(RunOptions)            // play a script of edits, reads and faults
  | generate(GenerateOptions)  // print a random script

data RunOptions {
  script: cli.FileOrDash?,           // the script, which is otherwise read from standard input
  nodes: NodeCount = 3,              // how many nodes there are
  copy_after: Milliseconds = 500ms,  // how long until copying starts, for an edit that nobody reads
  seed: Int = 1,                     // chooses the network's delays and losses
  resend: Bool,                      // have editors send each lost edit again
  quiet: Bool,                       // print only the report, without the timeline
}

data GenerateOptions {
  length: Milliseconds = 10s,  // how much simulated time the script takes
  seed: Int = 1,               // chooses the script
}

type Milliseconds = Duration
  where it >= 0s and it.micros() % 1000 == 0, "must be whole milliseconds, from 0ms"

Command is cli.Cli
RunOptions is cli.Cli { script as "SCRIPT", quiet as "-q --quiet" }
GenerateOptions is cli.Cli

data BadScript { message: Text }

// The whole script is read first, so that one with a mistake prints nothing but the mistake.
fn read_script(options: RunOptions) -> List<Step> {
  var steps = List<Step>(), number = 0
  io.reader_or_stdin(options.script?.path()).each_line(lines => {
    // The reader ends a line at LF or CR LF, so any CR that's left ends one by itself.
    for line in lines.split('\r') {
      number += 1
      step = script.parse_line(line, options.nodes) catch problem {
        fail BadScript { message: "line {number}: {problem.message}" }
      }

      if step is some(found) { steps.push(found) }
    }
  })

  steps
}

// Adds events to the report, and returns their lines of the timeline if that's wanted.
fn record(events: [Timed], edit report: Report, quiet: Bool) -> Text {
  var lines = ""
  for timed in events {
    report.note(timed)
    if not quiet { lines.add(timeline.line(timed)) }
  }

  lines
}

fn run(options: RunOptions) {
  var steps = read_script(options)
  var simulation =
    Simulation.new(options.nodes, options.copy_after.ms(), options.seed, options.resend)
  var report = Report.new(options.resend)
  io.with_stdout(add => {
    for step in take steps.take() {
      add(record(simulation.play(step), edit report, options.quiet))
    }

    add(record(simulation.finish(), edit report, options.quiet))
    if not options.quiet { add("\n") }
    add(report.text())
  })
}

fn generate(options: GenerateOptions) {
  var workload = Workload.new(options.seed)
  io.with_stdout(add => workload.generate(options.length.ms(), step => add("{step.line()}\n")))
}

fn main() -> u8 {
  command = cli.read<Command>("handbook") catch e { return cli.report(e) }
  match command {
    :run(options) => run(options)
    :generate(options) => generate(options)
  } catch e {
    return match e {
      BadScript(bad) => io.report(1, "handbook: {system.unquoted_line(bad.message)}")
      io.Error(reason) => io.report(2, "handbook: {reason}")
    }
  }

  0
}
