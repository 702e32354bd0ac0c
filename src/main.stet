// diskless-queue [SCRIPT] [--seed N]
import cli
import io
import ./report
import ./script { Script }
import ./simulation { Simulation }

// Runs a script against a replicated in-memory priority queue, over a lossy simulated network.
data Options {
  script: cli.FileOrDash?,  // the script, or else standard input
  seed: Int = 1,            // chooses what the network loses and delays
}

Options is cli.Cli { script as "SCRIPT" }

// Returns whether every request was answered.
fn play(plan: Script, seed: Int) -> Bool {
  var world = Simulation(plan.node_count, seed)
  for command in plan.commands {
    world.run(command)
    print_events(edit world)
    if command is :status { print_status(world) }
  }

  world.settle()
  print_events(edit world)
  unanswered = world.unanswered()
  for (client, operation) in unanswered {
    Console.print(report.unanswered_line(world.now, client, operation))
  }

  print_status(world)
  unanswered.is_empty()
}

fn print_events(edit world: Simulation) {
  for event in world.take_events() { Console.print(report.event_line(event)) }
}

fn print_status(world: Simulation) {
  for line in report.status_lines(world) { Console.print(line) }
}

fn main() -> u8 {
  options = cli.read<Options>("diskless-queue") catch e { return cli.report(e) }
  bytes = io.reader_or_stdin(options.script?.path()).read_all() catch e {
    return io.report(2, "diskless-queue: {e}")
  }

  text = bytes.utf8() else return io.report(2, "diskless-queue: the script isn't UTF-8")
  plan = script.parse(text) catch e {
    return io.report(2, "diskless-queue: line {e.line_number}: {e.problem.message}")
  }

  if play(plan, options.seed) { 0 } else { 1 }
}
