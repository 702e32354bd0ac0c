// Runs the real main on a simulated machine. The tests here are about the command itself, and those
// in runs/, which has a file for each subject, use the same helpers.
import server/scenarios { CommandResult, run_command }

const tour: [u8] = embed "../examples/tour.txt"

pub const perfect_network = "loss 0%\nduplication 0%\ndelay 1ms\n"

pub fn with_tool(files: [(Str, [u8])] = [], scene: fn()) {
  scenarios.run(main, autostart: false, files: files, scene)
}

// Expects that the tool prints just this report, when it's given `input` on standard input.
pub fn expect_report(
  input: [u8],
  expected: Str,
  exit_code: u8,
  arguments: Str = "",
  files: [(Str, [u8])] = [],
) {
  with_tool(files, () => {
    expect run_command(arguments, input) == CommandResult { exit_code, stdout: "{expected}\n" }
  })
}

// The report's lines that have this word, without their times.
pub fn lines_with(word: Str, result: CommandResult) -> List<Text> {
  result.stdout.lines()
    .filter(line => line.contains(word))
    .map(line => copy line[line.find_or_end('.') + ".000  ".size..])
}

test "the tour, as README.md shows it" with scenarios {
  expected = """
      0.000  view 0 starts, with node 0 as primary
      0.020  push 1 laundry -> ok
      0.046  push 5 taxes -> ok
      0.098  push 5 dentist -> ok
      0.098  node 0 crashes and loses its memory
      0.098  node 0 restarts and begins to recover
      0.207  view 1 starts, with node 1 as primary
      0.220  node 0 recovers into view 1, with 3 items
      0.452  pop -> taxes (priority 5)
      0.552  node 1 crashes and loses its memory
      0.552  node 1 restarts and begins to recover
      0.552  node 2 crashes and loses its memory
      0.552  node 2 restarts and begins to recover
      5.552  pop -> no answer yet
     10.552  pop -> never answered
     10.552  node 0 is waiting for view 2 to start, with 2 items
     10.552  node 1 is recovering
     10.552  node 2 is recovering
     10.552  the queue has stopped: memory is lost on 2 of 3 nodes
    """
  expect_report("", expected, exit_code: 1, arguments: "tour", files: [("tour", tour)])
}

test "the seed changes the times, and not the answers" with scenarios {
  input = "loss 40%\npush 1 a\npush 2 b\npush 2 c\npop\npop\npop\npop\n"
  with_tool(() => {
    first = run_command("--seed 2", input: input)
    second = run_command("- --seed 3", input: input)
    expect first == run_command("--seed 2", input: input) and first != second
    for result in [first, second] {
      expect result.exit_code == 0
      expect lines_with("pop", result) == [
        "pop -> b (priority 2)",
        "pop -> c (priority 2)",
        "pop -> a (priority 1)",
        "pop -> empty",
      ]
    }
  })
}

test "the primary's role goes round" with scenarios {
  input = "loss 0%\nrestart 0\nwait 1s\nrestart 1\nwait 1s\nrestart 2\n"
  with_tool(() => {
    expect lines_with("as primary", run_command("", input: input))
      == List<Text>.filled_by(4, view => "view {view} starts, with node {view % 3} as primary")
  })
}

test "a request waits out a partition, and its client's next one waits behind it" with scenarios {
  input = "partition 0\npartition 1\nann: push 1 a\nann: pop\npush 0 b\nheal\n"
  with_tool(() => {
    result = run_command("", input: input)
    expect result.exit_code == 0
    expect lines_with("push 0", result) == ["push 0 b -> no answer yet", "push 0 b -> ok"]
    expect lines_with("ann", result) == ["ann: push 1 a -> ok", "ann: pop -> a (priority 1)"]
  })
}

test "a view starts even when packets take longer than the timeout" with scenarios {
  input = "delay 300ms 400ms\nduplication 100%\nrestart 0\nann: pop\nwait 30s\n"
  with_tool(() => {
    result = run_command("", input: input)
    expect lines_with("pop", result) == ["ann: pop -> empty"]
    expect lines_with("node 0 recovers", result).size == 1
  })
}

// Nodes once forgot their patience as soon as a view started, and this went on changing views.
test "the views settle down on a very slow network" with scenarios {
  input = "delay {each("5s", "1s 5s")}\nann: pop\nwait 300s\n"
  with_tool(() => {
    expect lines_with("pop", run_command("", input: input)) == ["ann: pop -> empty"]
  })
}

test "status describes each node" with scenarios {
  input = "loss 0%\npush 1 a\nwait 50ms\ncrash 2\ncrash 2\nstatus\nrestart 2\n"
  with_tool(() => {
    result = run_command("", input: input)
    expect lines_with("crashes", result).size == 1
    expect lines_with(" is ", result) == [
      "node 0 is the primary of view 0, with 1 item",
      "node 1 is a backup in view 0, with 1 item",
      "node 2 is down",
      "node 0 is the primary of view 0, with 1 item",
      "node 1 is a backup in view 0, with 1 item",
      "node 2 is a backup in view 0, with 1 item",
    ]
  })
}

// This once said that the queue had stopped, and then answered the pop.
test "the queue hasn't stopped while a recovery's responses are on their way" with scenarios {
  input = """
    loss 0%
    duplication 0%
    delay 10ms
    push 1 a
    restart 2
    wait 25ms
    restart 1
    status
    pop
    """
  with_tool(() => {
    result = run_command("", input: input)
    expect lines_with("the queue", result) == ["the queue may stop: memory is lost on 2 of 3 nodes"]
    expect lines_with("pop", result) == ["pop -> a (priority 1)"]
  })
}

test "it has stopped once those responses are lost" with scenarios {
  input =
    "loss 0%\ndelay 10ms\nrestart 2\nwait 25ms\nrestart 1\npartition 2\nstatus\nwait 5ms\nstatus\n"
  with_tool(() => {
    expect lines_with("the queue", run_command("", input: input + "heal\npop\n")) == [
      "the queue may stop: memory is lost on 2 of 3 nodes",
      "the queue has stopped: memory is lost on 2 of 3 nodes",
      "the queue has stopped: memory is lost on 2 of 3 nodes",
    ]
  })
}

test "half of an even cluster stops it at once, and fewer don't" with scenarios {
  with_tool(() => {
    result =
      run_command("", input: "nodes 4\ncrash 3\nstatus\npop\ncrash 2\nstatus\nrestart 2 3\npop\n")
    expect lines_with("the queue", result)
      == List<Text>.filled(2, "the queue has stopped: memory is lost on 2 of 4 nodes")
    expect lines_with("pop", result)
      == ["pop -> empty", "pop -> no answer yet", "pop -> never answered"]
  })
}

test "it has stopped once no view can start, though a majority had responded" with scenarios {
  input = "loss 0%\npush 1 a\nrestart 0\nwait 50ms\nrestart 1\nstatus\nwait 200ms\nstatus\npop\n"
  with_tool(() => {
    result = run_command("", input: input)
    expect lines_with("the queue", result) == [
      "the queue may stop: memory is lost on 2 of 3 nodes",
      "the queue has stopped: memory is lost on 2 of 3 nodes",
      "the queue has stopped: memory is lost on 2 of 3 nodes",
    ]
    expect lines_with("pop", result) == ["pop -> no answer yet", "pop -> never answered"]
  })
}

test "a new primary isn't shown as empty while it commits an answered push again" with scenarios {
  with_tool(() => {
    expect lines_with(" with 0 ", run_command("--seed 0", input: "push 1 a\nrestart 0\n")) == [
      "node 0 recovers into view 1, with 0 items and 1 request pending",
      "node 0 is a backup in view 1, with 0 items and 1 request pending",
      "node 1 is the primary of view 1, with 0 items and 1 request pending",
      "node 2 is a backup in view 1, with 0 items and 1 request pending",
    ]
  })
}

test "a pop is answered when the primary and the next twelve in line are down" with scenarios {
  input = "nodes 27\npush 1 a\ncrash 0 1 2 3 4 5 6 7 8 9 10 11 12\npop\n"
  with_tool(() => {
    expect lines_with("pop", run_command("", input: input)) == ["pop -> a (priority 1)"]
  })
}

test "each push is answered in time, as one primary after another is cut off" with scenarios {
  rounds = List<Text>.filled_by(20, round => "heal\npartition {round % 3}\npush 1 a\n")
  with_tool(() => {
    expect lines_with("push", run_command("", input: rounds.join("")))
      == List<Text>.filled(20, "push 1 a -> ok")
  })
}

test "a failover is quick once the network has mended" with scenarios {
  set_time_limit(120s)
  (spell, calm) = each(("loss 99%", "60s"), ("delay 10s", "30s"))
  start = "push 1 a\n{spell}\nwait 300s\nloss 0%\ndelay 1ms\npush 2 b\nwait {calm}\n"
  with_tool(() => {
    // Whichever node is the primary, a second is enough.
    result =
      run_command("--seed 5", input: start + "crash {each(0..3)}\nann: pop\nwait 1s\nloss 100%\n")
    expect result.exit_code == 0 and lines_with("pop", result) == ["ann: pop -> b (priority 2)"]
  })
}

test "a slow queue that's healthy is waited for" with scenarios {
  with_tool(() => {
    result = run_command("", input: "delay 1s\npush 1 a\npop\n")
    expect result.exit_code == 0
    expect lines_with("->", result) == ["push 1 a -> ok", "pop -> a (priority 1)"]
  })
}

test "both the script's own request and the last line are waited for on a slow network"
    with scenarios {
  input = """
    nodes 1
    loss 0%
    duplication 0%
    delay 3s
    push 1 a
    ann: pop
    """
  expected = """
      0.000  view 0 starts, with node 0 as primary
      6.000  push 1 a -> ok
     12.000  ann: pop -> a (priority 1)
     12.000  node 0 is the primary of view 0, with 0 items
    """
  expect_report(input, expected, exit_code: 0)
}

test "a wait lasts 40 times the longest delay" with scenarios {
  input = """
    crash 0 1 2
    delay 1ms 1s
    pop
    """
  expected = """
      0.000  view 0 starts, with node 0 as primary
      0.000  node 0 crashes and loses its memory
      0.000  node 1 crashes and loses its memory
      0.000  node 2 crashes and loses its memory
     40.000  pop -> no answer yet
     80.000  pop -> never answered
     80.000  node 0 is down
     80.000  node 1 is down
     80.000  node 2 is down
     80.000  the queue has stopped: memory is lost on 3 of 3 nodes
    """
  expect_report(input, expected, exit_code: 1)
}

test "a wait lasts from 5 s to 600 s, and goes by the delay that's in force" with scenarios {
  input = """
    nodes 1
    crash 0
    delay 125ms
    pop
    delay 126ms
    done
    delay 20s
    release
    delay 1ms
    """
  expected = """
      0.000  view 0 starts, with node 0 as primary
      0.000  node 0 crashes and loses its memory
      5.000  pop -> no answer yet
     10.040  done -> no answer yet
    610.040  release -> no answer yet
    615.040  pop -> never answered
    615.040  done -> never answered
    615.040  release -> never answered
    615.040  node 0 is down
    615.040  the queue has stopped: memory is lost on 1 of 1 node
    """
  expect_report(input, expected, exit_code: 1)
}
