// Runs the real main on a simulated machine. The tests here are about the command itself, and those
// in runs/, which has a file for each subject, use the same helpers.
import server/scenarios { CommandResult, run_command }

const tour: [u8] = embed "../examples/tour.txt"

pub const perfect_network = "loss 0%\nduplication 0%\ndelay 1ms\n"

pub fn with_tool(files: [(Str, [u8])] = [], scene: fn()) {
  scenarios.run(main, autostart: false, files: files, scene)
}

// Expects that the tool prints just this report, when it's given `input` on standard input.
pub fn expect_report(
  input: [u8],
  expected: Str,
  exit_code: u8,
  arguments: Str = "",
  files: [(Str, [u8])] = [],
) {
  with_tool(files, () => {
    expect run_command(arguments, input) == CommandResult { exit_code, stdout: "{expected}\n" }
  })
}

// The report's lines that have this word, without their times.
pub fn lines_with(word: Str, result: CommandResult) -> List<Text> {
  result.stdout.lines()
    .filter(line => line.contains(word))
    .map(line => copy line[line.find_or_end('.') + ".000  ".size..])
}

test "the tour, as README.md shows it" with scenarios {
  expected = """
      0.000  view 0 starts, with node 0 as primary
      0.020  push 1 laundry -> ok
      0.046  push 5 taxes -> ok
      0.098  push 5 dentist -> ok
      0.098  node 0 crashes and loses its memory
      0.098  node 0 restarts and begins to recover
      0.207  view 1 starts, with node 1 as primary
      0.220  node 0 recovers into view 1, with 3 items
      0.452  pop -> taxes (priority 5)
      0.552  node 1 crashes and loses its memory
      0.552  node 1 restarts and begins to recover
      0.552  node 2 crashes and loses its memory
      0.552  node 2 restarts and begins to recover
      5.552  pop -> no answer yet
     10.552  pop -> never answered
     10.552  node 0 is waiting for view 2 to start, with 2 items
     10.552  node 1 is recovering
     10.552  node 2 is recovering
     10.552  the queue has stopped: memory is lost on 2 of 3 nodes
    """
  expect_report("", expected, exit_code: 1, arguments: "tour", files: [("tour", tour)])
}

test "a script's file may have CR LF line ends, and the least and greatest priorities"
    with scenarios {
  script = "loss 0%\r\nduplication 0%\r\ndelay 1ms\r\n"
    + "push -9223372036854775808 least\r\npush 9223372036854775807 most\r\n"
    + "pop\r\npop\r\npop\r\nwait 100ms\r\n"
  expected = """
      0.000  view 0 starts, with node 0 as primary
      0.004  push -9223372036854775808 least -> ok
      0.008  push 9223372036854775807 most -> ok
      0.012  pop -> most (priority 9223372036854775807)
      0.016  pop -> least (priority -9223372036854775808)
      0.020  pop -> empty
      0.120  node 0 is the primary of view 0, with 0 items
      0.120  node 1 is a backup in view 0, with 0 items
      0.120  node 2 is a backup in view 0, with 0 items
    """
  expect_report("", expected, exit_code: 0, arguments: "jobs.txt --seed 7", files: [
    ("jobs.txt", script),
  ])
}

test "a file that's missing is named" with scenarios {
  file = each("x", "missing.txt")
  stderr = "diskless-queue: \"{file}\": no such file or folder\n"
  with_tool(() => {
    expect run_command(file) == CommandResult { exit_code: 2, stderr }
  })
}

test "the seed changes the times, and not the answers" with scenarios {
  input = "loss 40%\npush 1 a\npush 2 b\npush 2 c\npop\npop\npop\npop\n"
  with_tool(() => {
    first = run_command("--seed 2", input: input)
    second = run_command("- --seed 3", input: input)
    expect first == run_command("--seed 2", input: input) and first != second
    for result in [first, second] {
      expect result.exit_code == 0
      expect lines_with("pop", result) == [
        "pop -> b (priority 2)",
        "pop -> c (priority 2)",
        "pop -> a (priority 1)",
        "pop -> empty",
      ]
    }
  })
}

test "status describes each node" with scenarios {
  input = "loss 0%\npush 1 a\nwait 50ms\ncrash 2\ncrash 2\nstatus\nrestart 2\n"
  with_tool(() => {
    result = run_command("", input: input)
    expect lines_with("crashes", result).size == 1
    expect lines_with(" is ", result) == [
      "node 0 is the primary of view 0, with 1 item",
      "node 1 is a backup in view 0, with 1 item",
      "node 2 is down",
      "node 0 is the primary of view 0, with 1 item",
      "node 1 is a backup in view 0, with 1 item",
      "node 2 is a backup in view 0, with 1 item",
    ]
  })
}
