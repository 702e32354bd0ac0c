// How the whole tool reads a script: its names, its comments and its mistakes.
import random
import server/scenarios { CommandResult, run_command }
import ../main { expect_report, lines_with, perfect_network, with_tool }

test "two names that differ only after a # come back whole" with scenarios {
  input = perfect_network + "push 1 fix bug #42\npush 1 fix bug #43\npop\npop\nwait 100ms\n"
  expected = """
      0.000  view 0 starts, with node 0 as primary
      0.004  push 1 fix bug #42 -> ok
      0.008  push 1 fix bug #43 -> ok
      0.012  pop -> fix bug #42 (priority 1)
      0.016  pop -> fix bug #43 (priority 1)
      0.116  node 0 is the primary of view 0, with 0 items
      0.116  node 1 is a backup in view 0, with 0 items
      0.116  node 2 is a backup in view 0, with 0 items
    """
  expect_report(input, expected, exit_code: 0)
}

test "only a # by itself ends a name" with scenarios {
  pushes = "push 1 #42\npush 2 a #note ## b# # the rest #is dropped\npush 3 c #\n"
  with_tool(() => {
    result = run_command("", input: perfect_network + pushes + "pop\npop\npop\nwait 100ms\n")
    expect result.exit_code == 0
    expect lines_with("->", result) == [
      "push 1 #42 -> ok",
      "push 2 a #note ## b# -> ok",
      "push 3 c -> ok",
      "pop -> c (priority 3)",
      "pop -> a #note ## b# (priority 2)",
      "pop -> #42 (priority 1)",
    ]
  })
}

test "outside a name, any word that begins with # starts a comment" with scenarios {
  input = """
    #push 9 not #this
    nodes 3 #three
    loss 0%
    duplication 0%
    delay 1ms
      #ann: push 9 nor this
    ann: push 1 order #7   for  #b # urgent
    wait 20ms #let it land
    bob: pop #push 1 x
    wait 100ms
    """
  with_tool(() => {
    result = run_command("", input: input)
    expect result.exit_code == 0
    expect lines_with("->", result)
      == ["ann: push 1 order #7 for #b -> ok", "bob: pop -> order #7 for #b (priority 1)"]
  })
}

test "a name with a # outlives its primary" with scenarios {
  input = perfect_network
    + "push 1 deploy #7\npush 2 #9\nwait 92ms\ncrash 0\nwait 1s\nrestart 0\nwait 100ms\npop\npop\n"
  with_tool(() => {
    result = run_command("", input: input)
    expect lines_with("recovers", result) == ["node 0 recovers into view 1, with 2 items"]
    expect lines_with("pop", result) == ["pop -> #9 (priority 2)", "pop -> deploy #7 (priority 1)"]
  })
}

test "a lone CR doesn't end a line, and a name's control characters are printed" with scenarios {
  (input, name) = each(("push 1 a\rpop\r", "a pop"), ("push 1 a\u{1b}[1m\n", "a\u{1b}[1m"))
  with_tool(() => {
    expect lines_with("->", run_command("", input: input)) == ["push 1 {name} -> ok"]
  })
}

// Words are built from pieces that mean something elsewhere in a script or a report.
const pieces: List<Text> = ["#", "a", "7", "-", ":", "%", "push", "pop", "é", "\"", "\\", "->"]

fn any_word(edit rng: random.Rng) -> Text {
  List<Text>.filled_by(rng.between(1, 3), _ => copy pieces[rng.below(pieces.size)]).join("")
}

test "a pop gives back the whole name that was pushed" (seed: Int) with scenarios {
  var rng = random.new(seed), input = copy perfect_network, expected = List<Text>()
  for priority in -10..10 {
    var words = List<Text>.filled_by(rng.between(1, 5), _ => any_word(edit rng))
    words.retain(word => word != "#")
    if words.is_empty() { continue }

    name = words.join(" ")
    client = ["", "ann: ", "push: ", "a#: "][rng.below(4)]
    comment = ["", " #", " # {any_word(edit rng)} #"][rng.below(3)]
    input.add("{client}push {priority} {name}{comment}\nwait 10ms\npop #{any_word(edit rng)}\n")
    expected.push("pop -> {name} (priority {priority})")
  }

  with_tool(() => {
    expect lines_with("(priority", run_command("", input: input)) == expected
  })
}

test "a script with a mistake isn't run at all" with scenarios {
  with_tool(() => {
    expect run_command("", input: "push 1 a\nshove\n")
      == CommandResult { exit_code: 2, stderr: "diskless-queue: line 2: unknown command\n" }
  })
}

test "the cluster's size has to come first" with scenarios {
  stderr = "diskless-queue: line 2: nodes has to be the first command\n"
  with_tool(() => {
    expect run_command("", input: "loss 0%\nnodes 5\npop\n")
      == CommandResult { exit_code: 2, stderr }
  })
}

test "a push whose comment comes before its name is a mistake" with scenarios {
  (input, line) = each(("push 1 a #1\npush 1 # 42\n", 2), ("push #1 a\n", 1))
  stderr = "diskless-queue: line {line}: expected a whole number as the priority, and then a name\n"
  with_tool(() => {
    expect run_command("", input: input) == CommandResult { exit_code: 2, stderr }
  })
}

test "a bad time or an extra word is a mistake" with scenarios {
  (input, problem) = each(
    ("push 1 a\ntake 1ms\nann: done\nann: renew 0s\n", "line 4: expected a time of at least 1ms"),
    (
      "ann: take 1s\nann: release #not mine\nann: done taxes\n",
      "line 3: this command takes nothing",
    ),
  )
  with_tool(() => {
    result = run_command("", input: input)
    expect result.exit_code == 2 and result.stdout == "" and result.stderr.contains(problem)
  })
}

test "a cancel with no name is a mistake, and a client's other mistakes mention cancel"
    with scenarios {
  (line, problem) = each(
    ("ann: cancel # which?", "expected the name of the items to cancel"),
    (
      "ann: heal",
      "expected a client's name, a colon, and then push, pop, take, done, release, renew or cancel",
    ),
  )
  with_tool(() => {
    expect run_command("", input: "push 5 taxes\n{line}\n")
      == CommandResult { exit_code: 2, stderr: "diskless-queue: line 2: {problem}\n" }
  })
}
