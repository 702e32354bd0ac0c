// Replacing a primary, through the whole tool.
import server/scenarios { run_command }
import ../main { expect_report, lines_with, with_tool }

test "the primary's role goes round" with scenarios {
  input = "loss 0%\nrestart 0\nwait 1s\nrestart 1\nwait 1s\nrestart 2\n"
  with_tool(() => {
    expect lines_with("as primary", run_command("", input: input))
      == List<Text>.filled_by(4, view => "view {view} starts, with node {view % 3} as primary")
  })
}

test "a primary that's cut off with a minority commits nothing, and follows the new view afterward"
    with scenarios {
  input = """
    nodes 5
    loss 0%
    duplication 0%
    delay 1ms
    push 1 a
    wait 96ms
    partition 0 1
    wait 500ms
    pop
    wait 46ms
    status
    heal
    wait 100ms
    """
  expected = """
      0.000  view 0 starts, with node 0 as primary
      0.004  push 1 a -> ok
      0.393  view 2 starts, with node 2 as primary
      0.654  pop -> a (priority 1)
      0.700  node 0 is the primary of view 0, with 1 item and 1 request pending
      0.700  node 1 is a backup in view 0, with 1 item and 1 request pending
      0.700  node 2 is the primary of view 2, with 0 items
      0.700  node 3 is a backup in view 2, with 0 items
      0.700  node 4 is a backup in view 2, with 0 items
      0.800  node 0 is a backup in view 2, with 0 items
      0.800  node 1 is a backup in view 2, with 0 items
      0.800  node 2 is the primary of view 2, with 0 items
      0.800  node 3 is a backup in view 2, with 0 items
      0.800  node 4 is a backup in view 2, with 0 items
    """
  expect_report(input, expected, exit_code: 0)
}

test "a backup that returns from a partition can depose a healthy primary" with scenarios {
  with_tool(() => {
    result = run_command("", input: "partition 2\nwait 200ms\nheal\nwait 100ms\n")
    expect lines_with("as primary", result)
      == ["view 0 starts, with node 0 as primary", "view 1 starts, with node 1 as primary"]
  })
}

test "a new primary isn't shown as empty while it commits an answered push again" with scenarios {
  with_tool(() => {
    expect lines_with(" with 0 ", run_command("--seed 0", input: "push 1 a\nrestart 0\n")) == [
      "node 0 recovers into view 1, with 0 items and 1 request pending",
      "node 0 is a backup in view 1, with 0 items and 1 request pending",
      "node 1 is the primary of view 1, with 0 items and 1 request pending",
      "node 2 is a backup in view 1, with 0 items and 1 request pending",
    ]
  })
}

test "a pop is answered when the primary and the next twelve in line are down" with scenarios {
  input = "nodes 27\npush 1 a\ncrash 0 1 2 3 4 5 6 7 8 9 10 11 12\npop\n"
  with_tool(() => {
    expect lines_with("pop", run_command("", input: input)) == ["pop -> a (priority 1)"]
  })
}

test "each push is answered in time, as one primary after another is cut off" with scenarios {
  rounds = List<Text>.filled_by(20, round => "heal\npartition {round % 3}\npush 1 a\n")
  with_tool(() => {
    expect lines_with("push", run_command("", input: rounds.join("")))
      == List<Text>.filled(20, "push 1 a -> ok")
  })
}

test "a view starts even when packets take longer than the timeout" with scenarios {
  input = "delay 300ms 400ms\nduplication 100%\nrestart 0\nann: pop\nwait 30s\n"
  with_tool(() => {
    result = run_command("", input: input)
    expect lines_with("pop", result) == ["ann: pop -> empty"]
    expect lines_with("node 0 recovers", result).size == 1
  })
}

// Nodes once forgot their patience as soon as a view started, and this went on changing views.
test "the views settle down on a very slow network" with scenarios {
  input = "delay {each("5s", "1s 5s")}\nann: pop\nwait 300s\n"
  with_tool(() => {
    expect lines_with("pop", run_command("", input: input)) == ["ann: pop -> empty"]
  })
}

test "a failover is quick once the network has mended" with scenarios {
  set_time_limit(120s)
  (spell, calm) = each(("loss 99%", "60s"), ("delay 10s", "30s"))
  start = "push 1 a\n{spell}\nwait 300s\nloss 0%\ndelay 1ms\npush 2 b\nwait {calm}\n"
  with_tool(() => {
    // Whichever node is the primary, a second is enough.
    result =
      run_command("--seed 5", input: start + "crash {each(0..3)}\nann: pop\nwait 1s\nloss 100%\n")
    expect result.exit_code == 0 and lines_with("pop", result) == ["ann: pop -> b (priority 2)"]
  })
}
