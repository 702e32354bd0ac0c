// How long the whole tool waits for an answer.
import server/scenarios { run_command }
import ../main { expect_report, lines_with, with_tool }

test "a request waits out a partition, and its client's next one waits behind it" with scenarios {
  input = "partition 0\npartition 1\nann: push 1 a\nann: pop\npush 0 b\nheal\n"
  with_tool(() => {
    result = run_command("", input: input)
    expect result.exit_code == 0
    expect lines_with("push 0", result) == ["push 0 b -> no answer yet", "push 0 b -> ok"]
    expect lines_with("ann", result) == ["ann: push 1 a -> ok", "ann: pop -> a (priority 1)"]
  })
}

test "a slow queue that's healthy is waited for" with scenarios {
  with_tool(() => {
    result = run_command("", input: "delay 1s\npush 1 a\npop\n")
    expect result.exit_code == 0
    expect lines_with("->", result) == ["push 1 a -> ok", "pop -> a (priority 1)"]
  })
}

test "both the script's own request and the last line are waited for on a slow network"
    with scenarios {
  input = """
    nodes 1
    loss 0%
    duplication 0%
    delay 3s
    push 1 a
    ann: pop
    """
  expected = """
      0.000  view 0 starts, with node 0 as primary
      6.000  push 1 a -> ok
     12.000  ann: pop -> a (priority 1)
     12.000  node 0 is the primary of view 0, with 0 items
    """
  expect_report(input, expected, exit_code: 0)
}

test "a wait lasts 40 times the longest delay" with scenarios {
  input = """
    crash 0 1 2
    delay 1ms 1s
    pop
    """
  expected = """
      0.000  view 0 starts, with node 0 as primary
      0.000  node 0 crashes and loses its memory
      0.000  node 1 crashes and loses its memory
      0.000  node 2 crashes and loses its memory
     40.000  pop -> no answer yet
     80.000  pop -> never answered
     80.000  node 0 is down
     80.000  node 1 is down
     80.000  node 2 is down
     80.000  the queue has stopped: memory is lost on 3 of 3 nodes
    """
  expect_report(input, expected, exit_code: 1)
}

test "a wait lasts from 5 s to 600 s, and goes by the delay that's in force" with scenarios {
  input = """
    nodes 1
    crash 0
    delay 125ms
    pop
    delay 126ms
    done
    delay 20s
    release
    delay 1ms
    """
  expected = """
      0.000  view 0 starts, with node 0 as primary
      0.000  node 0 crashes and loses its memory
      5.000  pop -> no answer yet
     10.040  done -> no answer yet
    610.040  release -> no answer yet
    615.040  pop -> never answered
    615.040  done -> never answered
    615.040  release -> never answered
    615.040  node 0 is down
    615.040  the queue has stopped: memory is lost on 1 of 1 node
    """
  expect_report(input, expected, exit_code: 1)
}

test "loss doesn't lengthen a wait, so a healthy queue can outlast it" with scenarios {
  with_tool(() => {
    result = run_command("", input: "loss 95%\npush 1 a\n")
    expect result.exit_code == 1 and result.stdout.contains(" 10.000  push 1 a -> never answered")
    expect lines_with("the queue", result).is_empty()
  })
}
