// When the whole tool says that the queue has stopped, or that it may.
import server/scenarios { run_command }
import ../main { expect_report, lines_with, with_tool }

test "half of an even cluster stops it at once, and fewer don't" with scenarios {
  with_tool(() => {
    result =
      run_command("", input: "nodes 4\ncrash 3\nstatus\npop\ncrash 2\nstatus\nrestart 2 3\npop\n")
    expect lines_with("the queue", result)
      == List<Text>.filled(2, "the queue has stopped: memory is lost on 2 of 4 nodes")
    expect lines_with("pop", result)
      == ["pop -> empty", "pop -> no answer yet", "pop -> never answered"]
  })
}

test "the half of an even cluster that remembers can't commit, or help the other half to recover"
    with scenarios {
  input = """
    nodes 4
    loss 0%
    duplication 0%
    delay 1ms
    push 2 a
    push 1 b
    wait 92ms
    crash 3
    pop
    wait 96ms
    restart 2 3
    pop
    """
  expected = """
      0.000  view 0 starts, with node 0 as primary
      0.004  push 2 a -> ok
      0.008  push 1 b -> ok
      0.100  node 3 crashes and loses its memory
      0.104  pop -> a (priority 2)
      0.200  node 2 crashes and loses its memory
      0.200  node 2 restarts and begins to recover
      0.200  node 3 restarts and begins to recover
      5.200  pop -> no answer yet
     10.200  pop -> never answered
     10.200  node 0 is the primary of view 0, with 1 item and 1 request pending
     10.200  node 1 is a backup in view 0, with 1 item and 1 request pending
     10.200  node 2 is recovering
     10.200  node 3 is recovering
     10.200  the queue has stopped: memory is lost on 2 of 4 nodes
    """
  expect_report(input, expected, exit_code: 1)
}

// This once said that the queue had stopped, and then answered the pop.
test "the queue hasn't stopped while a recovery's responses are on their way" with scenarios {
  input = """
    loss 0%
    duplication 0%
    delay 10ms
    push 1 a
    restart 2
    wait 25ms
    restart 1
    status
    pop
    """
  with_tool(() => {
    result = run_command("", input: input)
    expect lines_with("the queue", result) == ["the queue may stop: memory is lost on 2 of 3 nodes"]
    expect lines_with("pop", result) == ["pop -> a (priority 1)"]
  })
}

test "both nodes recover from such a close call, with all the data" with scenarios {
  input = """
    loss 0%
    duplication 0%
    delay 10ms
    push 1 a
    restart 2
    wait 25ms
    restart 1
    status
    pop
    wait 100ms
    """
  expected = """
      0.000  view 0 starts, with node 0 as primary
      0.040  push 1 a -> ok
      0.040  node 2 crashes and loses its memory
      0.040  node 2 restarts and begins to recover
      0.065  node 1 crashes and loses its memory
      0.065  node 1 restarts and begins to recover
      0.065  node 0 is the primary of view 0, with 1 item
      0.065  node 1 is recovering
      0.065  node 2 is recovering
      0.065  the queue may stop: memory is lost on 2 of 3 nodes
      0.070  node 2 recovers into view 0, with 1 item
      0.090  node 1 recovers into view 0, with 1 item and 1 request pending
      0.105  pop -> a (priority 1)
      0.205  node 0 is the primary of view 0, with 0 items
      0.205  node 1 is a backup in view 0, with 0 items
      0.205  node 2 is a backup in view 0, with 0 items
    """
  expect_report(input, expected, exit_code: 0)
}

test "it has stopped once those responses are lost" with scenarios {
  input =
    "loss 0%\ndelay 10ms\nrestart 2\nwait 25ms\nrestart 1\npartition 2\nstatus\nwait 5ms\nstatus\n"
  with_tool(() => {
    expect lines_with("the queue", run_command("", input: input + "heal\npop\n")) == [
      "the queue may stop: memory is lost on 2 of 3 nodes",
      "the queue has stopped: memory is lost on 2 of 3 nodes",
      "the queue has stopped: memory is lost on 2 of 3 nodes",
    ]
  })
}

test "it has stopped once no view can start, though a majority had responded" with scenarios {
  input = "loss 0%\npush 1 a\nrestart 0\nwait 50ms\nrestart 1\nstatus\nwait 200ms\nstatus\npop\n"
  with_tool(() => {
    result = run_command("", input: input)
    expect lines_with("the queue", result) == [
      "the queue may stop: memory is lost on 2 of 3 nodes",
      "the queue has stopped: memory is lost on 2 of 3 nodes",
      "the queue has stopped: memory is lost on 2 of 3 nodes",
    ]
    expect lines_with("pop", result) == ["pop -> no answer yet", "pop -> never answered"]
  })
}
