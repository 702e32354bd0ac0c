// When the whole tool says that the queue has stopped, or that it may.
import server/scenarios { run_command }
import ../main { lines_with, with_tool }

test "half of an even cluster stops it at once, and fewer don't" with scenarios {
  with_tool(() => {
    result =
      run_command("", input: "nodes 4\ncrash 3\nstatus\npop\ncrash 2\nstatus\nrestart 2 3\npop\n")
    expect lines_with("the queue", result)
      == List<Text>.filled(2, "the queue has stopped: memory is lost on 2 of 4 nodes")
    expect lines_with("pop", result)
      == ["pop -> empty", "pop -> no answer yet", "pop -> never answered"]
  })
}

// This once said that the queue had stopped, and then answered the pop.
test "the queue hasn't stopped while a recovery's responses are on their way" with scenarios {
  input = """
    loss 0%
    duplication 0%
    delay 10ms
    push 1 a
    restart 2
    wait 25ms
    restart 1
    status
    pop
    """
  with_tool(() => {
    result = run_command("", input: input)
    expect lines_with("the queue", result) == ["the queue may stop: memory is lost on 2 of 3 nodes"]
    expect lines_with("pop", result) == ["pop -> a (priority 1)"]
  })
}

test "it has stopped once those responses are lost" with scenarios {
  input =
    "loss 0%\ndelay 10ms\nrestart 2\nwait 25ms\nrestart 1\npartition 2\nstatus\nwait 5ms\nstatus\n"
  with_tool(() => {
    expect lines_with("the queue", run_command("", input: input + "heal\npop\n")) == [
      "the queue may stop: memory is lost on 2 of 3 nodes",
      "the queue has stopped: memory is lost on 2 of 3 nodes",
      "the queue has stopped: memory is lost on 2 of 3 nodes",
    ]
  })
}

test "it has stopped once no view can start, though a majority had responded" with scenarios {
  input = "loss 0%\npush 1 a\nrestart 0\nwait 50ms\nrestart 1\nstatus\nwait 200ms\nstatus\npop\n"
  with_tool(() => {
    result = run_command("", input: input)
    expect lines_with("the queue", result) == [
      "the queue may stop: memory is lost on 2 of 3 nodes",
      "the queue has stopped: memory is lost on 2 of 3 nodes",
      "the queue has stopped: memory is lost on 2 of 3 nodes",
    ]
    expect lines_with("pop", result) == ["pop -> no answer yet", "pop -> never answered"]
  })
}
