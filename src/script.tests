test "every command" {
  text = """
    # A comment, and then a blank line.

    nodes 5
    push -3 water   the plants  # and another
    ann: pop
    take 1ms
    ann: renew 4294967295s #the longest
    release
    ann: done
    cancel #7   Fix  #8 # by hand
    cancel: cancel #9
    crash 4 0 4
    restart 0
    partition 1 2
    heal
    loss 100%
    duplication 0%
    delay 7ms
    delay 0ms 2s
    wait 250ms
    status
    """
  expect parse(text) == Script {
    node_count: 5,
    commands: [
      :request(none, :push(Frozen.of(Item { priority: -3, name: "water the plants" }))),
      :request("ann", :pop),
      :request(none, :take(1)),
      :request("ann", :renew(4_294_967_295_000)),
      :request(none, :release),
      :request("ann", :done),
      :request(none, :cancel(Frozen.of("#7 Fix #8"))),
      :request("cancel", :cancel(Frozen.of("#9"))),
      :crash([4, 0]),
      :restart([0]),
      :partition([1, 2]),
      :heal,
      :loss(100),
      :duplication(0),
      :delay(Delay { least: 7, most: 7 }),
      :delay(Delay { least: 0, most: 2000 }),
      :wait(250),
      :status,
    ],
  }
}

expect parse("") == Script { node_count: 3, commands: [] }
expect parse("nodes 255").node_count == 255
expect parse("pop\r\n\r\nshove") fails BadLine { line_number: 3, problem: :unknown_command }

fn is_refused(problem: Problem, text: Str) -> Bool {
  _ = parse(text) catch bad { return bad.problem == problem }
  false
}

test "each mistake is named" {
  expect ["pop 1", "heal 0", "status x", "ann: pop 1"].all(text => is_refused(:extra_words, text))
  expect [
    "push",
    "push 1",
    "push a 1",
    "push 1.5 a",
    "push 9223372036854775808 a",
    "push 1 # a",
    "push #1 a",
    "ann: push 1 #",
    "ann: push #1 a",
  ].all(text => is_refused(:bad_push, text))
  expect ["ann:", ": pop", "ann: heal", "ann: #push 1 a"].all(text => is_refused(:bad_client, text))
  expect ["nodes", "nodes 0", "nodes 256", "nodes 3 3"].all(
    text => is_refused(:bad_node_count, text)
  )
  expect ["pop\nnodes 3", "nodes 3\nnodes 3"].all(text => is_refused(:late_node_count, text))
  expect ["crash", "crash 3", "restart -1", "partition 0 x", "nodes 1\ncrash 1"].all(
    text => is_refused(:bad_node, text)
  )
  expect ["loss", "loss 5", "loss 101%", "duplication -1%"].all(
    text => is_refused(:bad_percent, text)
  )
  expect ["wait", "wait 5", "wait ms", "wait -1s", "wait 4294967296s", "delay 1 2"].all(
    text => is_refused(:bad_time, text)
  )
  expect ["delay", "delay 2ms 1ms", "delay 1s 2s 3s"].all(text => is_refused(:bad_delay, text))
}

test "a lease's time has to be there, alone, and at least 1ms" {
  request = each("", "ann: ") + each("take", "renew")
  term = each("", "0ms", "0s", "5", "s", "-1s", "1.5s", "4294967296ms", "1s 1s", "#1s")
  expect is_refused(:bad_term, "{request} {term}")
}

expect ["done a", "release 1s", "ann: done a"].all(text => is_refused(:extra_words, text))

test "a cancel needs a name" {
  expect is_refused(:bad_cancel, each("", "ann: ") + each("cancel", "cancel #", "cancel # a"))
}
