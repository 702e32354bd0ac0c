import ./bench { Bench }
import ./samples { item, pop, push }

test "a request is answered once a majority holds it, and no sooner" {
  var bench = Bench(5)
  bench.submit(0, push(0, 0, "a"))
  bench.pass(0, 1)
  acknowledgment = bench.intercept(1, 0)
  bench.deliver(acknowledgment)
  bench.deliver(acknowledgment)
  expect bench.new_answers().is_empty()

  bench.pass(0, 4)
  bench.pass(4, 0)
  expect bench.new_answers() == [:pushed]
}

test "a lone node is its own majority" {
  var bench = Bench(1)
  bench.submit(0, pop(0, 0))
  expect bench.new_answers() == [:empty]
}

test "a backup ignores requests" {
  var bench = Bench(3)
  bench.submit(1, push(0, 0, "a"))
  expect bench.in_flight.is_empty() and bench.nodes[1].log.size() == 0
}

test "a request that's sent again is logged once, and answered again" {
  var bench = Bench(3)
  bench.submit(0, push(0, 0, "a"))
  bench.submit(0, pop(1, 0))
  bench.submit(0, pop(1, 0))
  bench.settle([0, 1, 2])
  bench.submit(0, pop(1, 0))
  expect bench.new_answers() == [:pushed, :popped(item("a")), :popped(item("a"))]
  expect bench.nodes[0].log.size() == 2
}

test "a backup that missed requests catches up at the next heartbeat" {
  var bench = Bench(3)
  for number in 0..3 {
    bench.submit(0, push(0, number, "a"))
    bench.settle([0, 1])
  }

  expect bench.nodes[2].log.size() == 0
  bench.run([0, 2], ticks: 1)
  expect bench.nodes[2].log.service.queue.size() == 3
}

test "a lost acknowledgment is made up for at the next heartbeat" {
  var bench = Bench(3)
  bench.submit(0, push(0, 0, "a"))
  bench.pass(0, 1)
  bench.settle([])
  bench.run([0, 1], ticks: 1)
  expect bench.new_answers() == [:pushed]
}

test "heartbeats keep a view alive" {
  var bench = Bench(3)
  bench.run([0, 1, 2], ticks: 100)
  expect bench.nodes.all(each => each.view == 0)
}

test "the next primary takes over, with a committed request that it never saw" {
  var bench = Bench(3)
  bench.submit(0, push(0, 0, "a"))
  bench.settle([0, 2])
  expect bench.new_answers() == [:pushed]

  bench.run([1, 2], ticks: timeout_ticks)
  expect bench.is_primary(1, view: 1)
  bench.submit(1, pop(1, 0))
  bench.settle([1, 2])
  expect bench.new_answers().last() == :popped(item("a"))
}

test "a view whose primary is down is passed over" {
  var bench = Bench(5)
  bench.run([2, 3, 4], ticks: 4 * timeout_ticks)
  expect bench.is_primary(2, view: 2)
}

test "a minority starts no view, and doesn't run through their numbers" {
  var bench = Bench(5)
  bench.run([1, 2], ticks: 100)
  expect [1, 2].all(id => bench.nodes[id].view == 1 and bench.nodes[id].role is :changing(_))
}

test "a deposed primary commits nothing, and drops what it had logged" {
  var bench = Bench(3)
  bench.run([1, 2], ticks: timeout_ticks)
  bench.submit(0, push(0, 0, "never committed"))
  bench.settle([0, 1, 2])
  expect bench.new_answers().is_empty()

  bench.run([0, 1, 2], ticks: 1)
  expect bench.nodes[0].role is :backup and bench.nodes[0].log.size() == 0
}

test "a log from a later view beats a longer one" {
  var bench = Bench(3)
  for client in 0..3 { bench.submit(0, push(client, 0, "never committed")) }
  bench.run([1, 2], ticks: timeout_ticks)
  bench.submit(1, push(3, 0, "committed"))
  bench.settle([1, 2])

  bench.time_out(2)
  bench.settle([0, 2])
  expect bench.is_primary(2, view: 2)
  expect bench.nodes[2].log.entries == [push(3, 0, "committed")]
}

test "a late copy of a view's start doesn't shorten a log" {
  var bench = Bench(3)
  bench.time_out(2)
  for _ in 0..2 {
    bench.pass(1, 2)
    bench.pass(2, 1)
  }

  start = bench.intercept(1, 2)
  bench.deliver(start)
  bench.submit(1, push(0, 0, "a"))
  bench.settle([1, 2])
  bench.deliver(start)
  expect bench.nodes[2].log.size() == 1
}
