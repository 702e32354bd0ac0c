import ./bench { Bench }
import ./samples { item, pop, push }

test "a request is answered once a majority holds it, and no sooner" {
  var bench = Bench(5)
  bench.submit(0, push(0, 0, "a"))
  bench.pass(0, 1)
  acknowledgment = bench.intercept(1, 0)
  bench.deliver(acknowledgment)
  bench.deliver(acknowledgment)
  expect bench.new_answers().is_empty()

  bench.pass(0, 4)
  bench.pass(4, 0)
  expect bench.new_answers() == [:pushed]
}

test "a lone node is its own majority" {
  var bench = Bench(1)
  bench.submit(0, pop(0, 0))
  expect bench.new_answers() == [:empty]
}

test "a backup ignores requests" {
  var bench = Bench(3)
  bench.submit(1, push(0, 0, "a"))
  expect bench.in_flight.is_empty() and bench.nodes[1].log.size() == 0
}

test "a request that's sent again is logged once, and answered again" {
  var bench = Bench(3)
  bench.submit(0, push(0, 0, "a"))
  bench.submit(0, pop(1, 0))
  bench.submit(0, pop(1, 0))
  bench.settle([0, 1, 2])
  bench.submit(0, pop(1, 0))
  expect bench.new_answers() == [:pushed, :popped(item("a")), :popped(item("a"))]
  expect bench.nodes[0].log.size() == 2
}

test "a backup that missed requests catches up at the next heartbeat" {
  var bench = Bench(3)
  for number in 0..3 {
    bench.submit(0, push(0, number, "a"))
    bench.settle([0, 1])
  }

  expect bench.nodes[2].log.size() == 0
  bench.run([0, 2], ticks: 1)
  expect bench.nodes[2].log.service.queue.size() == 3
}

test "a lost acknowledgment is made up for at the next heartbeat" {
  var bench = Bench(3)
  bench.submit(0, push(0, 0, "a"))
  bench.pass(0, 1)
  bench.settle([])
  bench.run([0, 1], ticks: 1)
  expect bench.new_answers() == [:pushed]
}
