import ./bench { Bench }
import ./patience { long_patience, ticks_to_give_up, timeout_ticks }
import ./samples { granted, item, lease, pop, push, renew }
import ./service { Answer }

test "a request is answered once a majority holds it, and no sooner" {
  var bench = Bench(5)
  bench.submit(0, push(0, 0, "a"))
  bench.pass(0, 1)
  acknowledgment = bench.intercept(1, 0)
  bench.deliver(acknowledgment)
  bench.deliver(acknowledgment)
  expect bench.new_answers().is_empty()

  bench.pass(0, 4)
  bench.pass(4, 0)
  expect bench.new_answers() == [:pushed]
}

test "a lone node is its own majority" {
  var bench = Bench(1)
  bench.submit(0, pop(0, 0))
  expect bench.new_answers() == [:empty]
}

test "a backup ignores requests" {
  var bench = Bench(3)
  bench.submit(1, push(0, 0, "a"))
  expect bench.in_flight.is_empty() and bench.nodes[1].log.size() == 0
}

test "a request that's sent again is logged once, and answered again" {
  var bench = Bench(3)
  bench.submit(0, push(0, 0, "a"))
  bench.submit(0, pop(1, 0))
  bench.submit(0, pop(1, 0))
  bench.settle([0, 1, 2])
  bench.submit(0, pop(1, 0))
  expect bench.new_answers()
    == [:pushed, :popped(Frozen.of(item("a"))), :popped(Frozen.of(item("a")))]
  expect bench.nodes[0].log.size() == 2
}

test "a backup that missed requests catches up at the next heartbeat" {
  var bench = Bench(3)
  for number in 0..3 {
    bench.submit(0, push(0, number, "a"))
    bench.settle([0, 1])
  }

  expect bench.nodes[2].log.size() == 0
  bench.run([0, 2], ticks: 1)
  expect bench.nodes[2].log.service.queue.size() == 3
}

test "a backup asks once in a tick for what it has missed, however many gaps it sees" {
  var bench = Bench(3)
  for client in 0..10 { bench.submit(0, pop(client, 0)) }
  after_gap = copy bench.intercept(0, 1)[1..]
  for _ in 0..2 {
    bench.deliver(after_gap)
    expect bench.intercept(1, 0).map(each => each.packet.message) is [:get_state(0)]
    bench.tick(1)
  }
}

test "a lost acknowledgment is made up for at the next heartbeat" {
  var bench = Bench(3)
  bench.submit(0, push(0, 0, "a"))
  bench.pass(0, 1)
  bench.settle([])
  bench.run([0, 1], ticks: 1)
  expect bench.new_answers() == [:pushed]
}

test "heartbeats keep a view alive" {
  var bench = Bench(3)
  bench.run([0, 1, 2], ticks: 100)
  expect bench.nodes.all(each => each.view == 0)
}

test "5 s of prompt echoes bring a primary's patience down, and late or scarce ones don't" {
  (lag, period, is_prompt) = each((0, 1, true), (1, 3, true), (5, 1, false), (0, 6, false))
  var primary = Node.founder(0, 3)
  primary.patience = long_patience()
  for tick in 1..=600 {
    some(:prepare(_, _, _, beat)) = primary.tick().packet?.message else panic("a primary beats")
    expect beat == Beat { number: tick, is_prompt: is_prompt and tick >= 500 }
    if tick % period == 0 and tick > lag { _ = primary.on_prepare_ok(1, 0, Size(tick - lag)) }
  }

  expect ticks_to_give_up(edit primary.patience) == if is_prompt { 10 } else { 10_240 }
}

test "after a prompt beat, a backup gives up in the short time, though older beats keep coming" {
  var backup = Node.founder(1, 3)
  backup.patience = long_patience()
  backup.hear_beat(Beat { number: 2000, is_prompt: true })
  for tick in 1..=timeout_ticks {
    backup.hear_beat(Beat { number: tick, is_prompt: false })
    expect backup.patience.wait() == (tick == timeout_ticks)
  }
}

test "any other beat is a sign of life, even out of order" {
  var backup = Node.founder(1, 3)
  for number in reverse 0..100 {
    backup.hear_beat(Beat { number, is_prompt: false })
    expect not backup.patience.wait()
  }
}

test "the next primary takes over, with a committed request that it never saw" {
  var bench = Bench(3)
  bench.submit(0, push(0, 0, "a"))
  bench.settle([0, 2])
  expect bench.new_answers() == [:pushed]

  bench.run([1, 2], ticks: timeout_ticks)
  expect bench.is_primary(1, view: 1)
  bench.submit(1, pop(1, 0))
  bench.settle([1, 2])
  expect bench.new_answers().last() == :popped(Frozen.of(item("a")))
}

test "a view whose primary is down is passed over" {
  var bench = Bench(5)
  bench.run([2, 3, 4], ticks: 4 * timeout_ticks)
  expect bench.is_primary(2, view: 2)
}

test "a minority starts no view, and doesn't run through their numbers" {
  var bench = Bench(5)
  bench.run([1, 2], ticks: 100)
  expect [1, 2].all(id => bench.nodes[id].view == 1 and bench.nodes[id].role is :changing(_))
}

test "a deposed primary commits nothing, and drops what it had logged" {
  var bench = Bench(3)
  bench.run([1, 2], ticks: timeout_ticks)
  bench.submit(0, push(0, 0, "never committed"))
  bench.settle([0, 1, 2])
  expect bench.new_answers().is_empty()

  bench.run([0, 1, 2], ticks: 1)
  expect bench.nodes[0].role is :backup and bench.nodes[0].log.size() == 0
}

test "a log from a later view beats a longer one" {
  var bench = Bench(3)
  for client in 0..3 { bench.submit(0, push(client, 0, "never committed")) }
  bench.run([1, 2], ticks: timeout_ticks)
  bench.submit(1, push(3, 0, "committed"))
  bench.settle([1, 2])

  bench.time_out(2)
  bench.settle([0, 2])
  expect bench.is_primary(2, view: 2)
  expect bench.nodes[2].log.entries == [Entry.of(push(3, 0, "committed"))]
}

test "a late copy of a view's start doesn't shorten a log" {
  var bench = Bench(3)
  bench.time_out(2)
  for _ in 0..2 {
    bench.pass(1, 2)
    bench.pass(2, 1)
  }

  start = bench.intercept(1, 2)
  bench.deliver(start)
  bench.submit(1, push(0, 0, "a"))
  bench.settle([1, 2])
  bench.deliver(start)
  expect bench.nodes[2].log.size() == 1
}

// A cluster in which every node has the item "a".
fn with_one_item(node_count: NodeCount) -> Bench {
  var bench = Bench(node_count)
  bench.submit(0, push(0, 0, "a"))
  bench.run(List<Size>.filled_by(node_count, id => id), ticks: 2)
  expect bench.new_answers() == [:pushed]
  bench
}

test "the queue outlives every node, if they restart one at a time" {
  var bench = with_one_item(3)
  for id in 0..3 {
    bench.restart(id)
    expect bench.nodes[id].log.size() == 0
    bench.run([0, 1, 2], ticks: 2 * timeout_ticks)
    expect bench.nodes[id].role is :backup and bench.nodes[id].log.service.queue.size() == 1
  }
}

test "the primary's word alone isn't enough to recover, and nor is a majority's without it" {
  var bench = with_one_item(5)
  bench.restart(4)
  bench.ask(4, each([0, 1, 1], [1, 2, 3]))
  expect bench.is_recovering(4)
  bench.ask(4, [0, 2])
  expect not bench.is_recovering(4)
}

test "a deposed primary's log isn't recovered" {
  var bench = with_one_item(5)
  bench.run([1, 2, 4], ticks: timeout_ticks)
  bench.restart(4)
  bench.ask(4, [0, 3, 2])
  expect bench.is_recovering(4)
  bench.ask(4, [1])
  expect bench.nodes[4].role is :backup and bench.nodes[4].view == 1
}

test "responses to an earlier life's request are ignored" {
  var bench = with_one_item(3)
  bench.restart(2)
  bench.tick(2)
  for peer in [0, 1] { bench.pass(2, peer) }
  stale = bench.intercept(0, 2) + bench.intercept(1, 2)
  expect stale.size == 2

  bench.restart(2)
  bench.deliver(stale)
  expect bench.is_recovering(2)
}

test "a recovering node doesn't help to commit" {
  var bench = Bench(3)
  bench.restart(2)
  bench.submit(0, push(0, 0, "a"))
  bench.run([0, 2], ticks: 100)
  expect bench.new_answers().is_empty()
}

test "a recovering node doesn't help to start a view" {
  var bench = with_one_item(3)
  bench.restart(2)
  bench.run([1, 2], ticks: 100)
  expect bench.nodes[1].role is :changing(_) and bench.is_recovering(2)
}

test "a majority that loses its memory stops the queue" {
  var bench = with_one_item(3)
  for id in each([0, 1], [1, 2], [0, 2], [0, 1, 2]) { bench.restart(id) }
  for _ in 0..10 {
    for id in 0..3 { bench.submit(id, pop(1, 0)) }
    bench.run([0, 1, 2], ticks: timeout_ticks)
  }

  expect bench.new_answers().is_empty()
  expect [0, 1, 2].count(id => bench.is_recovering(id)) >= 2
}

// If node 2 could vote here, there might never be a moment when a majority is in view 1.
test "a node that has restarted since it joined a view isn't one of its voters" {
  var bench = Bench(5)
  bench.time_out(2)
  joining = bench.intercept(2, 1)
  bench.settle([])
  bench.restart(2)
  bench.ask(2, [0, 3, 4])
  bench.settle([])
  bench.time_out(3)
  bench.pass(3, 1)
  bench.deliver(joining)
  expect bench.nodes[1].role is :electing(_, _)

  bench.pass(1, 2)
  expect bench.intercept(2, 1).map(each => each.packet.message) is [:start_view_change(1)]
}

test "with repeats held back, a primary still beats, and a backup says once that it has left" {
  var primary = Node.founder(0, 3), backup = Node.founder(2, 3), blank = Node.restarted(1, 3, 1)
  for tick in 1..=3 * timeout_ticks {
    expect primary.tick(may_repeat: false).packet is not none
    expect (backup.tick(may_repeat: false).packet is not none) == (tick == timeout_ticks)
    expect blank.tick(may_repeat: false).packet is none
  }

  expect backup.tick().packet?.message is some(:start_view_change(_))
  expect blank.tick().packet?.message is some(:recovery(_))
}

// Client 1 has just been given the item "a", for ten ticks.
fn with_one_lease(node_count: NodeCount) -> Bench {
  var bench = with_one_item(node_count)
  bench.submit(0, lease(1, 0, term: 100))
  bench.settle(List<Size>.filled_by(node_count, id => id))
  expect bench.new_answers() == [granted("a", attempt: 1)]
  bench
}

fn Bench.leased(self, id: NodeId) -> Size { @nodes[id].log.contents().leased }

test "a lease's time counts from the first tick after its commit, however long that took" {
  var bench = with_one_item(3)
  bench.submit(0, lease(1, 0, term: each(91, 100)))
  bench.run([0], ticks: each(0, 50))
  bench.run([0, 1], ticks: 11)
  expect bench.leased(0) == 1
  bench.run([0, 1], ticks: 1)
  expect bench.leased(0) == 0
}

test "a lone node lets a lease run out by itself" {
  var bench = with_one_lease(1)
  bench.run([0], ticks: 10)
  expect bench.leased(0) == 1
  bench.run([0], ticks: 1)
  expect bench.leased(0) == 0 and bench.new_answers().is_empty()
}

test "a primary that's cut off logs an expiry once, and frees nothing until it's heard" {
  var bench = with_one_lease(3)
  bench.run([0], ticks: 100)
  expect bench.leased(0) == 1 and bench.nodes[0].log.size() == 3
  bench.run([0, 1], ticks: 1)
  expect bench.leased(0) == 0
}

test "a renew keeps the lease if it's logged ahead of the expiry, even if it isn't committed yet" {
  var bench = with_one_lease(3)
  (ticks, answer, leased) = each((10, Answer.ok, 1), (11, Answer.no_lease, 0))
  bench.run([0], ticks)
  bench.submit(0, renew(1, 1, term: 100))
  bench.run([0], ticks: 50)
  bench.run([0, 1], ticks: 1)
  expect bench.new_answers() == [answer] and bench.leased(0) == leased
}

test "a primary whose expiry was dropped logs it again as soon as its turn comes" {
  var bench = with_one_lease(3)
  bench.run([0], ticks: 100)
  for view in 1..=3 {
    // Node 0 is left out until the last, so its expiry reaches nobody.
    bench.time_out(if view == 2 { 2 } else { 1 })
    bench.settle(if view == 3 { [0, 1] } else { [1, 2] })
    expect bench.is_primary(view % 3, view)
  }

  expect bench.leased(0) == 1 and bench.nodes[0].log.size() == 2
  bench.run([0, 1], ticks: 1)
  expect bench.leased(0) == 0
}

test "a new primary doesn't log an expiry that its view started with" {
  var bench = with_one_lease(3)
  bench.run([0, 1, 2], ticks: 10)
  bench.tick(0)
  bench.pass(0, 1)
  bench.settle([])
  bench.time_out(1)
  for _ in 0..2 {
    bench.pass(1, 2)
    bench.pass(2, 1)
  }

  expect bench.is_primary(1, view: 1) and bench.leased(1) == 1
  bench.run([1, 2], ticks: 5)
  expect bench.leased(1) == 0 and bench.nodes[1].log.size() == 3
}

test "a restarted node counts a lease's time from its recovery" {
  var bench = with_one_item(3)
  bench.submit(0, lease(1, 0, term: 500))
  bench.run([0, 1, 2], ticks: 20)
  bench.restart(1)
  bench.ask(1, [0, 2])
  bench.run([1, 2], ticks: 50)
  expect bench.is_primary(1, view: 1) and bench.leased(1) == 1
  bench.run([1, 2], ticks: 1)
  expect bench.leased(1) == 0
}
