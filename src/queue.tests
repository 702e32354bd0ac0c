fn drain(edit queue: Queue) -> List<Text> {
  var names = List<Text>()
  while queue.pop() is some(item) { names.push(item.name) }
  names
}

test "the highest priority goes first, and the oldest on ties" {
  var queue = Queue.new()
  for (priority, name) in [(1, "a"), (5, "b"), (-3, "c"), (5, "d"), (1, "e")] {
    queue.push(Item { priority, name })
  }

  expect queue.size() == 5
  expect drain(edit queue) == ["b", "d", "a", "e", "c"]
}

test "the extreme priorities are in order too" {
  var queue = Queue.new()
  queue.push(Item { priority: Int.min_value(), name: "least" })
  queue.push(Item { priority: Int.max_value(), name: "most" })
  expect drain(edit queue) == ["most", "least"]
}

type FewPriorities = Int where -1 <= it <= 1
type Step = push(FewPriorities) | pop

test "it agrees with a plain list" (steps: List<Step>) {
  var queue = Queue.new(), model = List<Item>()
  for number, step in steps {
    match step {
      :push(priority) => {
        item = Item { priority, name: "{number}" }
        queue.push(item)
        model.push(item)
        model.sort_by(each => -each.priority)  // It's stable, so the oldest stays in front.
      }
      :pop => {
        expected: Item? = if model.is_empty() { none } else { model.remove(0) }
        expect queue.pop() == expected
      }
    }

    expect queue.size() == model.size
  }
}

fn queue_of(items: [(Int, Str)]) -> Queue {
  var queue = Queue.new()
  for (priority, name) in items { queue.push(Item { priority, name }) }
  queue
}

test "a leased item is counted but passed over, and is gone once it's finished" {
  var queue = queue_of([(1, "a"), (5, "b")])
  expect queue.lend(Lease { client: 7, since: 2 }) == (Item { priority: 5, name: "b" }, 1)
  expect queue.size() == 2 and queue.leased() == 1 and queue.held_by(7)?.name == "b"
  expect drain(edit queue) == ["a"] and queue.lend(Lease { client: 8, since: 3 }) is none

  expect not queue.finish(8) and queue.size() == 1
  expect queue.finish(7) and queue.size() == 0 and queue.held_by(7) is none
}

test "a released item keeps its priority, its age and its attempts" {
  var queue = queue_of([(5, "a"), (5, "b")])
  for attempt in 1..=3 {
    expect queue.lend(Lease { client: attempt, since: attempt })?.1 == attempt
    if attempt == 3 { queue.push(Item { priority: 6, name: "c" }) }
    expect queue.release(attempt) and not queue.release(attempt)
  }

  expect drain(edit queue) == ["c", "a", "b"]
}

test "a renewed lease takes the old one's place" {
  var queue = queue_of([(1, "a")])
  first = Lease { client: 7, since: 1 }
  second = Lease { client: 7, since: 2 }
  expect not queue.renew(first) and not queue.has_lease(first)
  expect queue.lend(first) is not none and queue.has_lease(first)
  expect queue.renew(second) and queue.has_lease(second) and not queue.has_lease(first)
}

test "a cancel removes every item of just that name, and the others keep their order" {
  var queue = queue_of([(2, "a"), (9, "x"), (2, "X"), (2, "x"), (2, "xx"), (-1, "x"), (3, "b")])
  expect queue.cancel("x") == 3 and queue.cancel("x") == 0 and queue.size() == 4

  queue.push(Item { priority: 2, name: "x" })
  expect drain(edit queue) == ["b", "a", "X", "xx", "x"]
}

test "a cancel leaves a leased item with its holder, and removes it once it's free" {
  var queue = queue_of([(5, "x"), (1, "x")])
  lease = Lease { client: 7, since: 2 }
  expect queue.lend(lease) is not none
  expect queue.cancel("x") == 1 and queue.size() == 1 and queue.has_lease(lease)
  expect queue.release(7) and queue.cancel("x") == 1 and queue.size() == 0
}
