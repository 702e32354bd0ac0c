fn drain(edit queue: Queue) -> List<Text> {
  var names = List<Text>()
  while queue.pop() is some(item) { names.push(item.name) }
  names
}

test "the highest priority goes first, and the oldest on ties" {
  var queue = Queue.new()
  for (priority, name) in [(1, "a"), (5, "b"), (-3, "c"), (5, "d"), (1, "e")] {
    queue.push(Item { priority, name })
  }

  expect queue.size() == 5
  expect drain(edit queue) == ["b", "d", "a", "e", "c"]
}

test "the extreme priorities are in order too" {
  var queue = Queue.new()
  queue.push(Item { priority: Int.min_value(), name: "least" })
  queue.push(Item { priority: Int.max_value(), name: "most" })
  expect drain(edit queue) == ["most", "least"]
}

type FewPriorities = Int where -1 <= it <= 1
type Step = push(FewPriorities) | pop

test "it agrees with a plain list" (steps: List<Step>) {
  var queue = Queue.new(), model = List<Item>()
  for number, step in steps {
    match step {
      :push(priority) => {
        item = Item { priority, name: "{number}" }
        queue.push(item)
        model.push(item)
        model.sort_by(each => -each.priority)  // It's stable, so the oldest stays in front.
      }
      :pop => {
        expected: Item? = if model.is_empty() { none } else { model.remove(0) }
        expect queue.pop() == expected
      }
    }

    expect queue.size() == model.size
  }
}
