// The priority queue that each node has a copy of.

pub data Item { priority: Int, name: Text }

// An item, and how many were pushed before it.
data Slot { item: Item, arrival: Size }

fn goes_before(a: Slot, b: Slot) -> Bool {
  a.item.priority > b.item.priority
    or (a.item.priority == b.item.priority and a.arrival < b.arrival)
}

pub type Queue {
  heap: Heap<Slot>,
  pushes: Size,
  // What's in the heap, oldest first.
  line: ProofOnly<List<Slot>>,
}
  claim is_heap(@heap.items(), goes_before)
  claim is_permutation(@heap.items(), @line)
  claim every slot in @line { slot.arrival < @pushes }
  claim every later in 0..@line.size {
    every earlier in 0..later { @line[earlier].arrival < @line[later].arrival }
  }

// The items that have been pushed and not popped, oldest first.
pub spec fn Queue.waiting(self) -> [Item] { @line.map(slot => slot.item) }

// Whether the item at `at` has the highest priority, and is the oldest of those that do.
pub spec fn is_next(waiting: [Item], at: Int) -> Bool {
  0 <= at < waiting.size
    and every other in 0..waiting.size { waiting[other].priority <= waiting[at].priority }
    and every older in 0..at { waiting[older].priority < waiting[at].priority }
}

// Where that item is.
pub spec fn next_position(waiting: [Item]) -> Int {
  require not waiting.is_empty()
  claim is_next(waiting, result)

  last = waiting.size - 1
  if last == 0 { return 0 }
  best = next_position(waiting[..last])
  if waiting[last].priority > waiting[best].priority { last } else { best }
}

pub fn Queue.new() -> Queue {
  claim result.waiting().is_empty()

  Queue { heap: Heap(), pushes: 0, line: proof_only([]) }
}

pub fn Queue.size(self) -> Size {
  claim result == @waiting().size

  @heap.size
}

pub fn Queue.push(edit self, take item: Item) {
  claim @waiting() == (old self).waiting() + [old item]

  slot = Slot { item, arrival: @pushes }
  @line = proof_only(@line + [slot])
  @heap.push(slot, goes_before)
  @pushes += 1
}

pub fn Queue.pop(edit self) -> Item? {
  spec before = (old self).waiting()
  claim (result is none) == before.is_empty()
  claim if result is none { @waiting().is_empty() }

  // The highest priority goes first, then the oldest, and all the other items stay.
  claim if result is some(item) {
    item == before[next_position(before)] and @waiting() == before.without(next_position(before))
  }

  slot = try @heap.pop(goes_before)
  spec at = @line.find(slot) else 0
  prove is_next(before, at)
  @line = proof_only(@line.without(at))
  slot.item
}
