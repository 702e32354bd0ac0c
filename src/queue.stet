// The priority queue that each node has a copy of. An item in it is free, or leased to one client.

pub data Item { priority: Int, name: Text }

// `since` is the position in the log of the take, or of the latest renew. No two leases share one.
pub data Lease { client: Size, since: Size }

// An item, how many were pushed before it, and how many takes have been given it.
data Slot { item: Item, arrival: Size, attempts: Size }

data Loan { slot: Slot, since: Size }

data Place { slot: Slot, lease: Lease? }

fn goes_before(a: Slot, b: Slot) -> Bool {
  a.item.priority > b.item.priority
    or (a.item.priority == b.item.priority and a.arrival < b.arrival)
}

pub type Queue {
  // The free items.
  heap: Heap<Slot>,
  // The others, by the client that holds each.
  loans: Map<Size, Loan>,
  pushes: Size,
  // What's in either, oldest first.
  line: ProofOnly<List<Place>>,
}
  claim is_heap(@heap.items(), goes_before)
  claim every slot: Slot {
    @heap.items().count_of(slot) == Int(@line.has(Place { slot, lease: none }))
  }
  claim every client, loan in @loans {
    @line.has(Place { slot: loan.slot, lease: Lease { client, since: loan.since } })
  }
  claim every place in @line {
    if place.lease is some(lease) {
      @loans.get(lease.client) == Loan { slot: place.slot, since: lease.since }
    }
  }
  claim @heap.size + @loans.size == @line.size
  claim every place in @line { place.slot.arrival < @pushes }
  claim every later in 0..@line.size {
    every earlier in 0..later { @line[earlier].slot.arrival < @line[later].slot.arrival }
  }

// No two clients hold one item, and one that's held isn't also free.
pub proof fn holding_is_exclusive(queue: Queue) {
  claim every client, loan in queue.loans {
    every other, theirs in queue.loans {
      other == client or theirs.slot.arrival != loan.slot.arrival
    } and every slot in queue.heap.items() { slot.arrival != loan.slot.arrival }
  }
}

spec fn free_slots(line: [Place]) -> [Slot] {
  line.filter(place => place.lease is none).map(place => place.slot)
}

// The heap has as many items of a name as the line has free ones.
proof fn names_tally(queue: Queue, name: Str) {
  claim queue.heap.items().count(slot => slot.item.name == name)
    == queue.line.count(place => place.slot.item.name == name and place.lease is none)

  prove every slot: Slot {
    free_slots(queue.line).count_of(slot) == queue.heap.items().count_of(slot)
  }

  permutation_filter(queue.heap.items(), free_slots(queue.line), slot => slot.item.name == name)
}

// An item and a lease as the claims see them, with no limit on their numbers.
pub spec data Job { item: Item, attempts: Int, lease: Hold? }
pub spec data Hold { client: Int, since: Int }

pub spec fn Lease.hold(self) -> Hold { Hold { client: @client, since: @since } }

// The items that have been pushed and not removed, oldest first.
pub spec fn Queue.jobs(self) -> [Job] {
  @line.map(place => Job {
    item: place.slot.item,
    attempts: place.slot.attempts,
    lease: place.lease?.hold(),
  })
}

// Whether the item at `at` is free, has the highest priority of those that are, and is the oldest
// of those that tie.
pub spec fn is_next(jobs: [Job], at: Int) -> Bool {
  0 <= at < jobs.size and jobs[at].lease is none and every other in 0..jobs.size {
    if jobs[other].lease is none {
      jobs[other].item.priority < jobs[at].item.priority
        or (jobs[other].item.priority == jobs[at].item.priority and at <= other)
    }
  }
}

// Where that item is, if any is free.
pub spec fn next_position(jobs: [Job]) -> Int? {
  claim if result is some(at) {
    is_next(jobs, at)
  } else {
    every job in jobs { job.lease is not none }
  }

  job = try jobs.last()
  last = jobs.size - 1
  best = next_position(jobs[..last])
  if job.lease is not none { return best }
  if best is some(at) and jobs[at].item.priority >= job.item.priority { at } else { last }
}

// Where the item is that this client holds, if it holds one.
pub spec fn held_position(jobs: [Job], client: Size) -> Int? {
  jobs.find_where(job => job.lease?.client == client)
}

pub spec fn with_lease(jobs: [Job], at: Int, lease: Hold?) -> [Job] {
  require 0 <= at < jobs.size

  jobs.with_item_at(at, Job { ..jobs[at], lease })
}

pub spec fn with_attempt(jobs: [Job], at: Int, lease: Hold) -> [Job] {
  require 0 <= at < jobs.size

  jobs.with_item_at(at, Job { item: jobs[at].item, attempts: jobs[at].attempts + 1, lease })
}

// A cancel leaves a leased item alone, since its holder was promised the whole of its time.
pub spec fn is_canceled_by(job: Job, name: Str) -> Bool {
  job.item.name == name and job.lease is none
}

pub fn Queue.new() -> Queue {
  claim result.jobs().is_empty()

  Queue { heap: Heap(), loans: Map(), pushes: 0, line: proof_only([]) }
}

// How many items there are, free or leased.
pub fn Queue.size(self) -> Size {
  claim result == @jobs().size

  @heap.size + @loans.size
}

pub fn Queue.leased(self) -> Size { @loans.size }

pub fn Queue.held_by(self, client: Size) -> Item? {
  claim result == if held_position(@jobs(), client) is some(at) { @jobs()[at].item } else { none }

  @loans.get(client)?.slot.item
}

// Whether the lease is still held, and hasn't been renewed.
pub fn Queue.has_lease(self, lease: Lease) -> Bool {
  claim result
    == (held_position(@jobs(), lease.client) is some(at) and @jobs()[at].lease == lease.hold())

  @loans.get(lease.client)?.since == lease.since
}

pub fn Queue.push(edit self, take item: Item) {
  claim @jobs() == (old self).jobs() + [Job { item: old item, attempts: 0, lease: none }]

  slot = Slot { item, arrival: @pushes, attempts: 0 }
  @line = proof_only(@line + [Place { slot, lease: none }])
  @heap.push(slot, goes_before)
  @pushes += 1
}

pub fn Queue.pop(edit self) -> Item? {
  spec before = (old self).jobs()

  // The highest priority goes first, then the oldest, and all the other items stay.
  claim if next_position(before) is some(at) {
    result == before[at].item and @jobs() == before.without(at)
  } else {
    result is none and @jobs() == before
  }

  slot = try @heap.pop(goes_before)
  spec at = @line.find(Place { slot, lease: none }) else 0
  prove is_next(before, at)
  @line = proof_only(@line.without(at))
  slot.item
}

// Removes every free item of this name, and returns how many there were.
pub fn Queue.cancel(edit self, name: Str) -> Size {
  spec before = (old self).jobs()
  claim @jobs() == before.filter(job => not is_canceled_by(job, name))
  claim result == before.count(job => is_canceled_by(job, name))

  proof names_tally(self, name)
  free = @heap.size
  @heap.retain(slot => slot.item.name != name, goes_before)
  @line = proof_only(@line.filter(place => place.slot.item.name != name or place.lease is not none))
  free - @heap.size
}

// Leases the item that `pop` would give. Returns it, and which attempt this is.
pub fn Queue.lend(edit self, lease: Lease) -> (Item, Size)? {
  proved require held_position(@jobs(), lease.client) is none

  spec before = (old self).jobs()
  claim if next_position(before) is some(at) {
    result is some((item, attempt))
      and item == before[at].item
      and attempt == before[at].attempts + 1
      and @jobs() == with_attempt(before, at, lease.hold())
  } else {
    result is none and @jobs() == before
  }

  var slot = try @heap.pop(goes_before)
  spec at = @line.find(Place { slot, lease: none }) else 0
  prove is_next(before, at)
  slot.attempts += 1
  @line = proof_only(@line.with_item_at(at, Place { slot, lease }))
  @loans[lease.client] = Loan { slot, since: lease.since }
  (slot.item, slot.attempts)
}

// Removes the client's item for good. This and the next two return whether it held one.
pub fn Queue.finish(edit self, client: Size) -> Bool {
  spec before = (old self).jobs()
  claim result == (held_position(before, client) is not none)
  claim @jobs()
    == if held_position(before, client) is some(at) { before.without(at) } else { before }

  if @loans.swap_remove(client) is none { return false }
  @line = proof_only(@line.without(held_position(before, client) else 0))
  true
}

// Frees the client's item, which keeps its age.
pub fn Queue.release(edit self, client: Size) -> Bool {
  spec before = (old self).jobs()
  claim result == (held_position(before, client) is not none)
  claim @jobs()
    == if held_position(before, client) is some(at) { with_lease(before, at, none) } else { before }

  loan = @loans.swap_remove(client) else return false
  spec at = held_position(before, client) else 0
  @line = proof_only(@line.with_item_at(at, Place { slot: loan.slot, lease: none }))
  @heap.push(loan.slot, goes_before)
  true
}

// Puts this lease in place of the one that its client holds.
pub fn Queue.renew(edit self, lease: Lease) -> Bool {
  spec before = (old self).jobs()
  claim result == (held_position(before, lease.client) is not none)
  claim @jobs()
    == if held_position(before, lease.client) is some(at) {
      with_lease(before, at, lease.hold())
    } else {
      before
    }

  edit loan = @loans.get(lease.client) else return false
  loan.since = lease.since
  spec at = held_position(before, lease.client) else 0
  @line = proof_only(@line.with_item_at(at, Place { slot: loan.slot, lease }))
  true
}
