import ./queue { Lease }
import ./samples { item, lease, pop, push }

fn entries_of(requests: [Request]) -> List<Entry> { requests.map(each => Entry.of(each)) }

fn log_of(requests: [Request]) -> Log {
  var log = Log.new()
  log.append(entries_of(requests))
  log
}

fn excerpt_of(requests: [Request]) -> Excerpt {
  var log = log_of(requests)
  log.excerpt(0)
}

test "a request is run only once it's committed" {
  var log = log_of([push(0, 0, "a"), pop(1, 0)])
  expect log.standing(push(0, 0, "a")) is :pending and log.service.queue.size() == 0

  expect log.commit(1).map(reply => reply.answer) == [:pushed]
  expect log.standing(push(0, 0, "a")) is :answered(_)
  expect log.standing(pop(1, 0)) is :pending
  expect log.commit(2).map(reply => reply.answer) == [:popped(Frozen.of(item("a")))]

  expect log.commit(1).is_empty()
  expect log.committed() == 2
}

test "extending adds only what's missing" (first: u8, size: u8) {
  whole = List.filled_by(6, number => pop(0, number))
  from = Int(first) % 4
  to = from + Int(size) % 4
  var log = log_of(whole[..3])
  log.extend(from, excerpt_of(whole[from..to]))
  expect log.entries == entries_of(whole[..max(3, to)])
}

test "what isn't committed can be replaced" {
  var log = log_of([push(0, 0, "a"), push(1, 0, "b")])
  _ = log.commit(1)
  log.replace(excerpt_of([push(0, 0, "a"), pop(2, 0)]))
  expect log.standing(push(0, 0, "a")) is :answered(_) and log.standing(pop(2, 0)) is :pending
  expect log.standing(push(1, 0, "b")) is :unlogged
  expect log.commit(2).map(reply => reply.answer) == [:popped(Frozen.of(item("a")))]
}

test "an excerpt is of the log as it was then" {
  var log = log_of([push(0, 0, "a"), push(1, 0, "b")])
  early = log.excerpt(1)
  log.replace(excerpt_of([push(0, 0, "a"), pop(2, 0)]))
  log.append([Entry.of(pop(3, 0))])
  expect log.excerpt(1).list() == entries_of([pop(2, 0), pop(3, 0)])
  expect early.list() == entries_of([push(1, 0, "b")])
}

test "an expiry frees its item once it's committed, and is never a pending request" {
  var log = log_of([push(0, 0, "a"), lease(1, 0, term: 5)])
  _ = log.commit(2)
  log.append([:expiry(Lease { client: 1, since: 1 }), Entry.of(push(0, 1, "b"))])
  expect log.contents() == Contents { items: 1, leased: 1, pending: 1 }

  var other = Log.new()
  if each(true, false) { other.replace(log.excerpt(0)) } else { other.extend(0, log.excerpt(0)) }
  expect other.contents() == Contents { items: 0, leased: 0, pending: 3 }
  expect other.commit(3).size == 2
  expect other.contents() == Contents { items: 1, leased: 0, pending: 1 }
}
