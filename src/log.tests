import sim
import tasks
import ./samples { item, pop, push }

fn log_of(entries: [Request]) -> Log {
  var log = Log.new()
  for entry in entries { log.append(entry) }
  log
}

fn excerpt_of(entries: [Request]) -> Excerpt {
  var log = log_of(entries)
  log.excerpt(0)
}

test "a request is run only once it's committed" {
  var log = log_of([push(0, 0, "a"), pop(1, 0)])
  expect log.has(push(0, 0, "a")) and log.service.queue.size() == 0

  expect log.commit(1).map(reply => reply.answer) == [:pushed]
  expect log.service.past_reply(push(0, 0, "a")) is not none
  expect log.has(pop(1, 0)) and log.service.past_reply(pop(1, 0)) is none
  expect log.commit(2).map(reply => reply.answer) == [:popped(item("a"))]

  expect log.commit(1).is_empty()
  expect log.committed() == 2
}

test "extending adds only what's missing" (first: u8, size: u8) {
  whole = List.filled_by(6, number => pop(0, number))
  from = Int(first) % 4
  to = from + Int(size) % 4
  var log = log_of(whole[..3])
  log.extend(from, excerpt_of(whole[from..to]))
  expect log.entries == whole[..max(3, to)]
}

test "what isn't committed can be replaced" {
  var log = log_of([push(0, 0, "a"), push(1, 0, "b")])
  _ = log.commit(1)
  log.replace(excerpt_of([push(0, 0, "a"), pop(2, 0)]))
  expect log.has(pop(2, 0)) and not log.has(push(1, 0, "b"))
  expect log.commit(2).map(reply => reply.answer) == [:popped(item("a"))]
}

test "an excerpt is of the log as it was then" {
  var log = log_of([push(0, 0, "a"), push(1, 0, "b")])
  early = log.excerpt(1)
  log.replace(excerpt_of([push(0, 0, "a"), pop(2, 0)]))
  log.append(pop(3, 0))
  expect log.excerpt(1).list() == [pop(2, 0), pop(3, 0)] and early.list() == [push(1, 0, "b")]
}

fn replace_a_committed_request() {
  var log = log_of([push(0, 0, "a")])
  _ = log.commit(1)
  log.replace(excerpt_of([push(1, 0, "b")]))
}

test "a node would sooner crash than replace what's committed" {
  sim.allow_panics(1)
  expect tasks.isolated(replace_a_committed_request) fails tasks.StopReport { .. }
}
