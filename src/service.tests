import ./model { Model }
import ./samples { granted, item, lease, pop, push, pushing, renew }

test "a pop that's sent twice takes one item, and its reply is kept" {
  var service = Service.new()
  expect service.run(push(0, 0, "a"))?.answer == :pushed
  expect service.run(push(0, 1, "b"))?.answer == :pushed

  first = service.run(pop(1, 0))
  expect first?.answer == :popped(Frozen.of(item("a")))
  expect service.run(pop(1, 0)) is none
  expect service.past_reply(pop(1, 0)) == first
  expect service.queue.size() == 1
}

test "a push that turns up after its client's next request isn't run again" {
  var service = Service.new()
  _ = service.run(push(0, 0, "a"))
  _ = service.run(pop(0, 1))
  expect service.run(push(0, 0, "a")) is none
  expect service.run(pop(0, 2))?.answer == :empty
}

test "each client has its own numbers" {
  var service = Service.new()
  _ = service.run(push(0, 7, "a"))
  expect service.past_reply(push(1, 7, "a")) is none
  expect service.run(push(1, 7, "a"))?.position == 1
}

type Few = Int where 0 <= it <= 2
type Step = push(priority: Few, name: Few?) | pop | take | done | release | renew | cancel(Few)

test "it answers as a plain list would, though each request comes twice" (
  steps: List<(Few, Step)>,
) {
  var service = Service.new(), model = Model {}
  for number, (client, step) in steps {
    operation: Operation = match step {
      :push(priority, none) => pushing("{number}", priority)
      :push(priority, some(name)) => pushing("job {name}", priority)
      :pop => :pop
      :take => :take(1)
      :done => :done
      :release => :release
      :renew => :renew(1)
      :cancel(name) => :cancel(Frozen.of("job {name}"))
    }

    request = Request { client, number, operation }
    expect service.run(request)?.answer == model.run(client, operation)
    expect service.run(request) is none
    expect service.queue.size() == model.items.size
    expect service.queue.leased() == model.items.count(each => each.holder is not none)
  }
}

test "an expiry that's too late leaves a renewed lease alone, and the client's next one too" {
  var service = Service.new()
  _ = service.run(push(0, 0, "a"))
  _ = service.run(lease(1, 0, term: 5))
  expect service.run(renew(1, 1, term: 5))?.answer == :ok
  service.expire(Lease { client: 1, since: 1 })
  expect service.queue.leased() == 1

  service.expire(Lease { client: 1, since: 2 })
  expect service.run(renew(1, 2, term: 5))?.answer == :no_lease
  expect service.run(lease(1, 3, term: 5))?.answer == granted("a", attempt: 2)
  service.expire(Lease { client: 1, since: 2 })
  expect service.queue.leased() == 1
}
