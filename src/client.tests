import ./samples { pop, push, pushing }

test "it moves on at the first reply, and ignores a second" {
  var client = Client(7)
  client.add(pushing("a"))
  client.add(:pop)
  expect client.request() == push(7, 0, "a")

  reply = Reply { client: 7, number: 0, position: 0, answer: :pushed }
  expect client.accept(2, reply) == pushing("a")
  expect client.accept(1, reply) is none
  expect client.request() == pop(7, 1) and client.primary == 2
}

test "it asks again at every fifth tick, if it's waiting" {
  var client = Client(0)
  for _ in 0..7 { expect client.tick() is none }
  client.add(:pop)
  for tick in 1..=20 { expect (client.tick() == pop(0, 0)) == (tick % 5 == 0) }
}

test "a reply that it isn't waiting for doesn't use up a number" {
  var client = Client(0)
  expect client.accept(1, Reply { client: 0, number: 0, position: 0, answer: :empty }) is none
  client.add(:pop)
  expect client.request() == pop(0, 0)
}

test "a repeat that's held back goes out at the first chance" {
  var client = Client(0)
  client.add(:pop)
  for _ in 0..each(4..12) { expect client.tick(may_repeat: false) is none }
  expect client.tick() == pop(0, 0) and client.tick() is none
}
