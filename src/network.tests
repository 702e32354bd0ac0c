import ./samples { pop }

fn perfect() -> Network {
  var network = Network(3, seed: 1)
  network.loss = 0
  network.duplication = 0
  network.delay = Delay { least: 5, most: 5 }
  network
}

fn between(from: NodeId, to: NodeId) -> Cargo {
  :packet(to, Frozen.of(Packet { from, to: [to], view: 0, message: :prepare_ok(0, none) }))
}

fn is_between(cargo: Cargo?, from: NodeId, to: NodeId) -> Bool {
  cargo is some(:packet(receiver, packet))
    and (receiver, packet.from, packet.view) == (to, from, 0)
    and packet.to == [to]
    and packet.message is :prepare_ok(0, none)
}

// Sends requests numbered from 0, and returns the numbers that come out.
fn carry(edit network: Network, count: Size) -> List<Size> {
  for number in 0..count { network.send(0, :request(0, pop(0, number))) }
  var numbers = List<Size>()
  while network.receive(1000) is some(:request(_, request)) { numbers.push(request.number) }
  numbers
}

test "nothing arrives before its time" {
  var network = perfect()
  network.send(10, between(0, 1))
  expect network.receive(14) is none
  expect is_between(network.receive(15), 0, 1)
  expect network.receive(1000) is none
}

test "it loses and duplicates at the rates that are set" {
  var network = perfect()
  expect carry(edit network, 4) == [0, 1, 2, 3]
  network.duplication = 100
  expect carry(edit network, 2) == [0, 0, 1, 1]
  network.loss = 100
  expect carry(edit network, 1000).is_empty()
  network.duplication = 0
  network.loss = 30
  expect 650 < carry(edit network, 1000).size < 750
}

test "uneven delays reorder" {
  var network = perfect()
  network.delay = Delay { least: 1, most: 100 }
  numbers = carry(edit network, 50)
  expect numbers.size == 50 and not numbers.is_sorted()
}

test "a partition stops what's on its way and what's sent, until it heals" {
  var network = perfect()
  network.send(0, between(0, 1))
  network.partition([1, 2])
  network.send(0, between(1, 2))
  expect is_between(network.receive(5), 1, 2)

  network.send(5, between(2, 0))
  network.heal()
  network.send(5, between(0, 2))
  expect is_between(network.receive(10), 0, 2)
  expect network.receive(1000) is none
}

test "repeats are spaced out only while it's crowded, and by the delay that it has now" {
  var network = perfect()
  network.delay = Delay { least: 1, most: 2000 }
  for _ in 1..crowded_size { network.send(0, :request(0, pop(0, 0))) }
  expect network.repeat_gap() == 0
  network.send(0, :request(0, pop(0, 0)))
  expect network.repeat_gap() == 500
  network.delay = Delay { least: 1, most: 40 }
  expect network.repeat_gap() == 10
}
