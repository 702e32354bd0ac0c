// A simulated network, which loses, duplicates, delays and so reorders what it's given.
import random
import ./protocol { NodeCount, NodeId, Packet }
import ./service { Reply, Request }

// Simulated time, and lengths of it.
pub type Millis = Size
pub type Percent = Int where 0 <= it <= 100
pub data Delay { least: Millis, most: Millis } where least <= most

// With this much on its way, the network is crowded.
const crowded_size = 250_000

// How often a crowded network takes repeats, in the time of its longest delay.
const repeats_per_delay = 4

pub type Cargo =
  | packet(to: NodeId, packet: Frozen<Packet>)
  | request(to: NodeId, request: Request)
  | reply(from: NodeId, reply: Reply)

// `order` breaks ties, so that a run doesn't depend on how the heap does.
data Transit { due: Millis, order: Size, cargo: Cargo }

fn arrives_before(a: Transit, b: Transit) -> Bool { (a.due, a.order) < (b.due, b.order) }

pub type Network {
  pub loss: Percent = 10,
  pub duplication: Percent = 5,
  pub delay: Delay = Delay { least: 1, most: 10 },
  // Two nodes can talk if they have the same number here. Clients can reach them all.
  sides: List<Size>,
  partitions: Size = 0,
  in_flight: Heap<Transit> = Heap(),
  launched: Size = 0,
  rng: random.Rng,
  // All that it has ever been given.
  pub readonly given: ProofOnly<List<Cargo>> = proof_only([]),
}
  claim every transit in @in_flight.items() { @given.has(transit.cargo) }

pub spec fn Network.carries(self, cargo: Cargo) -> Bool {
  any transit in @in_flight.items() { transit.cargo == cargo }
}

pub fn Network.new(node_count: NodeCount, seed: Int) -> Network {
  Network { sides: List.filled(node_count, 0), rng: random.new(seed) }
}

// From now on, these nodes reach each other and no others.
pub fn Network.partition(edit self, group: [NodeId]) {
  @partitions += 1
  for id in group { @sides[id] = @partitions }
}

pub fn Network.heal(edit self) {
  for edit side in @sides { side = 0 }
}

pub fn Network.send(edit self, now: Millis, cargo: Cargo) {
  claim @given == old @given + [cargo]
  claim every other: Cargo {
    if @carries(other) { other == cargo or (old self).carries(other) }
  }

  @given = proof_only(@given + [cargo])
  if @is_cut(cargo) or @rng.below(100) < @loss { return }
  @launch(now, cargo)
  if @rng.below(100) < @duplication { @launch(now, cargo) }
}

fn Network.launch(edit self, now: Millis, take cargo: Cargo) {
  proved require @given.has(cargo)
  claim every other: Cargo {
    if @carries(other) { other == old cargo or (old self).carries(other) }
  }

  due = now + @rng.between(@delay.least, @delay.most)
  @in_flight.push(Transit { due, order: @launched, cargo }, arrives_before)
  @launched += 1
}

// The next thing that has arrived by `now`. What meets a partition on its way is lost.
pub fn Network.receive(edit self, now: Millis) -> Cargo? {
  // It makes nothing up.
  claim if result is some(cargo) { @given.has(cargo) and (old self).carries(cargo) }
  claim every cargo: Cargo {
    if @carries(cargo) { (old self).carries(cargo) }
  }

  while @in_flight.peek() is some(first) and first.due <= now {
    transit = @in_flight.pop(arrives_before) else panic("it has a first")
    if not @is_cut(transit.cargo) { return transit.cargo }
  }

  none
}

// How long senders should leave between two rounds of saying things again. At a steady rate, their
// repeats would pile up in step with the delay.
pub fn Network.repeat_gap(self) -> Millis {
  if @in_flight.size < crowded_size { 0 } else { @delay.most / repeats_per_delay }
}

// The packets that are on their way between nodes.
pub fn Network.packets(self) -> List<Frozen<Packet>> {
  claim every packet in result {
    any to: NodeId { @carries(:packet(to, packet)) }
  }

  claim every cargo: Cargo {
    if @carries(cargo) and cargo is :packet(_, packet) { result.has(packet) }
  }

  @in_flight.unordered()
    .filter_map(transit => if transit.cargo is :packet(_, packet) { copy packet } else { none })
}

fn Network.is_cut(self, cargo: Cargo) -> Bool {
  cargo is :packet(to, packet) and @sides[to] != @sides[packet.from]
}
