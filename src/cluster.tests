// An adversary runs the cluster. It splits the nodes into groups, wipes them, rushes their clocks,
// and keeps every packet, to deliver it again long afterward.
import random
import ./bench { Delivery }
import ./model { Model }
import ./patience { timeout_ticks }
import ./samples { pushing }
import ./service { Answer, Operation, Term }

type Adversary {
  cluster: Cluster,
  rng: random.Rng,
  held_back: List<Delivery> = [],
  delivered: List<Delivery> = [],
  // Each request is from a new client, whose number is its place here.
  requests: List<Request> = [],
  // What any node has ever committed, and what one queue would answer to it.
  committed: List<Entry> = [],
  model: Model = Model {},
  expected: Map<Size, Answer> = Map(),
  answered: Set<Size> = Set(),
}

// Checks a step that node `id` has just taken, and holds back what it sent.
fn Adversary.observe(edit self, id: NodeId, output: Output) {
  log = @cluster.nodes[id].log
  for position in 0..log.committed() {
    entry = log.entries[position]
    if position == @committed.size {
      @committed.push(entry)
      match entry {
        :request(request) => {
          expect request.value == @requests[request.client] and not @expected.has(request.client)
          @expected[request.client] = @model.run(request.client, request.operation)
        }
        :expiry(lease) => @model.run_out(lease.client)
      }
    }

    expect entry == @committed[position]
  }

  for reply in output.replies {
    expect @expected.get(reply.client) == reply.answer
    @answered.add(reply.client)
  }

  packet = output.packet else return
  if @cluster.nodes[id].role is :recovering(_) { expect packet.message is :recovery(_) }
  for to in packet.to { @held_back.push(Delivery { to, packet }) }
}

fn Adversary.deliver(edit self, delivery: Delivery) {
  @observe(delivery.to, @cluster.deliver(delivery.to, delivery.packet))
}

fn Adversary.tick(edit self, id: NodeId) { @observe(id, @cluster.tick(id)) }

fn Adversary.submit_everywhere(edit self, request: Request) {
  for id in 0..@cluster.nodes.size { @observe(id, @cluster.submit(id, request)) }
}

fn Adversary.new_request(edit self) -> Request {
  client = @requests.size
  priority = @rng.below(3)
  operation: Operation = match @rng.below(11) {
    0..=4 => pushing("{client}", priority)
    5..=7 => :pop
    8 => :cancel(Frozen.of("{max(client - @rng.between(1, 3), 0)}"))
    else => :take(Term(@rng.between(1, 100)))
  }

  request = Request { client, number: 0, operation }
  @requests.push(request)
  request
}

// Delivers, in any order, what's been sent so far within the group.
fn Adversary.exchange(edit self, group: [NodeId]) {
  var batch = replace(edit @held_back, [])
  @rng.shuffle(edit batch)
  for each in take batch {
    if group.has(each.to) and group.has(each.packet.from) {
      @deliver(each)
      @delivered.push(each)
    } else {
      @held_back.push(each)
    }
  }
}

fn Adversary.act(edit self, may_stop_the_queue: Bool) {
  node_count = @cluster.nodes.size
  everyone = List<NodeId>.filled_by(node_count, id => id)
  group = @rng.sample(everyone, @rng.between(1, node_count))
  id = group[0]
  match @rng.below(12) {
    0 => if may_stop_the_queue or 2 * (@cluster.remembering() - 1) > node_count {
      @cluster.wipe(id)
      @tick(id)
    }
    1 => for _ in 0..2 * timeout_ticks { @tick_unheard(id) }
    2 => for each in group { @tick(each) }
    3 | 4 => @submit_everywhere(@new_request())
    5 => if @rng.choice(@requests) is some(request) { @submit_everywhere(request) }
    6 => for each in @rng.sample(@delivered, min(5, @delivered.size)) { @deliver(each) }
    7 => @held_back.retain(each => each.packet.from != id or not group.has(each.to))
    else => for _ in 0..@rng.between(1, 4) { @exchange(group) }
  }
}

// Ticks a node, and loses what it sends unless its view has changed.
fn Adversary.tick_unheard(edit self, id: NodeId) {
  view = @cluster.nodes[id].view
  output = @cluster.tick(id)
  if @cluster.nodes[id].view != view { @observe(id, output) }
}

// Lets everything through for a while, as a client keeps asking for `request`.
fn Adversary.relent(edit self, request: Request) {
  everyone = List<NodeId>.filled_by(@cluster.nodes.size, id => id)
  for _ in 0..50 * timeout_ticks {
    if @answered.has(request.client) and @cluster.remembering() == everyone.size { return }
    @submit_everywhere(request)
    for id in everyone { @tick(id) }
    while not @held_back.is_empty() { @exchange(everyone) }
  }
}

fn attacked(node_count: NodeCount, seed: Int, may_stop_the_queue: Bool) -> Adversary {
  var adversary = Adversary { cluster: Cluster(node_count), rng: random.new(seed) }
  for _ in 0..200 { adversary.act(may_stop_the_queue) }
  adversary
}

test "while a majority remembers, nothing is lost, and the cluster heals" {
  set_time_limit(120s)
  node_count = each(1..=5)
  for seed in 0..100 {
    var adversary = attacked(node_count, seed, may_stop_the_queue: false)
    last = adversary.new_request()
    adversary.relent(last)
    expect adversary.answered.has(last.client) and adversary.cluster.remembering() == node_count
  }
}

test "however many nodes forget, no answer is wrong" {
  set_time_limit(120s)
  node_count = each(1..=5)
  for seed in 0..100 { _ = attacked(node_count, seed, may_stop_the_queue: true) }
}

test "once half of the nodes or more have been wiped, no old packet starts the queue again" {
  set_time_limit(120s)
  (node_count, wiped_count) = each((1, 1), (2, 1), (2, 2), (3, 2), (4, 2), (4, 3), (5, 3))
  for seed in 0..5 {
    var adversary = attacked(node_count, seed, may_stop_the_queue: false)
    everyone = List<NodeId>.filled_by(node_count, id => id)
    wiped = adversary.rng.sample(everyone, wiped_count)
    for id in wiped { adversary.cluster.wipe(id) }

    last = adversary.new_request()
    adversary.held_back.extend(adversary.delivered)
    adversary.relent(last)
    expect not adversary.answered.has(last.client)
    expect wiped.all(id => adversary.cluster.nodes[id].role is :recovering(_))
  }
}
