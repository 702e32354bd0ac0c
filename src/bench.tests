// Nodes whose packets a test delivers by hand.
import ./node { Node, Output }
import ./protocol { NodeCount, NodeId, Packet }
import ./service { Answer, Request }

pub data Delivery { to: NodeId, packet: Packet }

pub data Bench { nodes: List<Node>, in_flight: List<Delivery> = [], answers: List<Answer> = [] }

pub fn Bench.new(node_count: NodeCount) -> Bench {
  Bench { nodes: List.filled_by(node_count, id => Node.founder(id, node_count)) }
}

fn Bench.post(edit self, output: Output) {
  for reply in output.replies { @answers.push(reply.answer) }
  packet = output.packet else return
  for to in packet.to { @in_flight.push(Delivery { to, packet }) }
}

pub fn Bench.submit(edit self, id: NodeId, request: Request) { @post(@nodes[id].submit(request)) }

pub fn Bench.tick(edit self, id: NodeId) { @post(@nodes[id].tick()) }

// Takes the packets between two nodes out of the network, to lose them or to deliver them later.
pub fn Bench.intercept(edit self, from: NodeId, to: NodeId) -> List<Delivery> {
  caught = @in_flight.filter(each => each.packet.from == from and each.to == to)
  @in_flight.retain(each => each.packet.from != from or each.to != to)
  caught
}

pub fn Bench.deliver(edit self, deliveries: [Delivery]) {
  for each in deliveries { @post(@nodes[each.to].receive(each.packet)) }
}

// Delivers what `from` has sent to `to` so far.
pub fn Bench.pass(edit self, from: NodeId, to: NodeId) { @deliver(@intercept(from, to)) }

// Lets these nodes talk until they fall silent. All other packets are lost.
pub fn Bench.settle(edit self, group: [NodeId]) {
  while not @in_flight.is_empty() {
    batch = replace(edit @in_flight, [])
    @deliver(batch.filter(each => group.has(each.to) and group.has(each.packet.from)))
  }
}

// Lets time pass for these nodes alone.
pub fn Bench.run(edit self, group: [NodeId], ticks: Size) {
  for _ in 0..ticks {
    for id in group { @tick(id) }
    @settle(group)
  }
}

// The answers that clients were sent since the last call.
pub fn Bench.new_answers(edit self) -> List<Answer> { replace(edit @answers, []) }

// Ticks one node until it gives up on its view.
pub fn Bench.time_out(edit self, id: NodeId) {
  view = @nodes[id].view
  while @nodes[id].view == view { @tick(id) }
}

pub fn Bench.is_primary(self, id: NodeId, view: Size) -> Bool {
  @nodes[id].role is :primary(_) and @nodes[id].view == view
}

// Wipes a node's memory, and switches it on again.
pub fn Bench.restart(edit self, id: NodeId) {
  @nodes[id] = Node.restarted(id, @nodes.size, @nodes[id].nonce + 1)
}

pub fn Bench.is_recovering(self, id: NodeId) -> Bool { @nodes[id].role is :recovering(_) }

// Has a recovering node ask these peers, and delivers their responses.
pub fn Bench.ask(edit self, id: NodeId, peers: [NodeId]) {
  @tick(id)
  for peer in peers {
    @pass(id, peer)
    @pass(peer, id)
  }
}
