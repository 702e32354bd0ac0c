// All the nodes together, and the four things that can happen to one of them.
import ./node { Node, Output }
import ./protocol { NodeCount, NodeId, Packet, is_majority }
import ./service { Request }

pub type Cluster { pub readonly nodes: List<Node> }

pub fn Cluster.new(node_count: NodeCount) -> Cluster {
  Cluster { nodes: List.filled_by(node_count, id => Node.founder(id, node_count)) }
}

pub fn Cluster.submit(edit self, id: NodeId, request: Request) -> Output {
  @nodes[id].submit(request)
}

pub fn Cluster.deliver(edit self, id: NodeId, packet: Packet) -> Output {
  @nodes[id].receive(packet)
}

pub fn Cluster.tick(edit self, id: NodeId) -> Output { @nodes[id].tick() }

// Replaces the node with a blank one. Counting its lives stands in for the clock that a real
// machine would read its nonce from.
pub fn Cluster.wipe(edit self, id: NodeId) {
  @nodes[id] = Node.restarted(id, @nodes.size, @nodes[id].nonce + 1)
}

// How many nodes have their memory.
pub fn Cluster.remembering(self) -> Size { @nodes.count(each => each.role is not :recovering(_)) }

pub fn Cluster.has_stopped(self) -> Bool { not is_majority(@remembering(), @nodes.size) }
