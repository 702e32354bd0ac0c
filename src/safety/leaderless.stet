// The proof of the other way to stop for good. No view is running and none can start, so nobody
// will ever respond to a recovering node again, however many responses it has already.
import ../node { Node, Output }
import ../protocol { NodeId, Packet }
import ./agreement { Past }
import ./counting { count_is_tally, most }
import ./history { entry_for }
import ./steps
import ./stopping { pending_after }

// Either of these could put a node in a running view.
pub spec fn may_admit(packet: Packet) -> Bool {
  packet.message is :start_view(_) | :recovery_response(_, _)
}

pub spec fn holds_vote(node: Node, voter: NodeId) -> Bool {
  node.role is :electing(_, votes) and entry_for(votes, voter) is not none
}

// It has its memory, or a vote that it cast before its crash is still about.
pub spec fn may_vote(nodes: [Node], pending: [Packet], id: NodeId) -> Bool {
  (id < nodes.size and not nodes[id].is_recovering())
    or any each in nodes { holds_vote(each, id) }
    or any packet in pending {
      packet.from == id and packet.message is :do_view_change(_, _)
    }
}

pub spec fn is_leaderless(nodes: [Node], pending: [Packet]) -> Bool {
  Size.of(nodes.size) is some(node_count)
    and every each in nodes { each.role is not :primary(_) | :backup }
    and every packet in pending { not may_admit(packet) }
    and not most(node_count, id => may_vote(nodes, pending, id))
}

pub proof fn stays_leaderless(
  nodes: [Node],
  pending: [Packet],
  next_nodes: [Node],
  next_pending: [Packet],
) {
  require is_leaderless(nodes, pending), next_nodes.size == nodes.size
  require every each in next_nodes { each.role is not :primary(_) | :backup }
  require every packet in next_pending { not may_admit(packet) }
  require every id in 0..nodes.size {
    if may_vote(next_nodes, next_pending, id) { may_vote(nodes, pending, id) }
  }

  claim is_leaderless(next_nodes, next_pending)
}

pub proof fn stepping(
  past: Past,
  nodes: [Node],
  pending: [Packet],
  heard: Packet?,
  node: Node,
  output: Output,
) {
  require past.explains(nodes), node.id < nodes.size, is_leaderless(nodes, pending)
  require if heard is some(packet) { pending.has(packet) }
  require steps.is_step(nodes[node.id], heard, node, output)
  claim node.is_recovering() == nodes[node.id].is_recovering()
  claim is_leaderless(nodes.with_item_at(node.id, node), pending_after(pending, output))

  before = nodes[node.id]

  if before.role is :electing(roll, _) and node.role is :primary(_) {
    count_is_tally(roll, nodes.size, each => each is not none, id => may_vote(nodes, pending, id))
  }

  prove node.role is not :primary(_) | :backup
  prove node.is_recovering() == before.is_recovering()

  stays_leaderless(
    nodes,
    pending,
    nodes.with_item_at(node.id, node),
    pending_after(pending, output),
  )
}
