// The proof that if half of the nodes or more are wiped at once, they never recover. Each of them
// needs a response from one of the others, and none of them will give one.
import ../node { Node, Output }
import ../protocol { NodeId, Packet }
import ./agreement { Past }
import ./history { entry_for }
import ./induction { count_is_tally }
import ./ledger { majorities_meet, tally }
import ./steps

pub spec fn responds_to(packet: Packet, node: Node) -> Bool {
  packet.to.has(node.id) and packet.message is :recovery_response(nonce, _) and nonce == node.nonce
}

// It has been wiped, and nobody has responded to it since.
pub spec fn is_just_wiped(node: Node, sent: [Packet]) -> Bool {
  node.is_blank() and every packet in sent { not responds_to(packet, node) }
}

// It's recovering, and has had no response from `group`, and none is on its way.
spec fn is_stranded(node: Node, sent: [Packet], group: [NodeId]) -> Bool {
  node.role is :recovering(reports)
    and every peer in group { entry_for(reports, peer) is none }
    and every packet in sent { not (group.has(packet.from) and responds_to(packet, node)) }
}

pub spec fn is_half_or_more(group: [NodeId], node_count: Size) -> Bool {
  2 * tally(node_count, id => group.has(id)) >= node_count
}

// The rest are no majority, and each of the group is waiting for the others.
pub spec fn is_lost(nodes: [Node], sent: [Packet], group: [NodeId]) -> Bool {
  Size.of(nodes.size) is some(node_count)
    and is_half_or_more(group, node_count)
    and every id in group { id < nodes.size and is_stranded(nodes[id], sent, group) }
}

pub proof fn wiping_half_loses_it(nodes: List<Node>, sent: List<Packet>, group: List<NodeId>) {
  require Size.of(nodes.size) is some(node_count) and is_half_or_more(group, node_count)
  require every id in group { id < nodes.size and is_just_wiped(nodes[id], sent) }
  claim is_lost(nodes, sent, group)
}

pub proof fn no_step_helps(past: Past, nodes: [Node], heard: Packet?, node: Node, output: Output) {
  require past.explains(nodes), node.id < nodes.size
  require if heard is some(packet) { past.sent.has(packet) and packet.to.has(node.id) }
  require steps.is_step(nodes[node.id], heard, node, output)
  claim every group: List<NodeId> {
    if is_lost(nodes, past.sent, group) {
      is_lost(nodes.with_item_at(node.id, node), past.after_step(node, output).sent, group)
    }
  } by {
    if group.has(node.id) {
      stays_recovering(nodes[node.id], heard, node, past.sent, group)
    }
  }
}

proof fn stays_recovering(
  before: Node,
  heard: Packet?,
  after: Node,
  sent: [Packet],
  group: [NodeId],
) {
  require is_stranded(before, sent, group), is_half_or_more(group, before.node_count)
  require before.role is :recovering(reports) and reports.size == before.node_count
  require if heard is some(packet) { sent.has(packet) and packet.to.has(before.id) }
  require steps.may_become(before, heard, after)
  claim is_stranded(after, sent, group)

  known = steps.known_reports(before, heard)
  count_is_tally(
    known,
    before.node_count,
    each => each is not none,
    peer => entry_for(known, peer) is not none,
  )
  majorities_meet(
    before.node_count,
    id => group.has(id),
    peer => entry_for(known, peer) is not none,
  )
}
