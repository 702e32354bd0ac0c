// The proof that a stop is for good. Half of the nodes or more have lost their memory, each of them
// needs a response from one of the others, and none of them will give one. leaderless.stet has a
// second way to stop.
//
// `pending` is all the packets that may yet be delivered.
import ../node { Node, Output }
import ../protocol { NodeId, Packet }
import ./agreement { Past }
import ./closing { are_recovering }
import ./counting { count_is_tally, is_half_or_more, most, share_the_nodes }
import ./history { entry_for }
import ./leaderless { is_leaderless, stays_leaderless }
import ./steps

pub spec fn responds_to(packet: Packet, node: Node) -> Bool {
  packet.to.has(node.id) and packet.message is :recovery_response(nonce, _) and nonce == node.nonce
}

spec fn is_request_of(packet: Packet, node: Node) -> Bool {
  packet.from == node.id and packet.message is :recovery(nonce) and nonce == node.nonce
}

// It has been wiped, and hasn't yet asked to recover.
pub spec fn is_just_wiped(node: Node, pending: [Packet]) -> Bool {
  node.is_blank() and every packet in pending {
    not is_request_of(packet, node) and not responds_to(packet, node)
  }
}

// It has the peer's response to its request to recover, or that's on its way.
pub spec fn has_response(node: Node, peer: NodeId, pending: [Packet]) -> Bool {
  (node.role is :recovering(reports) and entry_for(reports, peer) is not none)
    or any packet in pending { packet.from == peer and responds_to(packet, node) }
}

// It can't hear from a majority, unless one of the group recovers first.
pub spec fn is_stranded(node: Node, pending: [Packet], group: [NodeId]) -> Bool {
  not most(node.node_count, peer => not group.has(peer) or has_response(node, peer, pending))
}

pub spec fn are_stranded(nodes: [Node], pending: [Packet], group: [NodeId]) -> Bool {
  every id in group { id < nodes.size and is_stranded(nodes[id], pending, group) }
}

// The rest are no majority. Each of the group is waiting for the others, or for a view to start.
pub spec fn is_lost(nodes: [Node], pending: [Packet], group: [NodeId]) -> Bool {
  Size.of(nodes.size) is some(node_count)
    and is_half_or_more(group, node_count)
    and are_recovering(nodes, group)
    and (is_leaderless(nodes, pending) or are_stranded(nodes, pending, group))
}

// Each node is in its place.
pub spec fn are_numbered(nodes: [Node]) -> Bool {
  every id in 0..nodes.size { nodes[id].id == id and nodes[id].node_count == nodes.size }
}

pub proof fn wiping_half_loses_it(nodes: List<Node>, pending: List<Packet>, group: List<NodeId>) {
  require are_numbered(nodes)
  require Size.of(nodes.size) is some(node_count) and is_half_or_more(group, node_count)
  require every id in group { id < nodes.size and is_just_wiped(nodes[id], pending) }
  claim is_lost(nodes, pending, group)

  prove every id in group { is_stranded(nodes[id], pending, group) } by {
    having_nothing_strands(nodes[id], pending, group)
  }
}

proof fn having_nothing_strands(node: Node, pending: [Packet], group: [NodeId]) {
  require is_half_or_more(group, node.node_count), is_just_wiped(node, pending)
  claim is_stranded(node, pending, group)

  share_the_nodes(
    node.node_count,
    id => group.has(id),
    peer => not group.has(peer) or has_response(node, peer, pending),
  )
}

// It stays stranded in a larger group, and if it gets nothing new from that group.
pub proof fn stays_stranded(
  before: Node,
  pending: [Packet],
  group: [NodeId],
  after: Node,
  next_pending: [Packet],
  next_group: [NodeId],
) {
  require is_stranded(before, pending, group), after.node_count == before.node_count
  require every peer in group {
    next_group.has(peer)
      and if has_response(after, peer, next_pending) { has_response(before, peer, pending) }
  }

  claim is_stranded(after, next_pending, next_group)
}

pub proof fn no_loss_helps(nodes: [Node], pending: [Packet], fewer: [Packet]) {
  require every packet in fewer { pending.has(packet) }
  claim every group: List<NodeId> {
    if is_lost(nodes, pending, group) { is_lost(nodes, fewer, group) }
  } by {
    if is_leaderless(nodes, pending) {
      stays_leaderless(nodes, pending, nodes, fewer)
    } else {
      prove every id in group { is_stranded(nodes[id], fewer, group) } by {
        stays_stranded(nodes[id], pending, group, nodes[id], fewer, group)
      }
    }
  }
}

pub proof fn no_wipe_helps(nodes: [Node], pending: [Packet], blank: Node) {
  require are_numbered(nodes), blank.id < nodes.size, blank.node_count == nodes.size
  require is_just_wiped(blank, pending)
  claim every group: List<NodeId> {
    if is_lost(nodes, pending, group) {
      is_lost(nodes.with_item_at(blank.id, blank), pending, group)
    }
  } by {
    if is_leaderless(nodes, pending) {
      stays_leaderless(nodes, pending, nodes.with_item_at(blank.id, blank), pending)
    }
  }
}

pub spec fn pending_after(pending: [Packet], output: Output) -> [Packet] {
  if output.packet is some(packet) { pending + [packet] } else { pending }
}

pub proof fn no_step_helps(
  past: Past,
  nodes: [Node],
  pending: [Packet],
  heard: Packet?,
  node: Node,
  output: Output,
) {
  require past.explains(nodes), node.id < nodes.size
  require if heard is some(packet) { pending.has(packet) and packet.to.has(node.id) }
  require steps.is_step(nodes[node.id], heard, node, output)

  spec next_nodes = nodes.with_item_at(node.id, node)
  spec next_pending = pending_after(pending, output)
  claim every group: List<NodeId> {
    if is_lost(nodes, pending, group) { is_lost(next_nodes, next_pending, group) }
  } by {
    if is_leaderless(nodes, pending) {
      leaderless.stepping(past, nodes, pending, heard, node, output)
    } else {
      if group.has(node.id) {
        stays_recovering(nodes[node.id], heard, node, pending, group)
      }

      prove every id in group { is_stranded(next_nodes[id], next_pending, group) } by {
        stays_stranded(nodes[id], pending, group, next_nodes[id], next_pending, group)
      }
    }
  }
}

proof fn stays_recovering(
  before: Node,
  heard: Packet?,
  after: Node,
  pending: [Packet],
  group: [NodeId],
) {
  require is_stranded(before, pending, group)
  require before.role is :recovering(reports) and reports.size == before.node_count
  require if heard is some(packet) { pending.has(packet) and packet.to.has(before.id) }
  require steps.may_become(before, heard, after)
  claim after.is_recovering()
  claim every peer: NodeId {
    if has_response(after, peer, pending) { has_response(before, peer, pending) }
  }

  count_is_tally(
    steps.known_reports(before, heard),
    before.node_count,
    each => each is not none,
    peer => not group.has(peer) or has_response(before, peer, pending),
  )
}
