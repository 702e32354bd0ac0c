// Works out whether the queue has stopped for good. No node could: it takes a view of all of them,
// and of the network, since what a node sent before it crashed may still let another recover.
import ./node { Node }
import ./protocol { NodeCount, NodeId, Packet, is_majority }
import ./safety/closing { are_recovering }
import ./safety/counting { most }
import ./safety/leaderless { is_leaderless }
import ./safety/stopping { are_numbered, are_stranded, is_lost, is_stranded, responds_to }

pub spec fn unwrapped(in_flight: [Frozen<Packet>]) -> [Packet] { in_flight.map(each => each.value) }

pub fn has_stopped(nodes: [Node], in_flight: [Frozen<Packet>]) -> Bool {
  require nodes.size >= 1
  proved require are_numbered(nodes)

  spec pending = unwrapped(in_flight)
  claim result == any lost: List<NodeId> { is_lost(nodes, pending, lost) }

  has_no_leader = has_no_leader_to_come(nodes, in_flight)
  group = if has_no_leader { recovering_nodes(nodes) } else { stranded_nodes(nodes, in_flight) }
  has_rest = is_most(nodes.size, id => not group.has(id))
  proof counting.split_the_nodes(nodes.size, id => group.has(id), id => not group.has(id))
  prove if not has_rest { is_lost(nodes, pending, group) }
  prove every lost: List<NodeId> {
    if is_lost(nodes, pending, lost) { not has_rest }
  } by {
    counting.most_implies(nodes.size, id => lost.has(id), id => group.has(id))
  }

  not has_rest
}

fn recovering_nodes(nodes: [Node]) -> List<NodeId> {
  proved require are_numbered(nodes)
  claim are_recovering(nodes, result)
  claim every id in 0..nodes.size {
    if nodes[id].is_recovering() { result.has(id) }
  }

  nodes.filter_map(each => if each.role is :recovering(_) { each.id } else { none })
}

fn has_no_leader_to_come(nodes: [Node], in_flight: [Frozen<Packet>]) -> Bool {
  require nodes.size >= 1
  claim result == is_leaderless(nodes, unwrapped(in_flight))

  if nodes.any(each => each.role is :primary(_) | :backup) { return false }
  if in_flight.any(packet => packet.message is :start_view(_) | :recovery_response(_, _)) {
    return false
  }

  voters = Set.of(in_flight.filter_map(packet => if packet.message is :do_view_change(_, _) {
    packet.from
  } else {
    none
  }))

  not is_most(nodes.size, id => {
    (id < nodes.size and nodes[id].role is not :recovering(_))
      or nodes.any(each => each.role is :electing(_, votes) and votes.get(id) is some(some(_)))
      or voters.has(id)
  })
}

// The recovering nodes, less those that may recover, and those that they could then help to.
fn stranded_nodes(nodes: [Node], in_flight: [Frozen<Packet>]) -> List<NodeId> {
  proved require are_numbered(nodes)

  claim are_recovering(nodes, result)
  claim are_stranded(nodes, unwrapped(in_flight), result)
  claim holds_all_stranded(result, nodes, unwrapped(in_flight))

  pending: ProofOnly<List<Packet>> = proof_only(unwrapped(in_flight))
  coming = responses_in_flight(nodes, in_flight)
  var group = recovering_nodes(nodes)
  loop {
    invariant are_recovering(nodes, group) and holds_all_stranded(group, nodes, pending)

    at = group.find_where(id => may_recover(nodes[id], group, coming, pending)) else return group
    prove every lost: List<NodeId> {
      if are_recovering(nodes, lost) and are_stranded(nodes, pending, lost) {
        not lost.has(group[at])
      }
    } by {
      if lost.has(group[at]) {
        stopping.stays_stranded(nodes[group[at]], pending, lost, nodes[group[at]], pending, group)
      }
    }

    _ = group.remove(at)
  }
}

spec fn holds_all_stranded(group: [NodeId], nodes: [Node], pending: [Packet]) -> Bool {
  every lost: List<NodeId> {
    if are_recovering(nodes, lost) and are_stranded(nodes, pending, lost) {
      every id in lost { group.has(id) }
    }
  }
}

data Response { from: NodeId, to: NodeId }

spec fn lists_responses(coming: Set<Response>, node: Node, pending: [Packet]) -> Bool {
  every from: NodeId {
    coming.has(Response { from, to: node.id })
      == any packet in pending { packet.from == from and responds_to(packet, node) }
  }
}

fn responses_in_flight(nodes: [Node], in_flight: [Frozen<Packet>]) -> Set<Response> {
  proved require are_numbered(nodes)
  claim every each in nodes { lists_responses(result, each, unwrapped(in_flight)) }

  var coming = Set<Response>()
  for at, packet in in_flight {
    invariant every each in nodes { lists_responses(coming, each, unwrapped(in_flight)[..at]) }

    :recovery_response(nonce, _) = packet.message else continue
    spec before = coming
    for done, to in packet.to {
      invariant every each in nodes {
        every from: NodeId {
          coming.has(Response { from, to: each.id })
            == (before.has(Response { from, to: each.id })
              or (from == packet.from and each.nonce == nonce and packet.to[..done].has(each.id)))
        }
      }

      if nodes[to].nonce == nonce { coming.add(Response { from: packet.from, to }) }
    }
  }

  coming
}

fn may_recover(
  node: Node,
  group: [NodeId],
  coming: Set<Response>,
  pending: ProofOnly<List<Packet>>,
) -> Bool {
  proved require node.is_recovering() and lists_responses(coming, node, pending)
  claim result == not is_stranded(node, pending, group)

  :recovering(reports) = node.role else panic("only those are in the group")
  is_most(node.node_count, peer => {
    not group.has(peer)
      or reports.get(peer) is some(some(_))
      or coming.has(Response { from: peer, to: node.id })
  })
}

// Whether a majority of the nodes pass this test.
pub fn is_most(node_count: NodeCount, passes: fn(NodeId) -> Bool) -> Bool {
  claim result == most(node_count, passes)

  var count: Size = 0
  for id in 0..node_count {
    if passes(id) { count += 1 }
  }

  is_majority(count, node_count)
}
