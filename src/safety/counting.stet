// Counting nodes. The rest of the proof rests on these facts about majorities.
import ../protocol { NodeId }

// How many of the nodes pass this test.
pub spec fn tally(node_count: Size, passes: fn(NodeId) -> Bool) -> Int {
  if node_count == 0 { 0 } else { tally(node_count - 1, passes) + Int(passes(node_count - 1)) }
}

// Whether more than half of the nodes pass this test.
pub spec fn most(node_count: Size, passes: fn(NodeId) -> Bool) -> Bool {
  2 * tally(node_count, passes) > node_count
}

pub spec fn is_half_or_more(group: [NodeId], node_count: Size) -> Bool {
  2 * tally(node_count, id => group.has(id)) >= node_count
}

pub proof fn everyone_counts(node_count: Size, passes: fn(NodeId) -> Bool) {
  require every id in 0..node_count { passes(id) }
  claim tally(node_count, passes) == node_count

  if node_count > 0 { everyone_counts(node_count - 1, passes) }
}

pub proof fn most_implies(node_count: Size, narrow: fn(NodeId) -> Bool, wide: fn(NodeId) -> Bool) {
  require every id in 0..node_count {
    if narrow(id) { wide(id) }
  }

  claim tally(node_count, narrow) <= tally(node_count, wide)

  if node_count > 0 { most_implies(node_count - 1, narrow, wide) }
}

pub proof fn majorities_meet(node_count: Size, one: fn(NodeId) -> Bool, other: fn(NodeId) -> Bool) {
  claim if tally(node_count, one) + tally(node_count, other) > node_count {
    any id in 0..node_count { one(id) and other(id) }
  }

  if node_count > 0 { majorities_meet(node_count - 1, one, other) }
}

// No node passes both tests.
pub proof fn share_the_nodes(node_count: Size, one: fn(NodeId) -> Bool, other: fn(NodeId) -> Bool) {
  require every id in 0..node_count { not (one(id) and other(id)) }
  claim tally(node_count, one) + tally(node_count, other) <= node_count

  if node_count > 0 { share_the_nodes(node_count - 1, one, other) }
}

// Each node passes one of them.
pub proof fn split_the_nodes(node_count: Size, one: fn(NodeId) -> Bool, other: fn(NodeId) -> Bool) {
  require every id in 0..node_count { one(id) != other(id) }
  claim tally(node_count, one) + tally(node_count, other) == node_count

  if node_count > 0 { split_the_nodes(node_count - 1, one, other) }
}

// The code counts items in a list, and the proof counts nodes.
pub proof fn count_is_tally<T: Exact>(
  by_node: [T],
  node_count: Size,
  counts: fn(T) -> Bool,
  passes: fn(NodeId) -> Bool,
) {
  require node_count == by_node.size
  require every id in 0..node_count {
    if counts(by_node[id]) { passes(id) }
  }

  claim by_node.count(counts) <= tally(node_count, passes)

  if node_count > 0 {
    count_is_tally(by_node[..node_count - 1], node_count - 1, counts, passes)
  }
}
