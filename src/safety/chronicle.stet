// All that the proofs remember of a cluster's run, and what a node's step does to that. A request,
// a packet and a tick are all such steps, so their proofs are put together once, here.
import ../node { Node, Output }
import ../protocol { NodeCount, NodeId, Packet }
import ../service { Entry, is_right }
import ./agreement { Past }
import ./closing { Entries, are_recovering, has_held_only }
import ./origin { has_logged_only }
import ./steps
import ./stopping { is_lost, pending_after }
import ./timing { Timeline }

pub spec data Chronicle {
  past: Past,
  timeline: Timeline,
  // Every request that has reached a node, and every expiry that a primary has logged.
  submitted: List<Entry>,
  // The packets that have been sent, and that the network may still have.
  pending: List<Packet>,
}

pub spec fn Chronicle.at_founding(node_count: NodeCount) -> Chronicle {
  Chronicle {
    past: Past.at_founding(node_count),
    timeline: Timeline.at_founding(node_count),
    submitted: [],
    pending: [],
  }
}

// `node` has just taken a step, in which it was given these entries to log, and sent `output`.
pub spec fn Chronicle.after_step(self, node: Node, given: [Entry], output: Output) -> Chronicle {
  past = @past.after_step(node, output)
  Chronicle {
    past,
    timeline: @timeline.after_commits(past.committed.size),
    submitted: @submitted + given,
    pending: pending_after(@pending, output),
  }
}

pub spec fn Chronicle.after_tick(self, id: NodeId) -> Chronicle {
  Chronicle { ..self, timeline: @timeline.after_tick(id) }
}

// `nodes` is the cluster before the step, and `heard` is the packet that `node` handled, if any.
pub proof fn stepping(
  before: Chronicle,
  nodes: [Node],
  heard: Packet?,
  given: [Entry],
  node: Node,
  output: Output,
) {
  require before.past.explains(nodes), node.id < nodes.size
  require has_logged_only(before.past.history.ledger, before.submitted)
  require every packet in before.pending { before.past.sent.has(packet) }
  require if heard is some(packet) { before.pending.has(packet) and packet.to.has(node.id) }
  require steps.is_step(nodes[node.id], heard, node, output)
  require steps.logs_only(nodes[node.id], given, node)

  spec next = before.after_step(node, given, output)
  spec next_nodes = nodes.with_item_at(node.id, node)

  require before.timeline.explains(next_nodes, before.past.committed)
  require before.timeline.has_no_early_expiry(before.past.committed, next.submitted)

  // The nodes still agree, and no answer is wrong.
  claim next.past.explains(next_nodes) and before.past.committed.is_prefix_of(next.past.committed)
  claim every reply in output.replies { is_right(reply, next.past.committed) }

  // Nothing is made up.
  claim has_logged_only(next.past.history.ledger, next.submitted)

  // No lease runs out early.
  claim next.timeline.explains(next_nodes, next.past.committed)
  claim next.timeline.has_no_early_expiry(next.past.committed, next.submitted)

  // A lost group stays lost, and takes in nothing new.
  claim every group: List<NodeId> {
    if is_lost(nodes, before.pending, group) { is_lost(next_nodes, next.pending, group) }
  }

  claim every group: List<NodeId> {
    every entries: Entries {
      if are_recovering(next_nodes, group)
          and has_held_only(before.past.history.ledger, group, entries.list) {
        has_held_only(next.past.history.ledger, group, entries.list)
      }
    }
  }

  past = before.past
  origin.stepping(past.history, nodes[node.id], heard, node, given, next.submitted)
  agreement.stepping(past, nodes, heard, node, output)
  stopping.no_step_helps(past, nodes, before.pending, heard, node, output)
  closing.stepping(past, nodes, node, next.past.history)
  timing.committing(
    before.timeline, next_nodes, past.committed, next.past.committed, next.submitted,
  )
}
