// The proof of agreement, part 7: the whole cluster. Each node's committed requests are the start
// of one list, which only grows.
import ../node { Node, Output }
import ../protocol { NodeCount, NodeId, Packet, Roll, View }
import ../service { Entry }
import ./counting { everyone_counts }
import ./history { History, Life, crashing }
import ./induction { history_after, step_is_sound }
import ./ledger { Ledger, Reign, decisions_are_inherited, decisions_last }
import ./soundness { bystander_stays_sound, is_sound_node, sends_the_truth }
import ./steps
import ./truth { is_true, packet_stays_true }

// All that the proof remembers of a run.
pub spec data Past {
  history: History,
  // Every packet that was ever sent.
  sent: [Packet],
  // The most that any node has ever committed, and the view that its log was from.
  committed: [Entry],
  committed_in: View,
}

spec fn is_decided_log(ledger: Ledger, view: View, entries: [Entry]) -> Bool {
  ledger.has_started(view)
    and entries.is_prefix_of(ledger.log(view))
    and ledger.is_decided(view, entries.size)
}

pub spec fn Past.explains(self, nodes: [Node]) -> Bool {
  @history.is_sound()
    and nodes.size == @history.node_count()
    and every id in 0..nodes.size { nodes[id].id == id and is_sound_node(@history, nodes[id]) }
    and every packet in @sent { is_true(@history, packet) }
    and is_decided_log(@history.ledger, @committed_in, @committed)
    and every each in nodes { each.log.service.history.is_prefix_of(@committed) }
}

pub spec fn Past.at_founding(node_count: NodeCount) -> Past {
  ledger = Ledger {
    node_count,
    floors: range_list(0, node_count).map(_ => 0),
    holdings: SpecMap<(NodeId, View), Size>(),
    reigns: SpecMap<View, Reign>().with_entry(0, Reign { log: [], base: 0 }),
  }

  lives = range_list(0, node_count).map(_ => Life { nonce: 0, view: 0, floors_at_start: [] })
  history = History { ledger, lives, calls: SpecMap<(View, Roll), NodeId?>() }
  Past { history, sent: [], committed: [], committed_in: 0 }
}

pub proof fn founding(node_count: NodeCount, nodes: [Node]) {
  require nodes.size == node_count
  require every id in 0..node_count { nodes[id].is_founder(id, node_count) }
  claim Past.at_founding(node_count).explains(nodes)

  history = Past.at_founding(node_count).history
  everyone_counts(node_count, id => history.ledger.floor(id) >= 0)
}

// `node` has just taken a step, and sent `output`.
pub spec fn Past.after_step(self, node: Node, output: Output) -> Past {
  history = history_after(@history, node)
  sent = if output.packet is some(packet) { @sent + [packet] } else { @sent }
  if node.committed() <= @committed.size { return Past { ..self, history, sent } }
  Past { history, sent, committed: node.log.service.history, committed_in: node.last_normal }
}

pub proof fn stepping(past: Past, nodes: [Node], heard: Packet?, node: Node, output: Output) {
  require past.explains(nodes), node.id < nodes.size
  require if heard is some(packet) { past.sent.has(packet) and packet.to.has(node.id) }
  require steps.is_step(nodes[node.id], heard, node, output)

  spec next = past.after_step(node, output)
  claim next.explains(nodes.with_item_at(node.id, node))
  claim past.history.leads_to(next.history, node.id)
  claim past.committed.is_prefix_of(next.committed)
  claim every reply in output.replies { service.is_right(reply, next.committed) } by {
    prove node.log.service.history.is_prefix_of(next.committed)
    service.stays_right(reply, node.log.service.history, next.committed)
  }

  step_is_sound(past.history, nodes[node.id], heard, node)
  others_stay_sound(past, next.history, nodes, node.id)
  if output.packet is some(packet) { sends_the_truth(next.history, node, heard, packet) }
  if not node.is_recovering() {
    decided_logs_agree(
      next.history.ledger, past.committed_in, past.committed, node.last_normal,
      node.log.service.history,
    )
  }

  prove past.committed.is_prefix_of(next.committed)
  prove node.log.service.history.is_prefix_of(next.committed)
}

proof fn others_stay_sound(past: Past, next: History, nodes: [Node], actor: NodeId) {
  require past.explains(nodes), past.history.leads_to(next, actor)
  claim every id in 0..nodes.size {
    if id != actor { is_sound_node(next, nodes[id]) }
  } by {
    bystander_stays_sound(past.history, next, actor, nodes[id])
  }

  claim every packet in past.sent { is_true(next, packet) } by {
    packet_stays_true(past.history, next, actor, packet)
  }

  claim is_decided_log(next.ledger, past.committed_in, past.committed)

  decisions_last(past.history.ledger, next.ledger, past.committed_in, past.committed.size)
}

proof fn decided_logs_agree(
  ledger: Ledger,
  view: View,
  entries: [Entry],
  other_view: View,
  other: [Entry],
) {
  require ledger.is_sound(),
    is_decided_log(ledger, view, entries),
    is_decided_log(ledger, other_view, other)
  claim entries.is_prefix_of(other) or other.is_prefix_of(entries)

  latest = max(view, other_view)
  decisions_are_inherited(ledger, view, latest, entries.size)
  decisions_are_inherited(ledger, other_view, latest, other.size)
}

// `node` has just been made blank.
pub spec fn Past.after_wipe(self, node: Node) -> Past {
  Past { ..self, history: @history.after_crash(node.id, node.nonce) }
}

pub proof fn wiping(past: Past, nodes: [Node], node: Node) {
  require past.explains(nodes), node.id < nodes.size, node.node_count == nodes.size
  require node.is_blank(), node.nonce > nodes[node.id].nonce

  spec next = past.after_wipe(node)
  claim next.explains(nodes.with_item_at(node.id, node))

  crashing(past.history, node.id, node.nonce)
  others_stay_sound(past, next.history, nodes, node.id)
}
