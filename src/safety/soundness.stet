// The proof of agreement, part 5: what each node's memory says is true. It stays so while other
// nodes act, and so all that the node sends is true too.
import ../node { Node, Report }
import ../protocol { NodeId, Packet, Roll, View, Vote }
import ./history { History, entry_for }
import ./steps { is_majority_of, may_send }
import ./truth { is_true, is_true_log, is_true_report, is_true_vote }

pub spec fn is_sound_node(history: History, node: Node) -> Bool {
  node.node_count == history.node_count()
    and history.life(node.id).nonce == node.nonce
    and history.life(node.id).view == (if node.is_recovering() { -1 } else { node.view })
    and (node.is_recovering() or has_sound_log(history, node))
    and has_sound_role(history, node)
}

// Its log is true, and no older than any that it has held, in this life or another.
pub spec fn has_sound_log(history: History, node: Node) -> Bool {
  is_true_log(history, node.last_normal, node.log.entries, node.committed()) and every view: View {
    history.ledger.covers(node.id, view, node.last_normal, node.log.entries.size)
  }
}

pub spec fn has_sound_role(history: History, node: Node) -> Bool {
  view = node.view
  is_primary = node.is_primary_of(view)
  match node.role {
    :primary(held) => is_primary
      and node.last_normal == view
      and node.log.entries == history.ledger.log(view)
      and held.size == node.node_count
      and every id in 0..held.size { held[id] <= history.ledger.held(id, view) }
    :backup => not is_primary
      and node.last_normal == view
      and node.log.entries.size <= history.ledger.held(node.id, view)
    :changing(joined) => node.last_normal < view
      and not (is_primary and history.ledger.has_started(view))
      and history.all_have_joined(view, joined)
    :electing(roll, votes) => node.last_normal < view
      and is_primary
      and not history.ledger.has_started(view)
      and history.calls.has((view, roll))
      and roll.size == node.node_count
      and votes.size == node.node_count
      and is_majority_of(roll, node.node_count)
      and entry_for(roll, node.id) is not none
      and are_true_votes(history, view, roll, votes)
    :recovering(reports) => node.committed() == 0
      and reports.size == node.node_count
      and are_true_reports(history, node, reports)
  }
}

pub spec fn are_true_votes(history: History, view: View, roll: Roll, votes: [Vote?]) -> Bool {
  every id in 0..history.node_count() {
    if entry_for(votes, id) is some(vote) { is_true_vote(history, id, view, roll, vote) }
  }
}

pub spec fn are_true_reports(history: History, node: Node, reports: [Report?]) -> Bool {
  every peer in 0..history.node_count() {
    if entry_for(reports, peer) is some(report) {
      is_true_report(history, node.id, node.nonce, peer, report)
    }
  }
}

pub proof fn bystander_stays_sound(history: History, next: History, actor: NodeId, node: Node) {
  require history.leads_to(next, actor), is_sound_node(history, node), node.id != actor
  claim is_sound_node(next, node)

  if not node.is_recovering() {
    truth.log_stays_true(history, next, node.last_normal, node.log.entries, node.committed())
  }

  if node.role is :electing(roll, votes) {
    prove every id in 0..history.node_count() {
      if entry_for(votes, id) is some(vote) { is_true_vote(next, id, node.view, roll, vote) }
    }
  }
}

// A node that's on a call's roll, and still in the same life, casts a true vote.
pub proof fn own_vote_is_true(history: History, node: Node, roll: Roll, vote: Vote) {
  require history.is_sound(), node.node_count == history.node_count(), has_sound_log(history, node)
  require history.calls.has((node.view, roll)), node.last_normal < node.view
  require entry_for(roll, node.id) == history.life(node.id).nonce, steps.is_own_vote(node, vote)
  claim is_true_vote(history, node.id, node.view, roll, vote)
}

pub proof fn sends_the_truth(history: History, node: Node, heard: Packet?, packet: Packet) {
  require history.is_sound(), is_sound_node(history, node), may_send(node, heard, packet)
  require if heard is some(cause) { is_true(history, cause) }
  claim is_true(history, packet)
}
