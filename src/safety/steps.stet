// The proof of agreement, part 3: the protocol without its timing. It says which changes a node may
// make and what it may then send. The node's code is proved to do nothing else.
import ../node { Node, Output, Report }
import ../protocol { Message, NodeId, Nonce, Packet, Roll, Snapshot, View, Vote }
import ../service { Entry }
import ./history { entry_for }

// `heard` is the packet that it was handling, if any.
pub spec fn is_step(before: Node, heard: Packet?, after: Node, output: Output) -> Bool {
  may_become(before, heard, after)
    and if output.packet is some(packet) { may_send(after, heard, packet) }
    and every reply in output.replies { service.is_right(reply, after.log.service.history) }
}

pub spec fn may_become(before: Node, heard: Packet?, after: Node) -> Bool {
  after.id == before.id
    and after.node_count == before.node_count
    and after.nonce == before.nonce
    and match after.role {
      :recovering(reports) => before.is_recovering()
        and keeps_log(before, after)
        and reports == known_reports(before, heard)
      :changing(joined) => joins(before, heard, after, joined)
      :electing(roll, votes) => calls_votes(before, heard, after, roll, votes)
        or collects_votes(before, heard, after, roll, votes)
      :backup => (before.role is :backup and after.view == before.view and keeps_log(before, after))
        or copies(before, heard, after)
        or follows(before, heard, after)
        or recovers(before, heard, after)
      :primary(held) => leads(before, heard, after, held) or wins(before, heard, after, held)
    }
}

pub spec fn keeps_log(before: Node, after: Node) -> Bool {
  after.log.entries == before.log.entries
    and after.committed() == before.committed()
    and after.last_normal == before.last_normal
}

// The message, if it's from this node and about this view.
pub spec fn heard_from(heard: Packet?, id: NodeId, view: View) -> Message? {
  if heard is some(packet) and packet.from == id and packet.view == view {
    packet.message
  } else {
    none
  }
}

pub spec fn is_majority_of<T: Exact>(by_node: [T?], node_count: Size) -> Bool {
  2 * by_node.count(each => each is not none) > node_count
}

// A node with memory may move to any later view, or go on waiting for its own.
pub spec fn may_wait_for(node: Node, view: View) -> Bool {
  not node.is_recovering()
    and (view > node.view or (view == node.view and node.role is :changing(_)))
}

pub spec fn joins(before: Node, heard: Packet?, after: Node, joined: Roll) -> Bool {
  may_wait_for(before, after.view)
    and keeps_log(before, after)
    and joined.size == after.node_count
    and entry_for(joined, after.id) == after.nonce
    and every id in 0..joined.size {
      if joined[id] is some(nonce) { knows_of_joining(before, heard, after.view, id, nonce) }
    }
}

pub spec fn knows_of_joining(
  node: Node,
  heard: Packet?,
  view: View,
  id: NodeId,
  nonce: Nonce,
) -> Bool {
  (id == node.id and nonce == node.nonce)
    or (view == node.view and node.role is :changing(joined) and entry_for(joined, id) == nonce)
    or (heard_from(heard, id, view) is some(:start_view_change(said)) and said == nonce)
}

pub spec fn is_own_vote(node: Node, vote: Vote) -> Bool {
  vote.last_normal == node.last_normal and vote.entries.contents == node.log.entries
}

pub spec fn calls_votes(
  before: Node,
  heard: Packet?,
  after: Node,
  roll: Roll,
  votes: [Vote?],
) -> Bool {
  joins(before, heard, after, roll)
    and after.is_primary_of(after.view)
    and is_majority_of(roll, after.node_count)
    and votes.size == after.node_count
    and every id in 0..votes.size {
      if votes[id] is some(vote) { id == after.id and is_own_vote(after, vote) }
    }
}

pub spec fn known_votes(node: Node, heard: Packet?) -> [Vote?] {
  :electing(roll, votes) = node.role else return []
  if heard is some(packet)
      and packet.view == node.view
      and packet.message is :do_view_change(answered, vote)
      and answered.value == roll
      and packet.from < votes.size {
    return votes.with_item_at(packet.from, vote)
  }

  votes
}

pub spec fn collects_votes(
  before: Node,
  heard: Packet?,
  after: Node,
  roll: Roll,
  votes: [Vote?],
) -> Bool {
  before.role is :electing(called, _)
    and roll == called
    and after.view == before.view
    and keeps_log(before, after)
    and votes == known_votes(before, heard)
}

pub spec fn is_best(best: Vote, votes: [Vote?]) -> Bool {
  votes.has(best) and every each in votes {
    if each is some(vote) {
      vote.last_normal < best.last_normal
        or (vote.last_normal == best.last_normal and vote.entries.size <= best.entries.size)
    }
  }
}

pub spec fn all_have_voted(roll: Roll, votes: [Vote?]) -> Bool {
  every id in 0..roll.size { roll[id] is none or entry_for(votes, id) is not none }
}

// All on the roll have voted, and the view starts with the best of their logs.
pub spec fn wins(before: Node, heard: Packet?, after: Node, held: [Size]) -> Bool {
  votes = known_votes(before, heard)
  before.role is :electing(roll, _)
    and all_have_voted(roll, votes)
    and any best: Vote {
      is_best(best, votes) and after.log.entries == best.entries.contents
    }
    and after.view == before.view
    and after.last_normal == after.view
    and after.committed() == before.committed()
    and held.size == after.node_count
    and every id in 0..held.size {
      held[id] == 0 or (id == after.id and held[id] == after.log.entries.size)
    }
}

// A primary adds to its log, counts acknowledgments, and commits what a majority holds.
pub spec fn leads(before: Node, heard: Packet?, after: Node, held: [Size]) -> Bool {
  before.role is :primary(earlier)
    and after.view == before.view
    and after.last_normal == before.last_normal
    and before.log.entries.is_prefix_of(after.log.entries)
    and held.size == earlier.size
    and every id in 0..held.size {
      held[id] == earlier[id]
        or (id == after.id and held[id] == after.log.entries.size)
        or (heard_from(heard, id, after.view) is some(:prepare_ok(size, _)) and held[id] == size)
    }
    and (after.committed() == before.committed()
      or 2 * held.count(size => size >= after.committed()) > held.size)
}

// What `leads` may add: the entries that the primary was given in this step, if there were any.
pub spec fn logs_only(before: Node, given: [Entry], after: Node) -> Bool {
  if before.role is not :primary(_) or after.role is not :primary(_) { return true }
  after.log.entries == before.log.entries or after.log.entries == before.log.entries + given
}

// What a step has added to the end of a node's log.
pub spec fn added(before: Node, after: Node) -> [Entry] {
  after.log.entries[min(before.log.entries.size, after.log.entries.size)..]
}

// A backup adds what it lacks of its primary's entries.
pub spec fn copies(before: Node, heard: Packet?, after: Node) -> Bool {
  size = before.log.entries.size
  before.role is :backup
    and after.view == before.view
    and after.last_normal == before.last_normal
    and heard is some(packet)
    and packet.view == before.view
    and packet.message is :prepare(first, entries, committed, _)
    and first <= size
    and after.log.entries
      == before.log.entries + entries.contents[min(size - first, entries.size)..]
    and after.committed() == max(before.committed(), committed)
}

pub spec fn adopts(before: Node, snapshot: Snapshot, after: Node) -> Bool {
  after.log.entries == snapshot.entries.contents
    and after.last_normal == after.view
    and after.committed() == max(before.committed(), snapshot.committed)
}

pub spec fn follows(before: Node, heard: Packet?, after: Node) -> Bool {
  may_wait_for(before, after.view)
    and heard is some(packet)
    and packet.view == after.view
    and packet.message is :start_view(snapshot)
    and adopts(before, snapshot, after)
}

pub spec fn known_reports(node: Node, heard: Packet?) -> [Report?] {
  :recovering(reports) = node.role else return []
  if heard is some(packet)
      and packet.message is :recovery_response(nonce, snapshot)
      and nonce == node.nonce
      and packet.from < reports.size {
    return reports.with_item_at(packet.from, Report { view: packet.view, snapshot })
  }

  reports
}

// A majority has responded, and it takes the log of the primary of the latest view among them.
pub spec fn recovers(before: Node, heard: Packet?, after: Node) -> Bool {
  reports = known_reports(before, heard)
  before.is_recovering()
    and heard?.message is some(:recovery_response(_, _))
    and is_majority_of(reports, before.node_count)
    and every each in reports {
      if each is some(report) { report.view <= after.view }
    }
    and entry_for(reports, after.view % after.node_count) is some(report)
    and report.view == after.view
    and report.snapshot is some(snapshot)
    and adopts(before, snapshot, after)
}

pub spec fn is_own_snapshot(node: Node, snapshot: Snapshot) -> Bool {
  node.role is :primary(_)
    and snapshot.entries.contents == node.log.entries
    and snapshot.committed == node.committed()
}

pub spec fn may_send(node: Node, heard: Packet?, packet: Packet) -> Bool {
  if packet.from != node.id { return false }
  if packet.message is :recovery(nonce) { return nonce == node.nonce }

  entries = node.log.entries
  not node.is_recovering() and packet.view == node.view and match packet.message {
    :prepare(first, sent, committed, _) => node.role is :primary(_)
      and first <= entries.size
      and sent.contents == entries[first..]
      and committed == node.committed()
    :prepare_ok(size, _) => node.role is :backup and size == entries.size
    :get_state(_) | :recovery(_) => true
    :start_view_change(nonce) => nonce == node.nonce
    :call_votes(roll) => node.role is :electing(called, _) and roll.value == called
    :do_view_change(roll, vote) => node.role is :changing(_)
      and heard is some(call)
      and call.view == node.view
      and call.message is :call_votes(called)
      and roll.value == called.value
      and entry_for(roll.value, node.id) == node.nonce
      and is_own_vote(node, vote)
    :start_view(snapshot) => is_own_snapshot(node, snapshot)
    :recovery_response(nonce, snapshot) => node.role is :primary(_) | :backup
      and heard is some(request)
      and request.message is :recovery(asked)
      and nonce == asked
      and packet.to == [request.from]
      and request.from != node.id
      and if snapshot is some(sent) { is_own_snapshot(node, sent) }
  }
}

// Any log that this packet could make the node take starts with all that the node has committed.
pub spec fn spares_committed(node: Node, packet: Packet) -> Bool {
  if node.is_recovering() { return node.committed() == 0 }
  match packet.message {
    :start_view(snapshot) => if may_wait_for(node, packet.view) {
      node.log.is_kept_by(snapshot.entries)
    }
    :do_view_change(_, _) => if node.role is :electing(roll, _) {
      elects_keeper(node, roll, known_votes(node, packet))
    }
    else => true
  }
}

// If all on the roll have voted, the best of their logs keeps what the node has committed.
pub spec fn elects_keeper(node: Node, roll: Roll, votes: [Vote?]) -> Bool {
  every best: Vote {
    if is_best(best, votes) and all_have_voted(roll, votes) { node.log.is_kept_by(best.entries) }
  }
}
