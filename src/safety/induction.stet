// The proof of agreement, part 6: each step that a node may take keeps it, and the History, sound.
import ../node { Node }
import ../protocol { NodeId, Packet, Roll, View, Vote }
import ./counting { count_is_tally }
import ./history { History, calling, entering, entry_for, holding, logging }
import ./history { recovery_reaches_floor, steps_add_up }
import ./ledger { decisions_are_inherited }
import ./soundness { are_true_reports, are_true_votes, has_sound_log, is_sound_node }
import ./steps
import ./truth { is_true, is_true_log, is_true_vote, log_stays_true }

// The history once a node has reached this state.
pub spec fn history_after(history: History, node: Node) -> History {
  entered = history.after_entering(node.id, node.view)
  entries = node.log.entries
  match node.role {
    :recovering(_) => history
    :changing(_) => entered
    :electing(roll, _) => entered.after_calling(node.view, roll)
    :backup => entered.after_holding(node.id, node.view, entries.size)
    :primary(_) =>
      entered.after_logging(node.view, entries).after_holding(node.id, node.view, entries.size)
  }
}

pub spec fn is_sound_start(history: History, before: Node, heard: Packet?, after: Node) -> Bool {
  history.is_sound()
    and is_sound_node(history, before)
    and if heard is some(packet) { is_true(history, packet) and packet.to.has(before.id) }
    and after.id == before.id
    and after.node_count == before.node_count
    and after.nonce == before.nonce
}

pub spec fn is_sound_end(history: History, after: Node) -> Bool {
  next = history_after(history, after)
  next.is_sound() and history.leads_to(next, after.id) and is_sound_node(next, after)
}

pub proof fn step_is_sound(history: History, before: Node, heard: Packet?, after: Node) {
  require is_sound_start(history, before, heard, after), steps.may_become(before, heard, after)
  claim is_sound_end(history, after)

  // There's a case for each role that the node may end in.
  if after.role is :recovering(_) { reports_are_true(history, before, heard) }
  if after.role is :changing(joined) { joining(history, before, heard, after, joined) }
  if after.role is :electing(roll, votes) {
    if steps.calls_votes(before, heard, after, roll, votes) {
      calling_votes(history, before, heard, after, roll, votes)
    } else {
      collecting_votes(history, before, heard, after, roll, votes)
    }
  }

  if after.role is :backup {
    // A node becomes a backup by recovering or by following a new view, or it was one already.
    if before.is_recovering() {
      recovering(history, before, heard, after)
    } else {
      prove may_back_up(history, after)  // Its primary sent it a true log, or a true part of one.
    }

    being_backup(history, after)
  }

  if after.role is :primary(held) {
    if before.role is :primary(_) {
      leading(history, before, heard, after, held)
    } else {
      winning(history, before, heard, after, held)
    }
  }
}

proof fn log_stays_sound(history: History, next: History, before: Node, after: Node) {
  require has_sound_log(history, before), history.ledger.leads_to(next.ledger)
  require history.holds_the_same(next, before.id),
    after.id == before.id,
    steps.keeps_log(before, after)
  claim has_sound_log(next, after)

  log_stays_true(history, next, before.last_normal, before.log.entries, before.committed())
}

// A view that's past the node's floor can't have started with it as primary.
proof fn joining(history: History, before: Node, heard: Packet?, after: Node, joined: Roll) {
  require is_sound_start(history, before, heard, after), steps.joins(before, heard, after, joined)

  spec next = history.after_entering(after.id, after.view)
  claim next.is_sound() and history.leads_to(next, after.id) and has_sound_log(next, after)
  claim next.all_have_joined(after.view, joined) and after.last_normal < after.view
  claim not (after.is_primary_of(after.view) and next.ledger.has_started(after.view))

  entering(history, after.id, after.view)
}

proof fn calling_votes(
  history: History,
  before: Node,
  heard: Packet?,
  after: Node,
  roll: Roll,
  votes: [Vote?],
) {
  require is_sound_start(history, before, heard, after),
    steps.calls_votes(before, heard, after, roll, votes)
  require after.role is :electing(called, cast) and called == roll and cast == votes
  claim is_sound_end(history, after)

  entered = history.after_entering(after.id, after.view)
  next = entered.after_calling(after.view, roll)
  joining(history, before, heard, after, roll)
  count_is_tally(
    roll,
    after.node_count,
    each => each is not none,
    id => entry_for(roll, id) is not none,
  )
  calling(entered, after.view, roll, after.id)
  log_stays_sound(entered, next, after, after)
  if entry_for(votes, after.id) is some(vote) {
    soundness.own_vote_is_true(next, after, roll, vote)
  }
}

proof fn staying(history: History, node: Node) {
  require history.is_sound(), is_sound_node(history, node), not node.is_recovering()
  claim history.after_entering(node.id, node.view) == history
}

pub proof fn votes_are_true(history: History, node: Node, heard: Packet?, roll: Roll) {
  require is_sound_start(history, node, heard, node),
    node.role is :electing(called, _) and called == roll
  claim are_true_votes(history, node.view, roll, steps.known_votes(node, heard))
}

proof fn collecting_votes(
  history: History,
  before: Node,
  heard: Packet?,
  after: Node,
  roll: Roll,
  votes: [Vote?],
) {
  require is_sound_start(history, before, heard, after),
    steps.collects_votes(before, heard, after, roll, votes)
  require after.role is :electing(called, cast) and called == roll and cast == votes
  claim is_sound_end(history, after)

  votes_are_true(history, before, heard, roll)
}

proof fn reports_are_true(history: History, node: Node, heard: Packet?) {
  require is_sound_start(history, node, heard, node), node.is_recovering()
  claim are_true_reports(history, node, steps.known_reports(node, heard))
}

// What a node needs before it can act as a backup with this log.
spec fn may_back_up(history: History, node: Node) -> Bool {
  history.life(node.id).view <= node.view
    and history.ledger.floor(node.id) <= node.view
    and not node.is_primary_of(node.view)
    and node.last_normal == node.view
    and is_true_log(history, node.view, node.log.entries, node.committed())
    and history.ledger.held(node.id, node.view) <= node.log.entries.size
}

proof fn recovering(history: History, before: Node, heard: Packet?, after: Node) {
  require is_sound_start(history, before, heard, after), steps.recovers(before, heard, after)
  claim may_back_up(history, after)

  reports = steps.known_reports(before, heard)
  reports_are_true(history, before, heard)
  count_is_tally(
    reports,
    after.node_count,
    each => each is not none,
    peer => history.life(after.id).floor_at_start(peer) <= after.view,
  )
  recovery_reaches_floor(history, after.id, after.view)
}

proof fn being_backup(history: History, node: Node) {
  require history.is_sound(), may_back_up(history, node), node.role is :backup
  require node.node_count == history.node_count(), history.life(node.id).nonce == node.nonce
  claim is_sound_end(history, node)

  entered = history.after_entering(node.id, node.view)
  next = entered.after_holding(node.id, node.view, node.log.entries.size)
  entering(history, node.id, node.view)
  holding(entered, node.id, node.view, node.log.entries.size)
  log_stays_true(history, next, node.view, node.log.entries, node.committed())
}

// All that's left to show of a primary is that what it has committed is decided.
proof fn being_primary(history: History, before: Node, heard: Packet?, after: Node) {
  spec logged = history.ledger.with_log(after.view, after.log.entries)
  spec next = history_after(history, after)

  require is_sound_start(history, before, heard, after), after.role is :primary(_)
  require not before.is_recovering(), after.view == before.view, after.is_primary_of(after.view)
  require logged.is_sound(), history.ledger.leads_to(logged)

  claim next.is_sound() and history.leads_to(next, after.id)
  claim next.life(after.id) == history.life(after.id)
  claim next.ledger.has_started(after.view) and next.ledger.log(after.view) == after.log.entries
  claim next.ledger.held(after.id, after.view) == after.log.entries.size
  claim every view: View {
    next.ledger.covers(after.id, view, after.view, after.log.entries.size)
  }

  staying(history, before)
  logging(history, after.view, after.log.entries)
  middle = history.after_logging(after.view, after.log.entries)
  holding(middle, after.id, after.view, after.log.entries.size)
  steps_add_up(history, middle, next, after.id)
  prove next.keeps_floor(after.id)
}

proof fn leading(history: History, before: Node, heard: Packet?, after: Node, held: [Size]) {
  require is_sound_start(history, before, heard, after), steps.leads(before, heard, after, held)
  require after.role is :primary(counted) and counted == held
  claim is_sound_end(history, after)

  next = history_after(history, after)
  committed = after.committed()
  ledger.appending(history.ledger, after.view, after.log.entries)
  being_primary(history, before, heard, after)
  prove every id in 0..held.size { held[id] <= next.ledger.held(id, after.view) }
  ledger.decisions_last(history.ledger, next.ledger, after.view, before.committed())
  if committed != before.committed() {
    count_is_tally(
      held,
      after.node_count,
      size => size >= committed,
      id => next.ledger.held(id, after.view) >= committed,
    )
    prove next.ledger.is_chosen(after.view, committed)
  }
}

proof fn winning(history: History, before: Node, heard: Packet?, after: Node, held: [Size]) {
  require is_sound_start(history, before, heard, after), steps.wins(before, heard, after, held)
  require after.role is :primary(counted) and counted == held
  claim is_sound_end(history, after)

  next = history_after(history, after)
  votes = steps.known_votes(before, heard)
  if before.role is :electing(roll, _) {
    prove every best: Vote {
      if steps.is_best(best, votes) and after.log.entries == best.entries.contents {
        history.ledger.with_log(after.view, after.log.entries).is_sound()
          and history.ledger.leads_to(history.ledger.with_log(after.view, after.log.entries))
      }
    } by {
      best_may_start(history, before, roll, votes, best)
      ledger.starting(history.ledger, after.view, best)
    }
  }

  being_primary(history, before, heard, after)
  log_stays_true(history, next, before.last_normal, before.log.entries, before.committed())
}

// Everyone on the roll has voted, so none of them had crashed by the call, and their votes bind.
pub proof fn best_may_start(history: History, node: Node, roll: Roll, votes: [Vote?], best: Vote) {
  require history.is_sound(), is_sound_node(history, node)
  require node.role is :electing(called, _) and called == roll
  require are_true_votes(history, node.view, roll, votes),
    steps.is_best(best, votes),
    votes.size == node.node_count
  require steps.all_have_voted(roll, votes)
  claim history.ledger.may_start(node.view, best)

  if history.calls.get((node.view, roll)) is some(some(absent)) {
    prove history.has_left(absent, roll)
  }

  count_is_tally(
    roll,
    node.node_count,
    each => each is not none,
    id => history.ledger.is_binding(id, node.view, best),
  )
}

// So a node need not compare a new log with the one that it has.
pub proof fn sparing_committed(history: History, node: Node, packet: Packet) {
  require is_sound_start(history, node, packet, node)
  claim steps.spares_committed(node, packet)

  if packet.message is :start_view(snapshot) and steps.may_wait_for(node, packet.view) {
    decisions_are_inherited(history.ledger, node.last_normal, packet.view, node.committed())
  }

  if node.role is :electing(roll, _) {
    votes = steps.known_votes(node, packet)
    votes_are_true(history, node, packet, roll)
    prove every best: Vote {
      if steps.is_best(best, votes) and steps.all_have_voted(roll, votes) {
        node.log.is_kept_by(best.entries)
      }
    } by {
      best_may_start(history, node, roll, votes, best)
      ledger.starting(history.ledger, node.view, best)
      started = history.ledger.with_log(node.view, best.entries.contents)
      ledger.decisions_last(history.ledger, started, node.last_normal, node.committed())
      decisions_are_inherited(started, node.last_normal, node.view, node.committed())
    }
  }
}
