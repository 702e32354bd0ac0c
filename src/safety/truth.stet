// The proof of agreement, part 4: what each packet tells its reader. Whatever is true when it's
// sent stays true, so it doesn't matter how late it arrives, or how often.
import ../node { Report }
import ../protocol { NodeId, Nonce, Packet, Roll, View, Vote }
import ../service { Entry }
import ./history { History }
import ./ledger { decisions_last }

// These are the view's entries from `first` on, and its first `committed` are decided.
pub spec fn is_true_prepare(
  history: History,
  view: View,
  first: Size,
  entries: [Entry],
  committed: Size,
) -> Bool {
  log = history.ledger.log(view)
  history.ledger.has_started(view)
    and committed <= first + entries.size <= log.size
    and log[first..first + entries.size] == entries
    and history.ledger.is_decided(view, committed)
}

pub spec fn is_true_log(history: History, view: View, entries: [Entry], committed: Size) -> Bool {
  history.ledger.is_copy(view, entries)
    and committed <= entries.size
    and history.ledger.is_decided(view, committed)
}

// The vote is binding, unless the call that it answers can never be completed.
pub spec fn is_true_vote(history: History, id: NodeId, view: View, roll: Roll, vote: Vote) -> Bool {
  history.calls.get((view, roll)) is some(absent)
    and if absent is some(other) { other != id } else { history.ledger.is_binding(id, view, vote) }
}

// If the asker is still waiting with this nonce, the report was made after its crash.
pub spec fn is_true_report(
  history: History,
  asker: NodeId,
  nonce: Nonce,
  peer: NodeId,
  report: Report,
) -> Bool {
  life = history.life(asker)
  is_awaited = nonce == life.nonce and life.view < 0
  peer != asker
    and nonce <= life.nonce
    and if is_awaited { life.floor_at_start(peer) <= report.view }
    and if report.snapshot is some(snapshot) {
      is_true_log(history, report.view, snapshot.entries.contents, snapshot.committed)
        and if is_awaited {
          history.ledger.held(asker, report.view) <= snapshot.entries.size
        }
    }
}

pub spec fn is_true(history: History, packet: Packet) -> Bool {
  from = packet.from
  view = packet.view
  from < history.node_count() and match packet.message {
    :prepare(first, entries, committed, _) =>
      is_true_prepare(history, view, first, entries.contents, committed)
    :prepare_ok(size, _) => size <= history.ledger.held(from, view)
    :get_state(_) => true
    :start_view_change(nonce) => history.has_joined(from, view, nonce)
    :call_votes(roll) => history.calls.has((view, roll.value))
    :do_view_change(roll, vote) => is_true_vote(history, from, view, roll.value, vote)
    :start_view(snapshot) =>
      is_true_log(history, view, snapshot.entries.contents, snapshot.committed)
    :recovery(nonce) => nonce <= history.life(from).nonce
    :recovery_response(nonce, snapshot) => every asker in packet.to {
      asker < history.node_count()
        and is_true_report(history, asker, nonce, from, Report { view, snapshot })
    }
  }
}

pub proof fn log_stays_true(
  history: History,
  next: History,
  view: View,
  entries: [Entry],
  committed: Size,
) {
  require history.ledger.leads_to(next.ledger), is_true_log(history, view, entries, committed)
  claim is_true_log(next, view, entries, committed)
}

pub proof fn packet_stays_true(history: History, next: History, actor: NodeId, packet: Packet) {
  require history.leads_to(next, actor), is_true(history, packet)
  claim is_true(next, packet)

  view = packet.view
  if packet.message is :prepare(_, _, committed, _) {
    decisions_last(history.ledger, next.ledger, view, committed)
  }
}
