// The proof that nothing new is committed once half of the nodes have lost their memory for good.
// One of them has held each committed entry, and a recovering node takes in no more.
import ../node { Node }
import ../protocol { NodeId, View }
import ../service { Entry }
import ./agreement { Past }
import ./counting { is_half_or_more, majorities_meet, most_implies }
import ./history { History }
import ./ledger { Ledger }

// An `every` over this covers lists of any length, which one over a List doesn't.
pub spec data Entries { list: [Entry] }

// No node of the group has ever had anything but these in its log.
pub spec fn has_held_only(ledger: Ledger, group: [NodeId], entries: [Entry]) -> Bool {
  every id in group {
    every view: View {
      every position in 0..min(ledger.held(id, view), ledger.log(view).size) {
        entries.has(ledger.log(view)[position])
      }
    }
  }
}

pub spec fn are_recovering(nodes: [Node], group: [NodeId]) -> Bool {
  every id in group { id < nodes.size and nodes[id].is_recovering() }
}

// `node` has just taken a step.
pub proof fn stepping(past: Past, nodes: [Node], node: Node, next: History) {
  require past.explains(nodes), node.id < nodes.size, past.history.leads_to(next, node.id)
  require if node.is_recovering() { next == past.history }
  claim every group: List<NodeId> {
    every entries: Entries {
      if are_recovering(nodes.with_item_at(node.id, node), group)
          and has_held_only(past.history.ledger, group, entries.list) {
        has_held_only(next.ledger, group, entries.list)
      }
    }
  }
}

pub proof fn half_has_held_all(past: Past, nodes: [Node], group: [NodeId], entries: [Entry]) {
  require past.explains(nodes), is_half_or_more(group, past.history.node_count())
  require has_held_only(past.history.ledger, group, entries)
  claim every entry in past.committed { entries.has(entry) }

  size = past.committed.size
  prove every view: View {
    if size > 0 and view <= past.committed_in and past.history.ledger.is_chosen(view, size) {
      every position in 0..size { entries.has(past.committed[position]) }
    }
  } by {
    half_has_held_choice(past.history.ledger, group, entries, view, past.committed_in, size)
  }
}

proof fn half_has_held_choice(
  ledger: Ledger,
  group: [NodeId],
  entries: [Entry],
  view: View,
  later: View,
  size: Size,
) {
  require ledger.is_sound(), is_half_or_more(group, ledger.node_count)
  require has_held_only(ledger, group, entries)
  require size > 0, ledger.is_chosen(view, size), view <= later, ledger.has_started(later)
  claim size <= ledger.log(later).size
  claim every position in 0..size { entries.has(ledger.log(later)[position]) }

  majorities_meet(ledger.node_count, id => group.has(id), id => ledger.held(id, view) >= size)
  most_implies(
    ledger.node_count,
    id => ledger.held(id, view) >= size,
    id => ledger.held(id, view) >= size or ledger.floor(id) <= view,
  )
  prove ledger.may_be_chosen(view, size)
}
