// The proof of agreement, part 1: why it would hold if nodes had disks. A Ledger is what those
// disks would hold. It exists only in the proof, and part 2 shows that recovery stands in for it.
import ../protocol { NodeCount, NodeId, View, Vote }
import ../service { Entry }
import ./counting { majorities_meet, most, most_implies }

// The log of a view's primary, and how long that was when the view started.
pub data Reign { log: List<Entry>, base: Size }

pub spec data Ledger {
  node_count: NodeCount,
  // For each node, a view that it will never act below again, even after a crash.
  floors: [Int],
  // The most of a view's log that a node has ever held while it was in that view.
  holdings: SpecMap<(NodeId, View), Size>,
  // The views that have started.
  reigns: SpecMap<View, Reign>,
}

pub spec fn Ledger.has_started(self, view: View) -> Bool { @reigns.has(view) }

pub spec fn Ledger.log(self, view: View) -> [Entry] {
  if @reigns.get(view) is some(reign) { reign.log } else { [] }
}

pub spec fn Ledger.base(self, view: View) -> Int {
  if @reigns.get(view) is some(reign) { reign.base } else { 0 }
}

pub spec fn Ledger.held(self, id: NodeId, view: View) -> Int { @holdings.get((id, view)) else 0 }

pub spec fn Ledger.floor(self, id: NodeId) -> Int { @floors.get(id) else 0 }

pub spec fn Ledger.primary(self, view: View) -> NodeId { view % @node_count }

// A majority has left the views before this one for good.
pub spec fn Ledger.is_settled(self, view: Int) -> Bool {
  most(@node_count, id => @floor(id) >= view)
}

pub spec fn Ledger.is_chosen(self, view: View, size: Int) -> Bool {
  most(@node_count, id => @held(id, view) >= size)
}

// A majority has held this much of the view's log, or still might.
pub spec fn Ledger.may_be_chosen(self, view: View, size: Int) -> Bool {
  most(@node_count, id => @held(id, view) >= size or @floor(id) <= view)
}

// The later view began with the first `size` entries of the earlier one.
pub spec fn Ledger.inherits(self, later: View, earlier: View, size: Int) -> Bool {
  0 <= size <= @log(earlier).size
    and size <= @base(later) <= @log(later).size
    and @log(later)[..size] == @log(earlier)[..size]
}

pub spec fn Ledger.is_sound(self) -> Bool {
  @floors.size == @node_count
    and @has_started(0)
    and every view: View {
      if @has_started(view) {
        @is_settled(view) and @floor(@primary(view)) >= view and @base(view) <= @log(view).size
      }
    }
    and every id in 0..@node_count {
      every view: View {
        if @held(id, view) > 0 { view <= @floor(id) and @held(id, view) <= @log(view).size }
      }
    }
    and @keeps_choices()
}

// The heart of it: whatever may yet be committed in one view is in every later view's log.
pub spec fn Ledger.keeps_choices(self) -> Bool {
  every earlier: View {
    every later: View {
      every size: Size {
        if earlier < later and @has_started(later) and size > 0 and @may_be_chosen(earlier, size) {
          @inherits(later, earlier, size)
        }
      }
    }
  }
}

// All that may change: floors rise, logs grow, and nodes hold more in views that they haven't left.
pub spec fn Ledger.leads_to(self, next: Ledger) -> Bool {
  next.node_count == @node_count
    and every id in 0..@node_count { @floor(id) <= next.floor(id) }
    and every id in 0..@node_count {
      every view: View {
        @held(id, view) <= next.held(id, view)
          and (@held(id, view) == next.held(id, view) or @floor(id) <= view)
      }
    }
    and every view: View {
      if @has_started(view) {
        next.has_started(view)
          and next.base(view) == @base(view)
          and @log(view).is_prefix_of(next.log(view))
      }
    }
}

pub proof fn majorities_last(ledger: Ledger, next: Ledger, view: View, size: Int) {
  require ledger.leads_to(next)
  claim if ledger.is_settled(view) { next.is_settled(view) }
  claim if ledger.is_chosen(view, size) { next.is_chosen(view, size) }
  claim if next.may_be_chosen(view, size) { ledger.may_be_chosen(view, size) }
}

// A log that a node of this view could have.
pub spec fn Ledger.is_copy(self, view: View, entries: [Entry]) -> Bool {
  @has_started(view) and @base(view) <= entries.size and entries.is_prefix_of(@log(view))
}

// A log of this size, from the view `last_normal`, is no older than what the node held in `view`.
pub spec fn Ledger.covers(self, id: NodeId, view: View, last_normal: View, size: Int) -> Bool {
  @held(id, view) == 0 or view < last_normal or (view == last_normal and @held(id, view) <= size)
}

// A vote for `view` that hides nothing, from a node that won't go back on it.
pub spec fn Ledger.is_binding(self, id: NodeId, view: View, vote: Vote) -> Bool {
  @floor(id) >= view
    and vote.last_normal < view
    and @is_copy(vote.last_normal, vote.entries.contents)
    and every earlier: View {
      if earlier < view { @covers(id, earlier, vote.last_normal, vote.entries.size) }
    }
}

// A majority has left the earlier views, and `best` is no older than what any of them held there.
pub spec fn Ledger.may_start(self, view: View, best: Vote) -> Bool {
  not @has_started(view)
    and @floor(@primary(view)) >= view
    and most(@node_count, id => @is_binding(id, view, best))
}

pub spec fn Ledger.with_floors(self, floors: [Int]) -> Ledger { Ledger { ..self, floors } }

pub proof fn raising_floors(ledger: Ledger, floors: [Int]) {
  require ledger.is_sound(), floors.size == ledger.node_count
  require every id in 0..ledger.node_count { ledger.floor(id) <= floors[id] }

  spec next = ledger.with_floors(floors)
  claim next.is_sound() and ledger.leads_to(next)

  old_views_stay_sound(ledger, next)
}

pub spec fn Ledger.with_holding(self, id: NodeId, view: View, size: Size) -> Ledger {
  Ledger { ..self, holdings: @holdings.with_entry((id, view), size) }
}

pub proof fn holding_more(ledger: Ledger, id: NodeId, view: View, size: Size) {
  require ledger.is_sound(), id < ledger.node_count, ledger.floor(id) == view
  require ledger.held(id, view) <= size <= ledger.log(view).size

  spec next = ledger.with_holding(id, view, size)
  claim next.is_sound() and ledger.leads_to(next)

  old_views_stay_sound(ledger, next)
}

// The view's primary now has this log. If the view is new, that's what it starts with.
pub spec fn Ledger.with_log(self, view: View, log: List<Entry>) -> Ledger {
  base = if @reigns.get(view) is some(reign) { reign.base } else { log.size }
  Ledger { ..self, reigns: @reigns.with_entry(view, Reign { log, base }) }
}

pub proof fn appending(ledger: Ledger, view: View, log: List<Entry>) {
  require ledger.is_sound(), ledger.has_started(view), ledger.log(view).is_prefix_of(log)

  spec next = ledger.with_log(view, log)
  claim next.is_sound() and ledger.leads_to(next)

  old_views_stay_sound(ledger, next)
}

pub proof fn starting(ledger: Ledger, view: View, best: Vote) {
  require ledger.is_sound(), ledger.may_start(view, best)

  spec next = ledger.with_log(view, best.entries.contents)
  claim next.is_sound() and ledger.leads_to(next)

  node_count = ledger.node_count
  old_views_stay_sound(ledger, next)
  prove every earlier: View {
    every size: Size {
      if earlier < view and size > 0 and next.may_be_chosen(earlier, size) {
        next.inherits(view, earlier, size)
      }
    }
  } by {
    best_has_choices(ledger, view, best, earlier, size)
  }
}

// One of the voters held those entries, and the best log is no older than its.
proof fn best_has_choices(ledger: Ledger, view: View, best: Vote, earlier: View, size: Size) {
  require ledger.is_sound(), ledger.may_start(view, best)
  require earlier < view, size > 0, ledger.may_be_chosen(earlier, size)
  claim size <= best.entries.size and size <= ledger.log(earlier).size
  claim best.entries.contents[..size] == ledger.log(earlier)[..size]

  majorities_meet(
    ledger.node_count,
    id => ledger.is_binding(id, view, best),
    id => ledger.held(id, earlier) >= size or ledger.floor(id) <= earlier,
  )

  // If the best log is from a view in between, that view began with them.
  prove earlier == best.last_normal or ledger.inherits(best.last_normal, earlier, size)
}

proof fn old_views_stay_sound(ledger: Ledger, next: Ledger) {
  require ledger.is_sound(), ledger.leads_to(next)
  claim every view: View {
    if ledger.has_started(view) { next.is_settled(view) }
  }

  claim every earlier: View {
    every later: View {
      every size: Size {
        if earlier < later
            and ledger.has_started(later)
            and size > 0
            and next.may_be_chosen(earlier, size) {
          next.inherits(later, earlier, size)
        }
      }
    }
  }
}

// The first `size` entries were committed in this view or an earlier one.
pub spec fn Ledger.is_decided(self, view: View, size: Int) -> Bool {
  size == 0 or (size > 0 and any earlier: View { earlier <= view and @is_chosen(earlier, size) })
}

pub proof fn decisions_last(ledger: Ledger, next: Ledger, view: View, size: Int) {
  require ledger.leads_to(next), ledger.is_decided(view, size)
  claim next.is_decided(view, size)
}

// What's decided is in the view's own log, and at the start of every later one.
pub proof fn decisions_are_inherited(ledger: Ledger, view: View, later: View, size: Size) {
  require ledger.is_sound(), ledger.is_decided(view, size)
  require ledger.has_started(view), ledger.has_started(later), view <= later
  claim size <= ledger.log(view).size and ledger.is_decided(later, size)
  claim if view < later { ledger.inherits(later, view, size) }

  prove every earlier: View {
    if size > 0 and earlier <= view and ledger.is_chosen(earlier, size) {
      size <= ledger.log(view).size and (view == later or ledger.inherits(later, view, size))
    }
  } by {
    node_count = ledger.node_count
    most_implies(
      node_count,
      id => ledger.held(id, earlier) >= size,
      id => ledger.held(id, earlier) >= size or ledger.floor(id) <= earlier,
    )
    prove ledger.may_be_chosen(earlier, size)
  }
}
