// The proof of agreement, part 2: why nodes need no disks. A History adds each node's current life
// to the Ledger, and shows that a node which recovers comes back at or above its floor.
import ../protocol { NodeCount, NodeId, Nonce, Roll, View }
import ../service { Entry }
import ./counting { majorities_meet, most, most_implies }
import ./ledger { Ledger, majorities_last }

pub spec data Life {
  nonce: Nonce,
  // The node's view, or -1 while it's recovering.
  view: Int,
  // Every node's floor at the moment when this life began.
  floors_at_start: [Int],
}

pub spec data History {
  ledger: Ledger,
  lives: [Life],
  // Each call for votes, with a node on its roll that had crashed by then, if there was one.
  calls: SpecMap<(View, Roll), NodeId?>,
}

// What a list that's indexed by node has for this one.
pub spec fn entry_for<T: Exact>(by_node: [T?], id: NodeId) -> T? {
  if id < by_node.size { by_node[id] } else { none }
}

pub spec fn History.node_count(self) -> NodeCount { @ledger.node_count }

pub spec fn History.life(self, id: NodeId) -> Life {
  @lives.get(id) else Life { nonce: 0, view: -1, floors_at_start: [] }
}

pub spec fn Life.floor_at_start(self, peer: NodeId) -> Int { @floors_at_start.get(peer) else 0 }

// A node with memory is at or above its floor. For one without, a majority was when it crashed.
pub spec fn History.keeps_floor(self, id: NodeId) -> Bool {
  life = @life(id)
  floor = @ledger.floor(id)
  @ledger.is_settled(floor)
    and if life.view >= 0 {
      floor <= life.view
    } else {
      most(@node_count(), peer => life.floor_at_start(peer) >= floor)
        and every peer in 0..@node_count() { life.floor_at_start(peer) <= @ledger.floor(peer) }
    }
}

// The node has crashed since it got onto this roll.
pub spec fn History.has_left(self, id: NodeId, roll: Roll) -> Bool {
  id < @node_count() and entry_for(roll, id) is some(nonce) and nonce < @life(id).nonce
}

// Either a call binds all the nodes on its roll, or one of them can never answer it.
pub spec fn History.explains_call(self, view: View, roll: Roll, absent: NodeId?) -> Bool {
  if absent is some(id) { return @has_left(id, roll) }
  every id in 0..@node_count() { entry_for(roll, id) is none or @ledger.floor(id) >= view }
}

pub spec fn History.is_sound(self) -> Bool {
  @ledger.is_sound()
    and @lives.size == @node_count()
    and every id in 0..@node_count() { @keeps_floor(id) }
    and every view: View {
      every roll: Roll {
        if @calls.get((view, roll)) is some(absent) { @explains_call(view, roll, absent) }
      }
    }
}

// What a step of the node `actor` may change.
pub spec fn History.leads_to(self, next: History, actor: NodeId) -> Bool {
  life = @life(actor)
  next_life = next.life(actor)
  @ledger.leads_to(next.ledger)
    and every id in 0..@node_count() {
      id == actor or (next.life(id) == @life(id) and @holds_the_same(next, id))
    }
    and life.nonce <= next_life.nonce
    and if life.nonce == next_life.nonce {
      life.view <= next_life.view
        and (next_life.view >= 0 or (next_life == life and @holds_the_same(next, actor)))
    }
    and every view: View {
      @ledger.primary(view) == actor or next.ledger.reigns.get(view) == @ledger.reigns.get(view)
    }
    and every view: View {
      every roll: Roll {
        if @calls.has((view, roll)) { next.calls.get((view, roll)) == @calls.get((view, roll)) }
      }
    }
}

pub spec fn History.holds_the_same(self, next: History, id: NodeId) -> Bool {
  every view: View { next.ledger.held(id, view) == @ledger.held(id, view) }
}

pub proof fn steps_add_up(first: History, second: History, third: History, actor: NodeId) {
  require first.leads_to(second, actor), second.leads_to(third, actor)
  claim first.leads_to(third, actor)
}

proof fn floor_is_still_kept(history: History, next: History, id: NodeId) {
  require history.keeps_floor(id), history.ledger.leads_to(next.ledger)
  require next.life(id) == history.life(id), next.ledger.floor(id) == history.ledger.floor(id)
  claim next.keeps_floor(id)
}

pub spec fn History.with_life(self, id: NodeId, life: Life) -> History {
  if id < @lives.size { History { ..self, lives: @lives.with_item_at(id, life) } } else { self }
}

pub spec fn History.after_crash(self, id: NodeId, nonce: Nonce) -> History {
  @with_life(id, Life { nonce, view: -1, floors_at_start: @ledger.floors })
}

pub proof fn crashing(history: History, id: NodeId, nonce: Nonce) {
  require history.is_sound(), id < history.node_count(), nonce > history.life(id).nonce

  spec next = history.after_crash(id, nonce)
  claim next.is_sound() and history.leads_to(next, id)

  floor = history.ledger.floor(id)
  life = next.life(id)
  most_implies(
    history.node_count(),
    peer => history.ledger.floor(peer) >= floor,
    peer => life.floor_at_start(peer) >= floor,
  )
}

pub spec fn History.after_entering(self, id: NodeId, view: View) -> History {
  @with_life(id, Life { ..@life(id), view })
}

pub proof fn entering(history: History, id: NodeId, view: View) {
  require history.is_sound(), id < history.node_count()
  require view >= history.life(id).view, view >= history.ledger.floor(id)

  spec next = history.after_entering(id, view)
  claim next.is_sound() and history.leads_to(next, id)
}

// A node that has heard from a majority since it crashed has heard of a view as high as its floor.
pub proof fn recovery_reaches_floor(history: History, id: NodeId, view: View) {
  require history.is_sound(), id < history.node_count(), history.life(id).view < 0
  require most(history.node_count(), peer => history.life(id).floor_at_start(peer) <= view)
  claim history.ledger.floor(id) <= view

  life = history.life(id)
  floor = history.ledger.floor(id)
  majorities_meet(
    history.node_count(),
    peer => history.life(id).floor_at_start(peer) <= view,
    peer => life.floor_at_start(peer) >= floor,
  )
}

// Raises the floors of these nodes to `view`.
pub spec fn History.after_binding(self, view: View, is_bound: fn(NodeId) -> Bool) -> History {
  floors = range_list(0, @node_count()).map(id => {
    if is_bound(id) { max(@ledger.floor(id), view) } else { @ledger.floor(id) }
  })

  History { ..self, ledger: @ledger.with_floors(floors) }
}

// That's allowed if they're all in the view or past it, and it leaves a majority bound.
proof fn binding(history: History, view: View, is_bound: fn(NodeId) -> Bool, actor: NodeId) {
  require history.is_sound()
  require every id in 0..history.node_count() {
    if is_bound(id) { history.life(id).view >= view }
  }

  require history.ledger.is_settled(view) or most(history.node_count(), is_bound)

  spec next = history.after_binding(view, is_bound)
  claim next.is_sound() and history.leads_to(next, actor)
  claim every id in 0..history.node_count() {
    next.ledger.floor(id)
      == if is_bound(id) { max(history.ledger.floor(id), view) } else { history.ledger.floor(id) }
  }

  ledger.raising_floors(history.ledger, next.ledger.floors)
  majorities_last(history.ledger, next.ledger, view, 0)
  most_implies(history.node_count(), is_bound, id => next.ledger.floor(id) >= view)
  prove next.ledger.is_settled(view)  // So each raised floor has a majority behind it.
  prove every id in 0..history.node_count() { next.keeps_floor(id) } by {
    if next.ledger.floor(id) == history.ledger.floor(id) { floor_is_still_kept(history, next, id) }
  }
}

// The node is in a running view, and holds this much of its log.
pub spec fn History.after_holding(self, id: NodeId, view: View, size: Size) -> History {
  bound = @after_binding(view, each => each == id)
  History { ..bound, ledger: bound.ledger.with_holding(id, view, size) }
}

pub proof fn holding(history: History, id: NodeId, view: View, size: Size) {
  require history.is_sound(), id < history.node_count(), history.life(id).view == view
  require history.ledger.has_started(view)
  require history.ledger.held(id, view) <= size <= history.ledger.log(view).size

  spec next = history.after_holding(id, view, size)
  claim next.is_sound() and history.leads_to(next, id)

  bound = history.after_binding(view, each => each == id)
  binding(history, view, each => each == id, id)
  ledger.holding_more(bound.ledger, id, view, size)
  changing_ledger(bound, next.ledger)
}

proof fn changing_ledger(history: History, changed: Ledger) {
  require history.is_sound(), changed.is_sound(), history.ledger.leads_to(changed)
  require changed.floors == history.ledger.floors

  spec next = History { ..history, ledger: changed }
  claim next.is_sound()
}

pub spec fn History.after_logging(self, view: View, log: List<Entry>) -> History {
  History { ..self, ledger: @ledger.with_log(view, log) }
}

pub proof fn logging(history: History, view: View, log: List<Entry>) {
  spec next = history.after_logging(view, log)

  require history.is_sound(), next.ledger.is_sound(), history.ledger.leads_to(next.ledger)

  claim next.is_sound() and history.leads_to(next, history.ledger.primary(view))
}

// The node said in this life that it had joined the view. If it hasn't crashed since, it still has.
pub spec fn History.has_joined(self, id: NodeId, view: View, nonce: Nonce) -> Bool {
  nonce < @life(id).nonce or (nonce == @life(id).nonce and @life(id).view >= view)
}

pub spec fn History.all_have_joined(self, view: View, roll: Roll) -> Bool {
  every id in 0..@node_count() {
    if entry_for(roll, id) is some(nonce) { @has_joined(id, view, nonce) }
  }
}

spec fn History.absentee(self, roll: Roll, below: Size) -> NodeId? {
  claim if result is some(id) { @has_left(id, roll) }
  claim if result is none {
    every id in 0..below { not @has_left(id, roll) }
  }

  if below == 0 { return none }
  if @has_left(below - 1, roll) { below - 1 } else { @absentee(roll, below - 1) }
}

// This is why there's a call. If all on the roll are alive now, a majority is in the view at once.
pub spec fn History.after_calling(self, view: View, roll: Roll) -> History {
  if @calls.has((view, roll)) { return self }
  absent = @absentee(roll, @node_count())
  bound = if absent is none {
    @after_binding(view, id => entry_for(roll, id) is not none)
  } else {
    self
  }

  History { ..bound, calls: @calls.with_entry((view, roll), absent) }
}

pub proof fn calling(history: History, view: View, roll: Roll, actor: NodeId) {
  require history.is_sound(), history.all_have_joined(view, roll)
  require most(history.node_count(), id => entry_for(roll, id) is not none)

  spec next = history.after_calling(view, roll)
  claim next.is_sound() and history.leads_to(next, actor) and next.calls.has((view, roll))
  claim next.lives == history.lives and next.ledger.reigns == history.ledger.reigns
  claim next.ledger.holdings == history.ledger.holdings

  absent = history.absentee(roll, history.node_count())
  if not history.calls.has((view, roll)) {
    if absent is none {
      binding(history, view, id => entry_for(roll, id) is not none, actor)
      recording_call(
        history.after_binding(view, id => entry_for(roll, id) is not none),
        view,
        roll,
        absent,
      )
    }
  }
}

proof fn recording_call(history: History, view: View, roll: Roll, absent: NodeId?) {
  require history.is_sound(), history.explains_call(view, roll, absent)

  spec next = History { ..history, calls: history.calls.with_entry((view, roll), absent) }
  claim next.is_sound()
}
