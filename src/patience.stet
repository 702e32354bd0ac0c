// How long a node waits for a primary before it gives up on the view. A wrong guess here costs
// time, and never a wrong answer.

// How many ticks a node waits when all has been well.
pub const timeout_ticks = 10

// The limit need be no more than this many times what the last view change took.
const margin = 4

pub type Patience {
  // How many ticks to wait. It doubles each time it runs out, so that a view does start on a slow
  // network, and it's all that carries over from one view to the next.
  limit: Size = timeout_ticks,
  // The ticks that it has waited since the primary's last sign of life.
  waited: Size = 0,
  // The ticks that the node has spent in this view before the view started, and since.
  starting_ticks: Size = 0,
  running_ticks: Size = 0,
}

pub fn Patience.new() -> Patience { Patience {} }

pub fn Patience.join_view(edit self) { self = Patience { limit: @limit } }

pub fn Patience.hear_primary(edit self) { @waited = 0 }

// Counts a tick of waiting, and returns whether patience has run out.
pub fn Patience.wait(edit self) -> Bool {
  @waited += 1
  if @waited < @limit { return false }
  @limit *= 2
  true
}

pub fn Patience.use_short_timeout(edit self) { @limit = timeout_ticks }

// Counts a tick in a view that hasn't started.
pub fn Patience.tick_starting(edit self) { @starting_ticks += 1 }

// Counts a tick in a view that has started. That isn't enough to go back to the short timeout,
// since another node may have given up on the view already, and the news be on its way.
pub fn Patience.tick_running(edit self) {
  // But a quick start shows that the last primary was at fault, and not the network.
  if @running_ticks == 0 {
    @limit = (margin * @starting_ticks).clamp(timeout_ticks, @limit)
  }

  // And after twice the limit, any such news would have come.
  @running_ticks += 1
  if @running_ticks >= 2 * @limit { @use_short_timeout() }
}
