// Decides when a node gives up on a primary. Only progress depends on this, and never safety.

// How many ticks a node waits when all has been well.
pub const timeout_ticks = 10

pub type Timer {
  // This doubles each time it runs out, so that a view does start on a slow network.
  patience: Size = timeout_ticks,
  waited: Size = 0,
  // How many ticks the node has spent in a view that's running.
  calm: Size = 0,
}

pub fn Timer.new() -> Timer { Timer {} }

pub fn Timer.restart(edit self) {
  @waited = 0
  @calm = 0
}

pub fn Timer.hear_primary(edit self) { @waited = 0 }

// Counts a tick of waiting, and returns whether patience has run out.
pub fn Timer.wait(edit self) -> Bool {
  @waited += 1
  if @waited < @patience { return false }
  @patience *= 2
  true
}

// Counts a tick in a running view. That a view has started isn't enough to go back to the short
// timeout, since another node may have given up on it already, and the news be on its way.
pub fn Timer.rest(edit self) {
  @calm += 1
  if @calm >= 2 * @patience { @patience = timeout_ticks }
}
