// Decides when a node gives up on a primary, and when it asks again. Only progress depends on that.
import ./protocol { Beat }

// How many ticks a node waits when all has been well.
pub const timeout_ticks = 10

// A node's patience need be no more than this many times what its last view change took.
const margin = 4

// The network has mended once the latest echo has stayed this fresh, for this many ticks in a row.
const prompt_ticks = timeout_ticks / 2
const mended_ticks = 500

pub type Timer {
  // This doubles each time it runs out, so that a view does start on a slow network.
  patience: Size = timeout_ticks,
  waited: Size = 0,
  // How many ticks the node has spent in this view before it started, and since.
  lead_time: Size = 0,
  calm: Size = 0,
  has_asked: Bool = false,
  // A primary's latest beat that was echoed, and for how many ticks the echoes have kept up.
  echoed: Size = 0,
  prompt_for: Size = 0,
  // A backup's latest beat that came on a mended network.
  last_prompt: Size = 0,
}

pub fn Timer.new() -> Timer { Timer {} }

pub fn Timer.restart(edit self) { self = Timer { patience: @patience, has_asked: @has_asked } }

pub fn Timer.hear_primary(edit self) { @waited = 0 }

pub fn Timer.beat(self) -> Beat {
  Beat { number: @calm, is_prompt: @prompt_for >= mended_ticks }
}

pub fn Timer.hear_beat(edit self, beat: Beat) {
  // A slow spell leaves old beats on their way, which would make a dead primary seem alive. Until
  // the network has mended, though, one that was overtaken is as good a sign of life as any.
  if beat.number < @last_prompt { return }
  @hear_primary()
  if beat.is_prompt {
    @last_prompt = beat.number
    @patience = timeout_ticks
  }
}

pub fn Timer.hear_echo(edit self, number: Size) { @echoed = max(@echoed, number) }

// True once between two ticks. A burst of reordered packets shows a backup many gaps, and the
// answer to one request fills them all.
pub fn Timer.may_ask(edit self) -> Bool { not replace(edit @has_asked, true) }

// Counts a tick of waiting, and returns whether patience has run out.
pub fn Timer.wait(edit self) -> Bool {
  @waited += 1
  if @waited < @patience { return false }
  @patience *= 2
  true
}

// Counts a tick in a view that hasn't started.
pub fn Timer.linger(edit self) { @lead_time += 1 }

// Counts a tick in a running view. That a view has started isn't enough to go back to the short
// timeout, since another node may have given up on it already, and the news be on its way. But one
// that started quickly shows that the last primary was at fault, and not the network.
pub fn Timer.rest(edit self) {
  @has_asked = false
  if @calm == 0 {
    @patience = (margin * @lead_time).clamp(timeout_ticks, @patience)
  }

  @calm += 1
  @prompt_for = if @calm - @echoed <= prompt_ticks { @prompt_for + 1 } else { 0 }
  if @calm >= 2 * @patience or @beat().is_prompt { @patience = timeout_ticks }
}
