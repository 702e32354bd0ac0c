// How nodes find that a bad network has mended, so that they can go back to the short timeout. A
// primary numbers its beats, its backups echo the numbers, and each beat says if the echoes keep
// up. Each type here is for one view.
import ./patience { timeout_ticks }
import ./protocol { Beat }

// The network has mended once the latest echo has stayed this fresh, for this many ticks in a row.
const prompt_ticks = timeout_ticks / 2
const mended_ticks = 500

// A primary's watch on the echoes of its beats.
pub type EchoWatch {
  // The numbers of its latest beat, and of the latest that has been echoed.
  number: Size = 0,
  echoed: Size = 0,
  // For how many ticks in a row the echoes have kept up.
  prompt_for: Size = 0,
}

pub fn EchoWatch.new() -> EchoWatch { EchoWatch {} }

// Moves on to the next beat.
pub fn EchoWatch.tick(edit self) {
  @number += 1
  @prompt_for = if @number - @echoed <= prompt_ticks { @prompt_for + 1 } else { 0 }
}

pub fn EchoWatch.hear_echo(edit self, number: Size) { @echoed = max(@echoed, number) }

pub fn EchoWatch.beat(self) -> Beat {
  Beat { number: @number, is_prompt: @prompt_for >= mended_ticks }
}

// A backup's filter for the old beats that a slow spell leaves on their way, which would make a
// dead primary seem alive.
pub type BeatFilter {
  // The latest beat that came on a mended network.
  last_prompt: Size = 0,
}

pub fn BeatFilter.new() -> BeatFilter { BeatFilter {} }

// Returns whether this beat is a sign of life. Until the network has mended, one that was overtaken
// is as good a sign as any.
pub fn BeatFilter.admit(edit self, beat: Beat) -> Bool {
  if beat.number < @last_prompt { return false }
  if beat.is_prompt { @last_prompt = beat.number }
  true
}
