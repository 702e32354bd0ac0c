pub fn ticks_to_give_up(edit patience: Patience) -> Int {
  patience.join_view()
  var ticks = 1
  while not patience.wait() {
    patience.tick_starting()
    ticks += 1
  }

  ticks
}

// Its limit is 10,240 ticks, and its view took long to start.
pub fn long_patience() -> Patience {
  var patience = Patience.new()
  for _ in 0..10 { _ = ticks_to_give_up(edit patience) }
  patience
}

test "patience doubles, and after a slow view change only a long calm brings it back" {
  var patience = Patience.new()
  for expected in [10, 20, 40] { expect ticks_to_give_up(edit patience) == expected }
  for _ in 0..159 { patience.tick_running() }
  expect ticks_to_give_up(edit patience) == 80
  for _ in 0..320 { patience.tick_running() }
  expect ticks_to_give_up(edit patience) == 10
}

test "a view that starts quickly brings patience down at once" {
  (starting_ticks, expected) = each((0, 10), (2, 10), (5, 20), (20, 80), (100, 80))
  var patience = Patience.new()
  for _ in 0..3 { _ = ticks_to_give_up(edit patience) }
  patience.join_view()
  for _ in 0..starting_ticks { patience.tick_starting() }
  patience.tick_running()
  expect ticks_to_give_up(edit patience) == expected
}
