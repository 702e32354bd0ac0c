fn ticks_to_give_up(edit timer: Timer) -> Int {
  timer.restart()
  var ticks = 1
  while not timer.wait() { ticks += 1 }
  ticks
}

test "patience doubles, and only a long calm brings it back" {
  var timer = Timer.new()
  for expected in [10, 20, 40] { expect ticks_to_give_up(edit timer) == expected }
  for _ in 0..159 { timer.rest() }
  expect ticks_to_give_up(edit timer) == 80
  for _ in 0..320 { timer.rest() }
  expect ticks_to_give_up(edit timer) == 10
}
