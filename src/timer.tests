fn ticks_to_give_up(edit timer: Timer) -> Int {
  timer.restart()
  var ticks = 1
  while not timer.wait() {
    timer.linger()
    ticks += 1
  }

  ticks
}

test "patience doubles, and after a slow view change only a long calm brings it back" {
  var timer = Timer.new()
  for expected in [10, 20, 40] { expect ticks_to_give_up(edit timer) == expected }
  for _ in 0..159 { timer.rest() }
  expect ticks_to_give_up(edit timer) == 80
  for _ in 0..320 { timer.rest() }
  expect ticks_to_give_up(edit timer) == 10
}

test "a view that starts quickly brings patience down at once" {
  (lead_time, expected) = each((0, 10), (2, 10), (5, 20), (20, 80), (100, 80))
  var timer = Timer.new()
  for _ in 0..3 { _ = ticks_to_give_up(edit timer) }
  timer.restart()
  for _ in 0..lead_time { timer.linger() }
  timer.rest()
  expect ticks_to_give_up(edit timer) == expected
}
