fn ticks_to_give_up(edit timer: Timer) -> Int {
  timer.restart()
  var ticks = 1
  while not timer.wait() {
    timer.linger()
    ticks += 1
  }

  ticks
}

test "patience doubles, and after a slow view change only a long calm brings it back" {
  var timer = Timer.new()
  for expected in [10, 20, 40] { expect ticks_to_give_up(edit timer) == expected }
  for _ in 0..159 { timer.rest() }
  expect ticks_to_give_up(edit timer) == 80
  for _ in 0..320 { timer.rest() }
  expect ticks_to_give_up(edit timer) == 10
}

test "a view that starts quickly brings patience down at once" {
  (lead_time, expected) = each((0, 10), (2, 10), (5, 20), (20, 80), (100, 80))
  var timer = Timer.new()
  for _ in 0..3 { _ = ticks_to_give_up(edit timer) }
  timer.restart()
  for _ in 0..lead_time { timer.linger() }
  timer.rest()
  expect ticks_to_give_up(edit timer) == expected
}

// Its patience is 10,240 ticks, and its view took long to start.
fn patient_timer() -> Timer {
  var timer = Timer.new()
  for _ in 0..10 { _ = ticks_to_give_up(edit timer) }
  timer
}

test "5 s of prompt echoes bring a primary's patience down, and late or scarce ones don't" {
  (lag, period, is_prompt) = each((0, 1, true), (1, 3, true), (5, 1, false), (0, 6, false))
  var timer = patient_timer()
  for tick in 1..=600 {
    timer.rest()
    expect timer.beat() == Beat { number: tick, is_prompt: is_prompt and tick >= 500 }
    if tick % period == 0 and tick > lag { timer.hear_echo(Size(tick - lag)) }
  }

  expect ticks_to_give_up(edit timer) == if is_prompt { 10 } else { 10_240 }
}

test "after a prompt beat, a backup gives up in the short time, though older beats keep coming" {
  var timer = patient_timer()
  timer.hear_beat(Beat { number: 2000, is_prompt: true })
  for tick in 1..=timeout_ticks {
    timer.hear_beat(Beat { number: tick, is_prompt: false })
    expect timer.wait() == (tick == timeout_ticks)
  }
}

test "any other beat is a sign of life, even out of order" {
  var timer = Timer.new()
  for number in reverse 0..100 {
    timer.hear_beat(Beat { number, is_prompt: false })
    expect not timer.wait()
  }
}
