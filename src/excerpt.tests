import ./samples { pop }

test "a copy keeps its requests, however the original grows" (early: u8, late: u8, skipped: u8) {
  whole = List.filled_by(Int(early) + late, number => pop(0, number))
  count = min(skipped, early)
  var excerpt = Excerpt.new()
  for request in whole[..early] { excerpt.push(request) }
  var rest = excerpt.after(count)
  for request in whole[early..] { excerpt.push(request) }
  expect rest.list() == whole[count..early]

  rest.push(pop(1, 0))
  expect rest.list() == whole[count..early] + [pop(1, 0)] and excerpt.list() == whole
}

test "a long one is read and dropped without running out of stack" {
  var excerpt = Excerpt.new()
  for number in 0..1_000_000 { excerpt.push(pop(0, number)) }
  expect excerpt.list()[0] == pop(0, 0)
}
