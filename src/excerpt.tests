import ./samples { pop }

test "a copy keeps its entries, however the original grows" (early: u8, late: u8, skipped: u8) {
  whole = List.filled_by(Int(early) + late, number => Entry.of(pop(0, number)))
  count = min(skipped, early)
  var excerpt = Excerpt.new()
  for entry in whole[..early] { excerpt.push(entry) }
  var rest = excerpt.after(count)
  for entry in whole[early..] { excerpt.push(entry) }
  expect rest.list() == whole[count..early]

  other = Entry.of(pop(1, 0))
  rest.push(other)
  expect rest.list() == whole[count..early] + [other] and excerpt.list() == whole
}

test "a long one is read and dropped without running out of stack" {
  var excerpt = Excerpt.new()
  for number in 0..1_000_000 { excerpt.push(Entry.of(pop(0, number))) }
  expect excerpt.list()[0] == Entry.of(pop(0, 0))
}
