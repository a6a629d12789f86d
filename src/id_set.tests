test "members are listed and numbered in order" (ones: List<u8>, others: List<u8>) {
  var set = IdSet.new(256), more = IdSet.new(256)
  for id in ones { set.add(id) }
  for id in others { more.add(id) }
  set.add_all(more)

  var expected = (ones + others).map(id => Id(id)).sorted()
  expected.dedup()
  expect set.list() == expected
  for id in Id(0)..256 { expect set.has(id) == expected.has(id) }

  numbering = Numbering.new(set)
  for number, id in expected { expect numbering.of(id) == number }
}
