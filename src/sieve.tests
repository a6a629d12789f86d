test "numbers are found on both sides of each word's end" {
  size = each(0, 1, 63, 64, 65, 128, 200)
  expected = List.filled_by(size, number => u32(number)).filter(number => number % 3 != 2)
  expect all_where(size, number => number % 3 != 2) == expected

  var visited = List<u32>()
  each_where(min(1, size), size, number => number % 3 != 2, number => visited.push(number))
  expect visited == expected.filter(number => number >= 1)
}
