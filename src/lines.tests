fn words_by_line(file: [u8], piece_size: Size) -> List<Text> {
  var found = List<Text>()
  for piece in pieces(file, piece_size) {
    piece.each_line((keyword, edit line) => {
      if keyword == "bad" { fail Mistake { message: "bad" } }
      var words = "{keyword}"
      while line.next() is some(word) { words.add("|{word}") }
      found.push(words)
    })
  }

  found
}

test "the same words are found wherever the pieces are cut" {
  file = "\u{feff}a b\r\n\n  # a comment\n\tc  Zürich# d\n e"
  expect words_by_line(file, each(0..40)) == ["a|b", "c|Zürich", "e"]
}

test "a mistake has its line's number in the whole file" {
  size = each(0..12)
  expect words_by_line("a\n\n# b\nbad\n", size) fails Mistake { line: 4, .. }
  expect words_by_line(['a', '\n', 0xff], size) fails Mistake { line: 2, .. }
}

test "a number is digits that fit in 32 bits" {
  expect parse_number("4294967295", "a gap") == 4_294_967_295
  expect parse_number(
    each("4294967296", "99999999999999999999", "-1", "+1", "1.5", ""),
    "a gap",
  ) fails Mistake { .. }
}
