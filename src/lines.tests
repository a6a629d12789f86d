fn words_by_line(file: [u8], piece_size: Size) -> List<Text> {
  var found = List<Text>()
  for piece in pieces(file, piece_size) {
    var reader = copy piece
    while reader.next_line() is some(keyword) {
      if keyword == "bad" { fail reader.mistake("bad") }
      var words = keyword.utf8_lossy()
      while reader.next_word() is some(word) { words.add("|{word.utf8_lossy()}") }
      found.push(words)
    }
  }

  found
}

test "the same words are found wherever the pieces are cut" {
  file = "\u{feff}a b\r\n\n  # a comment\n\tc  Zürich# d\n e"
  expect words_by_line(file, each(0..40)) == ["a|b", "c|Zürich", "e"]
}

test "a mistake has its line's number in the whole file" {
  expect words_by_line("a\n\n# b\nbad\n", each(0..12)) fails Mistake { line: 4, .. }
}

fn number_in(file: Str) -> u32 {
  var reader = Reader { file, at: 0 }
  reader.number("a gap")
}

test "a number is digits that fit in 32 bits" {
  expect number_in("4294967295") == 4_294_967_295
  expect number_in(
    each("4294967296", "99999999999999999999", "-1", "+1", "1.5", "")
  ) fails Mistake { .. }
}
