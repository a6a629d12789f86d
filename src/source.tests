fn all_pieces(source: Source) -> List<u8> {
  var found = List<u8>()
  for part in source.parts() {
    source.each_piece(part, piece => {
      if piece.text[piece.end - 1] != '\n' { fail Refused {} }
      found.extend(piece.text[..piece.end])
    })
  }

  found
}

type SmallSize = Int where 1 <= it <= 400

test "each line is passed on once, however the file is cut" (
  lengths: List<u8>,
  part_size: SmallSize,
  piece_size: SmallSize,
  has_mark: Bool,
  has_last_newline: Bool,
) {
  expected = lengths.map(length => "{length}".repeat(length) + "\n").join("") + "end\n"
  file = concat([
    if has_mark { byte_order_mark } else { [] },
    if has_last_newline { expected } else { expected.trim_suffix("\n") },
  ])

  expect all_pieces(Source.of(file, part_size, piece_size)) == expected.bytes
}

test "a file with no lines has no pieces" {
  expect all_pieces(Source.of(each("", "\u{feff}"), each(1..5))).is_empty()
}
