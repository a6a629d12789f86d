import ./batches { packed, unpacked }

test "packing loses nothing, however many bits each column needs" (
  drafts: List<Separation>,
  shifts: [Shift; 3],
  repeats: u8,
) {
  narrowed = drafts.map(draft => Separation {
    first: draft.first >> Int(shifts[0]),
    second: ~(draft.second >> Int(shifts[1])),
    gap: draft.gap >> Int(shifts[2]),
  })

  separations = narrowed.repeat(1 + repeats % 40)
  batches = packed(separations)
  expect unpacked(batches) == separations

  var rows = Rows {}
  for batch in batches {
    batch.unpack(edit rows)
    expect List.filled_by(rows.size, row => rows.get(row)) == unpacked([batch])
  }
}

test "a separation takes one word if one side's ids are close together" {
  separations = List.filled_by(batch_size, row => {
    Separation { first: Id(900_000 + row), second: Id(4000 * row), gap: Gap(1 + row % 3) }
  })

  expect packed(separations).map(batch => batch.words.size) == [batch_size]
}
