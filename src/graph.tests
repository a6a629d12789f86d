import ./batches

// A few antennas, at both ends of the blocks.
const ids: [Id] = [0, 1, block_size - 1, block_size, 2 * block_size]

type Pick = Int where 0 <= it < 5
type SmallGap = u32 where it <= 3
data Draft { first: Pick, second: Pick, gap: SmallGap }

test "each neighbor is listed once, in order, with its widest gap" (drafts: List<Draft>) {
  separations = drafts
    .filter(draft => draft.first != draft.second)
    .map(draft => Separation { first: ids[draft.first], second: ids[draft.second], gap: draft.gap })
  graph = Graph.new(2 * block_size + 1, batches.packed(separations))
  for antenna in ids {
    var expected = List<Link>()
    for neighbor in ids {
      stated = separations.filter(each => {
        (each.first, each.second) == (antenna, neighbor)
          or (each.second, each.first) == (antenna, neighbor)
      })

      if stated.map(each => each.gap).max() is some(gap) and gap > 0 {
        expected.push(Link { neighbor, gap })
      }
    }

    expect graph.links(antenna) == expected
  }

  expect graph.links(2).is_empty()
}
