import ./batches
import ./separations { Separation }

// A few antennas, at both ends of the blocks.
const ids: [Id] = [0, 1, block_size - 1, block_size, 2 * block_size]

type Pick = Int where 0 <= it < 5
data Draft { first: Pick, second: Pick, gap: Pick }

// Only the last of these is too wide for a narrow link.
const gaps: [Gap] = [0, 1, 2, gap_limit - 1, gap_limit]

test "each neighbor is listed once, with its widest gap" (drafts: List<Draft>, is_narrow: Bool) {
  separations = drafts
    .filter(draft => draft.first != draft.second and (draft.gap < 4 or not is_narrow))
    .map(draft => Separation {
      first: ids[draft.first],
      second: ids[draft.second],
      gap: gaps[draft.gap],
    })

  graph = Graph.new(2 * block_size + 1, batches.packed(separations))
  for antenna in ids {
    var expected = List<Link>()
    for neighbor in ids {
      stated = separations.filter(each => {
        (each.first, each.second) == (antenna, neighbor)
          or (each.second, each.first) == (antenna, neighbor)
      })

      if stated.map(each => each.gap).max() is some(gap) and gap > 0 {
        expected.push(Link { neighbor, gap })
      }
    }

    expect graph.links(antenna).sorted() == expected
  }

  expect graph.links(2).size() == 0
}

test "a long list of links is sorted, and can be searched" {
  gap = each(Gap(1), gap_limit)
  neighbors = List.filled_by(most_unsorted + 1, at => Id(2 + 2 * at))
  separations = neighbors.reversed().map(second => Separation { first: 0, second, gap })
  graph = Graph.new(300, batches.packed(separations))
  for id in Id(0)..300 {
    expect graph.links(0).search(id)
      == if neighbors.has(id) { Link { neighbor: id, gap } } else { none }
  }
}

test "neighbors whose ids end in the same bits aren't taken for repeats" {
  separations = [Id(1), 1 + (1 << 14)].map(second => Separation { first: 0, second, gap: 1 })
  expect Graph.new(1 << 15, batches.packed(separations)).links(0).size() == 2
}
