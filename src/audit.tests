import ./batches
import ./tuning { Dial }

// A few antennas, at both ends of the blocks.
const ids: [Id] = [0, 1, block_size - 1, block_size, 2 * block_size]

// These are on both sides of each end of the codes, whose base is 10.
const dials: [Dial] = [:off, :on(9), :on(10), :on(262), :on(263)]
const gaps: [u32] = [0, 1, 252, 253, 256]

type Pick = Int where 0 <= it < 5

test "it finds a broken separation, and every link of a watched antenna" (
  drafts: List<[Pick; 3]>,
  picks: [Pick; 5],
  listed: Pick,
) {
  stated = drafts.map(draft => {
    Separation { first: ids[draft[0]], second: ids[draft[1]], gap: gaps[draft[2]] }
  })

  var tuned = Tuning.all_undecided(2 * block_size + 1, 10)
  for at, id in ids { tuned.set(id, dials[picks[at]]) }

  // With a batch for each separation, there are several stretches.
  packed = stated.flat_map(each => batches.packed([each]))
  audit = Audit.new(packed, tuned, [ids[listed]])
  expect audit.is_respected == stated.all(each => {
    one = tuned.channel(each.first) else return true
    other = tuned.channel(each.second) else return true
    (Int(one) - Int(other)).abs() >= each.gap
  })

  both_ways = stated.flat_map(each => [each, each.swapped()].list())
  for id in ids {
    if tuned.channel(id) is none or id == ids[listed] {
      expect audit.links(id) == both_ways.filter(link => link.first == id)
    }
  }
}

test "a separation of an antenna that doesn't exist isn't respected" {
  packed = batches.packed([Separation { first: each(Id(0), 2), second: 2, gap: 0 }])
  expect not Audit.new(packed, Tuning.all_undecided(2, 0), []).is_respected
}
