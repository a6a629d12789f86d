// A set of antennas, as a bit for each antenna in the network.
import masks
import ./roster { Id }

pub type IdSet { words: List<u64> }

pub fn IdSet.new(antenna_count: Size) -> IdSet {
  IdSet { words: List.filled(antenna_count.ceil_div(64), 0) }
}

pub inline fn IdSet.add(edit self, id: Id) { @words[id / 64] |= u64(1) << Int(id % 64) }

pub inline fn IdSet.put(edit self, id: Id, is_member: Bool) {
  edit word = @words[id / 64]
  word = (word & ~(u64(1) << Int(id % 64))) | (u64(is_member) << Int(id % 64))
}

pub inline fn IdSet.has(self, id: Id) -> Bool { (@words[id / 64] >> Int(id % 64)) & 1 == 1 }

pub fn IdSet.add_all(edit self, other: IdSet) {
  for at, word in other.words { @words[at] |= word }
}

// Returns the members in rising order.
pub simd fn IdSet.list(self) -> List<Id> {
  var found = List<Id>()
  for at, word in @words {
    var left = word
    while left != 0 {
      found.push(Id(64 * at + masks.first_set_bit(left)))
      left = masks.clear_first_set_bit(left)
    }
  }

  found
}

// Numbers a set's members from 0, so that what's kept about them can be in a short list.
pub type Numbering { pub readonly members: IdSet, earlier: List<u32> }

pub simd fn Numbering.new(take members: IdSet) -> Numbering {
  var earlier = List<u32>(), count = 0
  for word in members.words {
    earlier.push(u32(count))
    count += word.count_ones()
  }

  Numbering { members, earlier }
}

// Returns how many members come before this antenna.
pub inline fn Numbering.of(self, id: Id) -> Int {
  below = (u64(1) << Int(id % 64)) - 1
  Int(@earlier[id / 64]) + (@members.words[id / 64] & below).count_ones()
}
