// Links on their way to the blocks that own them. A thread can only write to its own lists, so each
// first sorts its share of the links by block, and then each block collects its own from them all.
import ./roster { Id }
import ./separations { Batch, Field, Packer, Rows, Separation }

// A block's antennas are few enough for its links to be built inside one core's cache.
pub const block_size = 8192

// A batch of the network's whose first or second antennas all belong to one block. It's read where
// it is, which spares most files half of the posting.
data Pointer { number: Size, is_swapped: Bool }

// In a posted row, the first antenna is the link's owner.
type Slot { posted: List<Batch>, pointers: List<Pointer> }

// What one thread has for each block.
pub type Mail { slots: List<Slot> }

pub type Sorter { packers: List<Packer>, pointers: List<List<Pointer>> }

pub fn Sorter.new(antenna_count: Size) -> Sorter {
  block_count = antenna_count.ceil_div(block_size)
  Sorter { packers: List.filled(block_count, Packer {}), pointers: List.filled(block_count, []) }
}

pub inline fn Sorter.post(edit self, owner: Id, neighbor: Id, gap: u32) {
  @packers[owner / block_size].push(Separation { first: owner, second: neighbor, gap })
}

// Posts both links of each row of the network's batch that has this number.
pub fn Sorter.post_batch(edit self, number: Size, batch: Batch, edit rows: Rows) {
  batch.unpack(edit rows)
  if block_of(batch.first) is some(block) {
    @pointers[block].push(Pointer { number, is_swapped: false })
  } else {
    for row in 0..rows.size { @post(rows.firsts[row], rows.seconds[row], rows.gaps[row]) }
  }

  if block_of(batch.second) is some(block) {
    @pointers[block].push(Pointer { number, is_swapped: true })
  } else {
    for row in 0..rows.size { @post(rows.seconds[row], rows.firsts[row], rows.gaps[row]) }
  }
}

fn block_of(owners: Field) -> u32? {
  if owners.low / block_size == owners.high / block_size { owners.low / block_size } else { none }
}

pub fn Sorter.finish(edit self) -> Mail {
  slots = List.filled_by(@packers.size, block => {
    Slot { posted: @packers[block].finish(), pointers: @pointers[block].take() }
  })

  Mail { slots }
}

// Everything that was sent to one block.
pub type Inbox { slots: List<Slot> }

pub fn deliver(take mail: List<Mail>, antenna_count: Size) -> List<Inbox> {
  var inboxes = List.filled_by(antenna_count.ceil_div(block_size), _ => Inbox { slots: [] })
  for each in take mail {
    for block, slot in take each.slots { inboxes[block].slots.push(slot) }
  }

  inboxes
}

// The batch's first antennas are the owners of its links, unless it's swapped.
pub data Letter { batch: read Batch, is_swapped: Bool }

pub fn Inbox.letters(self, separations: [Batch]) -> List<Letter> {
  var letters = List<Letter>()
  for slot in @slots {
    for batch in slot.posted { letters.push(Letter { batch, is_swapped: false }) }
    for pointer in slot.pointers {
      letters.push(Letter { batch: separations[pointer.number], is_swapped: pointer.is_swapped })
    }
  }

  letters
}

// Passes on each batch's owners, their neighbors and their gaps.
pub inline fn read_each(letters: [Letter], visit: fn([Id], [Id], [u32])) {
  var rows = Rows {}
  for at, letter in letters {
    if letters.get(at + 1) is some(next) { next.batch.prefetch() }
    letter.batch.unpack(edit rows)
    (firsts, seconds) = (rows.firsts[..rows.size], rows.seconds[..rows.size])
    (owners, neighbors) = if letter.is_swapped { (seconds, firsts) } else { (firsts, seconds) }
    visit(owners, neighbors, rows.gaps[..rows.size])
  }
}

pub fn Inbox.clear(edit self) { @slots = [] }
