// Each antenna's neighbors, in flat lists that are built on all cores.
import parallel
import ./channels { Gap }
import ./mail { Letter, Mail, Sorter, block_size }
import ./roster { Id }
import ./separations { Batch, Rows }

pub data Link { neighbor: Id, gap: Gap }

// A link in one word, whose lowest bits are the gap.
pub type Narrow = u32

pub const gap_bits = 4
const gap_limit = 1 << gap_bits

pub inline fn neighbor_of(link: Narrow) -> Id { link >> gap_bits }

pub inline fn gap_of(link: Narrow) -> Gap { link % gap_limit }

// An antenna has one link for each neighbor, and no gap is 0. They're all in one of the two lists.
pub data Links { narrow: [Narrow], wide: [Link] }

// Links are in no set order, unless there are more than this many. Then they rise by neighbor.
pub const most_unsorted = 128

pub inline fn Links.size(self) -> Size { @narrow.size + @wide.size }

pub fn Links.search(self, neighbor: Id) -> Link? {
  require @size() > most_unsorted

  link = if @narrow.get(@narrow.partition_point(each => neighbor_of(each) < neighbor))
      is some(found) {
    Link { neighbor: neighbor_of(found), gap: gap_of(found) }
  } else {
    try @wide.get(@wide.partition_point(each => each.neighbor < neighbor))
  }

  if link.neighbor == neighbor { link } else { none }
}

pub fn Links.sorted(self) -> List<Link> {
  var all = List<Link>()
  @each(link => all.push(link))
  all.sorted_by(link => link.neighbor)
}

pub inline fn Links.each(self, visit: fn(Link)) {
  for link in @narrow {
    visit(Link { neighbor: neighbor_of(link), gap: gap_of(link) })
  }

  for link in @wide { visit(link) }
}

pub inline fn Links.any(self, test: fn(Link) -> Bool) -> Bool {
  @narrow.any(link => test(Link { neighbor: neighbor_of(link), gap: gap_of(link) }))
    or @wide.any(test)
}

// The links of the block's antenna k are narrow[starts[k]..starts[k + 1]]. But if any of the
// block's links doesn't fit in a word, they're wide[k], and `wide` is otherwise empty.
// `gap_sums` has the total of each antenna's narrow gaps, or 255 if it's that or more.
data Block {
  starts: List<u32> = [],
  gap_sums: List<u8> = [],
  narrow: List<Narrow> = [],
  wide: List<List<Link>> = [],
}

pub type Graph { blocks: List<Block> }

pub inline fn Graph.links(self, antenna: Id) -> Links {
  block = @blocks[antenna / block_size]
  place = Int(antenna % block_size)
  if not block.wide.is_empty() { return Links { narrow: [], wide: block.wide[place] } }
  Links { narrow: block.narrow[block.starts[place]..block.starts[place + 1]], wide: [] }
}

// Returns how many channels the antenna's neighbors could rule out, counting each neighbor's.
pub inline fn Graph.threatened(self, antenna: Id) -> F64 {
  links = @links(antenna)
  if links.narrow.is_empty() { return links.wide.sum(link => 2.0 * F64(link.gap) - 1.0) }
  noted = @blocks[antenna / block_size].gap_sums[antenna % block_size]
  gap_sum = if noted < u8.max_value() {
    Int(noted)
  } else {
    links.narrow.sum(link => Int(gap_of(link)))
  }

  F64(2 * gap_sum - links.narrow.size)
}

// Returns the narrow links that lie a little way on in memory from the antenna's own. A loop over
// the antennas in order will come to them soon.
pub inline fn Graph.upcoming(self, antenna: Id) -> [Narrow] {
  block = @blocks[antenna / block_size]
  start = block.starts.get(antenna % block_size) else return []
  block.narrow[min(Int(start) + 64, block.narrow.size)..]
}

// How many antennas ahead their links are sent for.
const lookahead = 8

// Starts loading the links that will soon be needed, for a loop that's at this place among the
// antennas. `prefetch_more` may do the same for whatever else the loop reads.
pub inline fn Graph.prefetch_ahead(self, antennas: [Id], at: Size, prefetch_more: fn(Id)) {
  if antennas.get(at + lookahead) is some(later) { @prefetch_links(later) }
  later = antennas.get(at + 2 * lookahead) else return
  @prefetch_start(later)
  prefetch_more(later)
}

// An antenna's links take two trips to memory. This starts the first, to find where they are.
inline fn Graph.prefetch_start(self, antenna: Id) {
  @blocks[antenna / block_size].starts.prefetch(antenna % block_size)
}

inline fn Graph.prefetch_links(self, antenna: Id) {
  block = @blocks[antenna / block_size]
  start = block.starts.get(antenna % block_size) else return
  for line in 0..3 { block.narrow.prefetch(Int(start) + 16 * line) }
}

// The separations are shared out in this many stretches, whatever the number of threads.
const stretch_count = 32

pub fn stretches_of(separations: [Batch]) -> List<[Batch]> {
  separations.chunks(separations.size / stretch_count + 1).list()
}

pub fn Graph.new(antenna_count: Size, separations: [Batch]) -> Graph {
  stretches = stretches_of(separations)
  sent = parallel.filled_by(stretches.size, number => {
    var sorter = Sorter.new(antenna_count), rows = Rows {}
    for at, batch in stretches[number] {
      sorter.post_batch(number * stretches[0].size + at, batch, edit rows)
    }

    sorter.finish()
  })

  Graph.from_mail(antenna_count, sent, separations)
}

// `separations` has the batches that the mail points to.
pub fn Graph.from_mail(antenna_count: Size, take sent: List<Mail>, separations: [Batch]) -> Graph {
  var inboxes = mail.deliver(sent, antenna_count)
  var blocks = List.filled(inboxes.size, Block {})
  parallel.each_index(blocks.size, number => {
    size = min(block_size, antenna_count - number * block_size)
    blocks[number] = collect(size, inboxes[number].letters(separations))
    inboxes[number].clear()
  })

  Graph { blocks }
}

fn collect(size: Size, letters: [Letter]) -> Block {
  count = letters.sum(letter => Int(letter.batch.size))
  fits = count <= u32.max_value() and letters.all(letter => {
    batch = letter.batch
    batch.gap.high < gap_limit and max(batch.first.high, batch.second.high) < 1 << (32 - gap_bits)
  })

  if fits { collect_narrow(size, count, letters) } else { collect_wide(size, letters) }
}

// A counting sort by owner.
simd fn collect_narrow(size: Size, count: Size, letters: [Letter]) -> Block {
  var next = [u32(0); block_size]
  mail.read_each(letters, (owners, _, _) => {
    for owner in owners { next[owner % block_size] += 1 }
  })

  var total: u32 = 0
  for edit start in next[..size] { (start, total) = (total, total + start) }

  var narrow = List<Narrow>.filled(count, 0)
  mail.read_each(letters, (owners, neighbors, gaps) => {
    for row, owner in owners {
      edit at = next[owner % block_size]
      narrow[at] = (neighbors[row] << gap_bits) | gaps[row]
      at += 1
    }
  })

  drop_repeats(narrow, next[..size])
}

// Drops the links that forbid nothing more than another does. Antenna k's end at ends[k].
simd fn drop_repeats(take links: List<Narrow>, ends: [u32]) -> Block {
  // Which antenna last had a neighbor with these low bits. Two such neighbors are seldom different.
  var last_owners = [u16.max_value(); 1 << 14]
  var starts = List<u32>.filled(ends.size + 1, 0), gap_sums = List<u8>.filled(ends.size, 0)
  var start: Size = 0, kept: Size = 0
  has_zero_gap = links.count(link => gap_of(link) == 0) > 0
  for place, end in ends {
    if end > start {
      owner = u16(place)
      var repeats = 0, gap_sum = 0, size = end - start
      for link in links[start..end] {
        repeats += Int(
          replace(edit last_owners[neighbor_of(link) % last_owners.size], owner) == owner
        )
        gap_sum += gap_of(link)
      }

      if repeats > 0
          or size > most_unsorted
          or (has_zero_gap and links[start..end].any(link => gap_of(link) == 0)) {
        size = sort_and_merge(edit links[start..end])
        gap_sum = links[start..start + size].sum(link => Int(gap_of(link)))
      }

      if kept != start { links.copy_items(start, kept, size) }
      gap_sums[place] = u8(min(gap_sum, 255))
      (start, kept) = (end, kept + size)
    }

    starts[place + 1] = u32(kept)
  }

  links.truncate(kept)
  Block { starts, gap_sums, narrow: links }
}

// Moves the links that are kept to the front, and returns how many there are. Where a pair is
// stated more than once, the sort puts its widest gap last.
fn sort_and_merge(edit links: [Narrow]) -> Size {
  links.sort()
  var kept = 0
  for at in 0..links.size {
    link = links[at]
    is_widest = at + 1 == links.size or neighbor_of(links[at + 1]) != neighbor_of(link)
    links[kept] = link
    kept += Int(is_widest and gap_of(link) > 0)
  }

  kept
}

fn collect_wide(size: Size, letters: [Letter]) -> Block {
  var wide = List.filled(size, List<Link>())
  mail.read_each(letters, (owners, neighbors, gaps) => {
    for row, owner in owners {
      link = Link { neighbor: neighbors[row], gap: gaps[row] }
      if link.gap > 0 { wide[owner % block_size].push(link) }
    }
  })

  for edit links in wide {
    links.sort_by(link => (link.neighbor, ~link.gap))
    links.dedup_by(link => link.neighbor)
  }

  Block { wide }
}
