// One proved pass over the separations as the file stated them, for the plan's check. It finds out
// whether they're all respected, and collects the links of the few antennas that the other rules
// are about. It uses neither the search's graph nor its windows of bits.
import parallel
import ./roster { Id }
import ./rules { is_all_respected, is_in_batch, is_respected, is_stated }
import ./separations { Batch, Rows, Separation, batch_size }
import ./sieve
import ./tuning { Tuning, base_code, far_code, off_code }

// Links are kept by blocks of this many antennas, so that each core can sort its own.
const block_size = 8192

// The separations are shared out in this many stretches, whatever the number of threads.
const stretch_count = 32

// `marks` has a tuning's codes, but a watched antenna's is that of one with no channel. A link is a
// separation whose first antenna is the watched one.
pub type Audit {
  pub readonly separations: [Batch],
  pub readonly is_respected: Bool,
  marks: List<u8>,
  blocks: List<List<Separation>>,
}
  claim @blocks.size == @marks.size.ceil_div(block_size)
  claim every number, block in @blocks { is_block(block, number, @separations, @marks) }

pub spec fn Audit.watches(self, antenna: Id) -> Bool { is_marked(@marks, antenna) }

spec fn is_marked(marks: [u8], antenna: Id) -> Bool {
  antenna < marks.size and marks[antenna] < base_code
}

spec fn belongs(link: Separation, number: Int, marks: [u8]) -> Bool {
  link.first / block_size == number and is_marked(marks, link.first)
}

spec fn is_block(block: [Separation], number: Int, separations: [Batch], marks: [u8]) -> Bool {
  is_in_order(block) and every link: Separation {
    block.has(link) == (belongs(link, number, marks) and is_stated(separations, link))
  }
}

spec fn is_in_order(links: [Separation]) -> Bool {
  every later in 0..links.size {
    every earlier in 0..later { links[earlier].first <= links[later].first }
  }
}

// Watches the antennas that have no channel, and those that are listed.
pub fn Audit.new(separations: [Batch], tuned: Tuning, listed: [Id]) -> Audit {
  from separations
  claim result.separations == separations
  claim result.is_respected == every batch in separations { is_all_respected(batch, tuned) }
  claim every id: Id {
    if id < tuned.size() and (tuned.meaning(id) is none or listed.has(id)) { result.watches(id) }
  }

  var marks = copy tuned.codes
  for at, antenna in listed {
    invariant are_marks(marks, tuned)
    invariant every id in listed[..at] { is_marked(marks, id) }

    marks[antenna] = off_code
  }

  found = parallel.filled_by(stretch_count, number => {
    scan(
      separations,
      stretch_start(separations.size, number),
      stretch_start(separations.size, number + 1),
      tuned,
      marks,
    )
  })

  blocks = parallel.filled_by(marks.size.ceil_div(block_size), number => collect(found, number))
  Audit { separations, is_respected: found.all(each => each.is_respected), marks, blocks }
}

fn stretch_start(size: Size, number: Size) -> Size {
  min(number * (size / stretch_count + 1), size)
}

// Returns each of the antenna's separations, once for each time that it's stated.
pub fn Audit.links(self, antenna: Id) -> [Separation] {
  proved require @watches(antenna)
  claim every link: Separation {
    result.has(link) == (link.first == antenna and is_stated(@separations, link))
  }

  block = @blocks[antenna / block_size]
  start = block.partition_point(link => link.first < antenna)
  block[start..block.partition_point(link => link.first <= antenna)]
}

spec fn are_marks(marks: [u8], tuned: Tuning) -> Bool {
  marks.size == tuned.size()
    and every id, mark in marks { mark == tuned.codes[id] or mark == off_code }
}

// What one thread has found, with its links by block.
data Findings { is_respected: Bool, blocks: List<List<Separation>> }

simd fn scan(separations: [Batch], start: Size, end: Size, tuned: Tuning, marks: [u8]) -> Findings {
  proved require are_marks(marks, tuned) and start <= end <= separations.size
  claim result.is_respected == every at in start..end { is_all_respected(separations[at], tuned) }
  claim result.blocks.size == marks.size.ceil_div(block_size)
  claim every number, block in result.blocks {
    every link: Separation {
      block.has(link)
        == (belongs(link, number, marks)
          and any at in start..end { is_in_batch(separations[at], link) })
    }
  }

  var found = Findings {
    is_respected: true,
    blocks: List.filled(marks.size.ceil_div(block_size), []),
  }

  var rows = Rows {}, doubts = List<u32>()
  for next in start..end {
    if separations.get(next + 1) is some(later) { later.prefetch() }
    found.add_batch(separations[next], tuned, marks, edit rows, edit doubts)
  }

  found
}

// `rows` and `doubts` are scratch space.
inline fn Findings.add_batch(
  edit self,
  batch: Batch,
  tuned: Tuning,
  marks: [u8],
  edit rows: Rows,
  edit doubts: List<u32>,
) {
  proved require are_marks(marks, tuned) and @blocks.size == marks.size.ceil_div(block_size)
  claim @is_respected == (old @is_respected and is_all_respected(batch, tuned))
  claim @blocks.size == old @blocks.size
  claim every number, block in @blocks {
    every link: Separation {
      block.has(link)
        == ((old @blocks)[number].has(link)
          or (belongs(link, number, marks) and is_in_batch(batch, link)))
    }
  }

  batch.unpack(edit rows)
  find_doubts(rows, marks, edit doubts)
  for at, row in doubts {
    invariant @is_respected
      == (old @is_respected and every done in doubts[..at] { is_respected(rows.get(done), tuned) })
    invariant every number, block in @blocks {
      every link: Separation {
        block.has(link)
          == ((old @blocks)[number].has(link)
            or (belongs(link, number, marks)
              and any done in doubts[..at] { rules.is_same_pair(rows.get(done), link) }))
      }
    }

    separation = rows.get(row)
    if is_broken(separation, tuned) { @is_respected = false }
    post(edit @blocks, separation, marks)
    post(edit @blocks, separation.swapped(), marks)
  }
}

inline fn post(edit blocks: [List<Separation>], link: Separation, marks: [u8]) {
  claim every number, block in blocks {
    every each: Separation {
      block.has(each)
        == ((old blocks)[number].has(each) or (each == link and belongs(link, number, marks)))
    }
  }

  if marks.get(link.first) is some(mark) and mark < base_code {
    blocks[link.first / block_size].push(link)
  }
}

// Lists the rows, apart from those whose marks alone show that they're respected and not watched.
inline fn find_doubts(rows: Rows, marks: [u8], edit doubts: List<u32>) {
  claim every row in doubts { row < rows.size }
  claim every row in 0..rows.size {
    doubts.has(u32(row)) or is_plainly_apart(rows.get(row), marks)
  }

  var ones = [u8(0); batch_size], others = [u8(0); batch_size], gaps = [u8(0); batch_size]
  for row in 0..rows.size {
    ones[row] = marks.get(rows.firsts[row]) else far_code
    others[row] = marks.get(rows.seconds[row]) else far_code
  }

  // No two codes are as far apart as the widest gap that a byte holds.
  for row in 0..batch_size { gaps[row] = u8(min(rows.gaps[row], 255)) }
  sieve.refill(edit doubts, rows.size, row => {
    (low, high) = (min(ones[row], others[row]), max(ones[row], others[row]))
    (low < base_code) | (high == far_code) | (high - low < gaps[row])
  })
}

spec fn is_plainly_apart(separation: Separation, marks: [u8]) -> Bool {
  one = marks.get(separation.first) else return false
  other = marks.get(separation.second) else return false
  base_code <= one < far_code
    and base_code <= other < far_code
    and (Int(one) - Int(other)).abs() >= separation.gap
}

pub inline fn is_broken(separation: Separation, tuned: Tuning) -> Bool {
  claim result == not is_respected(separation, tuned)

  if max(separation.first, separation.second) >= tuned.size() { return true }
  one = tuned.channel(separation.first) else return false
  other = tuned.channel(separation.second) else return false
  max(one, other) - min(one, other) < separation.gap
}

// Returns all the links that were found for this block, in order of their watched antennas.
fn collect(found: [Findings], number: Size) -> List<Separation> {
  claim is_in_order(result)
  claim every link: Separation {
    result.has(link)
      == any each in found { number < each.blocks.size and each.blocks[number].has(link) }
  }

  var links = List<Separation>()
  for each in found { links.extend(each.blocks[number]) }

  links.sort_by_int(link => Int(link.first))
  links
}
