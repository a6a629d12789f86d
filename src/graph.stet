// Each antenna's neighbors, in flat lists that are built on all cores.
import parallel
import ./channels { Gap }
import ./separations { Batch, Separation }
import ./roster { Id }

pub data Link { neighbor: Id, gap: Gap }

// A block is small enough to be built inside one core's cache.
const block_size = 2048

// The separations are shared out in this many batches, whatever the number of threads.
const batch_count = 32

// The links of the block's antenna k are links[starts[k]..starts[k + 1]].
type Block { starts: List<Size>, links: List<Link> }

pub type Graph { blocks: List<Block> }

// A link on its way to its owner's block. `place` is the owner's position there.
data Posted { place: u32, link: Link }

// A thread can only write to its own list. So each batch first sorts its links by block, and then
// each block collects its links from every batch.
pub fn Graph.new(antenna_count: Size, separations: [Batch]) -> Graph {
  block_count = antenna_count.ceil_div(block_size)
  batches = separations.chunks(separations.size / batch_count + 1).list()
  posted = parallel.map(batches, batch => post(batch, block_count))
  blocks = parallel.filled_by(block_count, block => {
    size = min(block_size, antenna_count - block * block_size)
    collect(size, posted.map(by_block => by_block[block][..]))
  })

  Graph { blocks }
}

// Returns one link for each neighbor, in rising order of id. No gap is 0.
pub inline fn Graph.links(self, antenna: Id) -> [Link] {
  block = @blocks[Int(antenna) / block_size]
  place = Int(antenna) % block_size
  block.links[block.starts[place]..block.starts[place + 1]]
}

fn post(batch: [Batch], block_count: Size) -> List<List<Posted>> {
  var by_block = List.filled_by(block_count, _ => List<Posted>())
  for separation in batch.flat_map(each => List.filled_by(each.size, row => each.get(row))) {
    Separation { first, second, gap } = separation
    if gap == 0 { continue }
    for (owner, neighbor) in [(first, second), (second, first)] {
      posted = Posted { place: owner % block_size, link: Link { neighbor, gap } }
      by_block[Int(owner) / block_size].push(posted)
    }
  }

  by_block
}

// A counting sort by owner.
fn collect(size: Size, inbox: [[Posted]]) -> Block {
  var starts = List<Size>.filled(size + 1, 0)
  for batch in inbox {
    for posted in batch { starts[Int(posted.place) + 1] += 1 }
  }

  for place in 0..size { starts[place + 1] += starts[place] }

  var links = List.filled(starts[size], Link { neighbor: 0, gap: 0 }), next = copy starts
  for batch in inbox {
    for posted in batch {
      links[next[posted.place]] = posted.link
      next[posted.place] += 1
    }
  }

  var block = Block { starts, links }
  block.merge_repeats()
  block
}

// Sorts each antenna's links. Where a pair is stated more than once, its widest gap is kept.
fn Block.merge_repeats(edit self) {
  var kept = 0
  for place in 0..@starts.size - 1 {
    (start, end) = (@starts[place], @starts[place + 1])
    @starts[place] = kept
    @links[start..end].sort_by(link => link.neighbor)
    for at in start..end {
      link = @links[at]
      if at > start and @links[kept - 1].neighbor == link.neighbor {
        @links[kept - 1].gap = max(@links[kept - 1].gap, link.gap)
      } else {
        @links[kept] = link
        kept += 1
      }
    }
  }

  @starts[@starts.size - 1] = kept
  @links.truncate(kept)
}
