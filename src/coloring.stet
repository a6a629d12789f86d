// Jones-Plassmann coloring. Each round decides every antenna whose higher-priority neighbors are
// all decided. No two of those are neighbors, so threads can choose their channels at the same
// time, and the result is that of taking the antennas one by one in order of priority.
//
// The antennas are divided into regions by id. In a round, each region first chooses channels for
// its ready antennas, and notes who was waiting for them. Then each reads the notes for its own.
import parallel
import ./board { Board }
import ./graph { neighbor_of }
import ./roster { Id }
import ./tuning { Change, Dial, undecided_code }
import ./window

const most_regions = 16

// A round with fewer antennas than this isn't worth waking the threads for.
const usual_threshold = 128

// `waits` has how many higher-priority neighbors each antenna from `start` on is still waiting for.
type Region { start: Size, waits: List<u32>, ready: List<Id> }

// For each region, its antennas that were waiting for those that this one has just decided.
// `unsorted` is scratch space.
data Notes { followers: List<List<Id>>, unsorted: List<Id> = [] }

// Gives each undecided antenna its lowest free channel, if it has one when its turn comes. Returns
// the number of rounds.
pub fn color(edit board: Board, threshold: Size = usual_threshold) -> ignorable Int {
  size = board.roster.size()
  region_bits = (size / most_regions).bit_width()
  var regions = start_regions(board, 1 << region_bits)
  var notes = List.filled(regions.size, Notes { followers: List.filled(regions.size, []) })
  var changes = List.filled(regions.size, List<Change>())

  var rounds = 0
  loop {
    ready_count = regions.sum(region => region.ready.size)
    if ready_count == 0 { return rounds }
    rounds += 1
    if ready_count < threshold {
      run_small_round(edit board, edit regions, region_bits)
      continue
    }

    parallel.each_index(regions.size, number => {
      decide(board, regions[number].ready, region_bits, edit changes[number], edit notes[number])
    })

    board.tune_by_region(1 << region_bits, changes)
    regions.parallel_each((number, edit region) => {
      region.ready.clear()
      for each in notes { region.release(each.followers[number]) }
    })
  }
}

fn start_regions(board: Board, region_size: Size) -> List<Region> {
  size = board.roster.size()
  starts = List.filled_by(size.ceil_div(region_size), number => number * region_size)

  // An antenna that's decided has the lowest priority, and so nobody waits for it. Where few are
  // undecided, as in a repair, it isn't worth finding the memory to list everyone's.
  if board.tuned.undecided_count() < size / 256 {
    priorities = Map.of(board.tuned.undecided(), id => (id, board.priority(id)))
    return starts.map(
      start => Region.new(board, start, region_size, id => priorities.get(id) else 0, _ => {})
    )
  }

  var priorities = List<u64>.filled(size, 0)
  priorities.parallel_chunks(region_size, (start, edit own) => rank(board, start, edit own))
  parallel.map(
    starts,
    start => Region.new(
      board,
      start,
      region_size,
      id => priorities[id],
      id => priorities.prefetch(id),
    ),
  )
}

simd fn rank(board: Board, start: Size, edit priorities: [u64]) {
  board.tuned.each_undecided(start, start + priorities.size, id => {
    priorities[id - start] = board.priority(id)
  })
}

simd fn Region.new(
  board: Board,
  start: Size,
  size: Size,
  priority_of: fn(Id) -> u64,
  prefetch: fn(Id),
) -> Region {
  end = min(start + size, board.roster.size())
  var waits = List<u32>(), ready = List<Id>()
  if board.tuned.codes[start..end].has(undecided_code) { waits = List.filled(end - start, 0) }
  board.tuned.each_undecided(start, end, id => {
    (own, links, upcoming) = (priority_of(id), board.graph.links(id), board.graph.upcoming(id))
    var leaders = links.wide.count(link => priority_of(link.neighbor) > own)
    for at, link in links.narrow {
      if upcoming.get(at) is some(later) { prefetch(neighbor_of(later)) }
      leaders += Int(priority_of(neighbor_of(link)) > own)
    }

    waits[id - start] = u32(leaders)
    if leaders == 0 { ready.push(id) }
  })

  Region { start, waits, ready }
}

// When an antenna is ready, the neighbors that are still undecided are those that wait for it.
simd fn decide(
  board: Board,
  ready: [Id],
  region_bits: Int,
  edit changes: List<Change>,
  edit notes: Notes,
) {
  changes.clear()
  for edit followers in notes.followers { followers.clear() }
  codes = board.tuned.codes[..]
  var count: Size = 0
  for at, antenna in ready {
    board.prefetch_ahead(ready, at)
    links = board.graph.links(antenna)
    notes.unsorted.grow_to(count + links.size(), 0)
    edit unsorted = notes.unsorted[..]
    var ruled_out: u64 = 0
    for link in links.narrow {
      code = codes[neighbor_of(link)]
      ruled_out |= window.ruled_out_by(link, code)
      unsorted[count] = neighbor_of(link)
      count += Int(code == undecided_code)
    }

    for link in links.wide {
      unsorted[count] = link.neighbor
      count += Int(codes[link.neighbor] == undecided_code)
    }

    free = window.without(board.allowed_bits(antenna, links), ruled_out)
    channel = if free is some(bits) {
      window.lowest(bits, board.tuned.base)
    } else {
      board.lowest_free_channel(antenna)
    }

    changes.push(Change { antenna, dial: Dial.of(channel) })

    if count >= 1024 or at + 1 == ready.size {
      for follower in unsorted[..count] { notes.followers[follower >> region_bits].push(follower) }
      count = 0
    }
  }
}

// Each of these has one neighbor fewer to wait for.
fn Region.release(edit self, followers: [Id]) {
  var count = @ready.size
  @ready.grow_by(followers.size, 0)
  for at, follower in followers {
    if followers.get(at + 24) is some(later) { @waits.prefetch(later - @start) }
    edit waits = @waits[follower - @start]
    waits -= 1
    @ready[count] = follower
    count += Int(waits == 0)
  }

  @ready.truncate(count)
}

fn run_small_round(edit board: Board, edit regions: [Region], region_bits: Int) {
  var ready = List<Id>()
  for edit region in regions {
    ready.extend(region.ready)
    region.ready.clear()
  }

  for antenna in ready {
    board.tune(antenna, board.lowest_free_channel(antenna))
    board.graph.links(antenna).each(link => if board.tuned.codes[link.neighbor] == undecided_code {
      regions[link.neighbor >> region_bits].release([link.neighbor])
    })
  }
}
