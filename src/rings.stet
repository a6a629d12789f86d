// Chooses the antennas to pause, where jobs wait for each other in rings.
//
// Antennas are taken in the network's order, and each is *kept* unless it closes a ring of kept
// ones. The kept ones are ranked so that each is above those that it waits for. A ring through the
// next antenna can then only use the ranks from the lowest that waits for it, up to the highest
// that it waits for. That stretch is usually empty. If it isn't, it's searched from both ends.
import graph { Graph }
import ./ranking { Ranking }
import ./roster { Id }

// Returns whether each antenna is paused. An edge leads from a job to one that it waits for.
pub fn find_paused(waits: Graph) -> List<Bool> {
  everyone = List.filled_by(waits.node_count, id => id)
  var search = Search {
    // This order is already right wherever there's no ring.
    ranking: Ranking.new(waits.postorder(everyone)),
    is_kept: List.filled(everyone.size, false),
    trails: List.filled(everyone.size, Trail { origin: 0, side: down, parent: 0 }),
    sides: [Side.new(waits), Side.new(waits.reversed())],
  }

  for id in everyone { search.is_kept[id] = search.make_way_for(Id(id)) }
  search.is_kept.map(is_kept => not is_kept)
}

// One side of a search goes down the ranks, to the jobs that are waited for, and the other goes up.
type Direction = u8 where it < 2

const down: Direction = 0
const up: Direction = 1

// The first `done` of the `found` antennas have had their edges followed, which took this much
// `work`. An antenna's shortcut is one that an earlier search showed it to lead to, or else itself.
// Shortcuts save walking a long chain again for each of the rings that share it.
data Side { edges: Graph, shortcuts: List<Id>, found: List<Id> = [], done: Size = 0, work: Int = 0 }

fn Side.new(take edges: Graph) -> Side {
  Side { shortcuts: List.filled_by(edges.node_count, id => Id(id)), edges }
}

// The latest search to find an antenna was this side of the one from `origin`, by way of `parent`.
// Antenna 0 needs no search, since nothing is kept before it.
data Trail { origin: Id, side: Direction, parent: Id }

data Search { ranking: Ranking, is_kept: List<Bool>, trails: List<Trail>, sides: [Side; 2] }

// Ranks the antenna among the kept ones. Returns false if it can't be, since it closes a ring.
fn Search.make_way_for(edit self, antenna: Id) -> Bool {
  highest = @kept_neighbors(antenna, down).max_by(other => @ranking.rank(other))
  lowest = @kept_neighbors(antenna, up).min_by(other => @ranking.rank(other))
  if highest is some(top)
      and lowest is some(bottom)
      and @ranking.rank(bottom) <= @ranking.rank(top) {
    side = @search(antenna, @ranking.rank(bottom), @ranking.rank(top)) else return false

    // All that one side leads to in the stretch moves past its far end, along with the antenna.
    var moved = @sides[side].found[1..].sorted_by(other => @ranking.rank(other))
    if side == down {
      @ranking.move_before(bottom, moved + [antenna])
    } else {
      @ranking.move_after(top, [antenna] + moved)
    }
  } else if highest is some(top) and @ranking.rank(antenna) < @ranking.rank(top) {
    @ranking.move_after(top, [antenna])
  } else if lowest is some(bottom) and @ranking.rank(bottom) < @ranking.rank(antenna) {
    @ranking.move_before(bottom, [antenna])
  }

  true
}

fn Search.kept_neighbors(self, antenna: Id, side: Direction) -> List<Id> {
  @sides[side].edges.successors(antenna).filter(other => @is_kept[other])
}

// Searches the ranks from `low` to `high`, doing about as much work on each side. Returns the side
// that runs out first, or none if they meet.
fn Search.search(edit self, origin: Id, low: Int, high: Int) -> Direction? {
  for edit side in @sides { (side.found, side.done, side.work) = ([origin], 0, 0) }
  if @advance(down, low, high) or @advance(up, low, high) { return none }
  loop {
    down_work = @sides[down].work_after_next() else return down
    up_work = @sides[up].work_after_next() else return up
    if @advance(if down_work <= up_work { down } else { up }, low, high) { return none }
  }
}

// Looking ahead lets the other side finish before this one starts on a hub. Returns none if this
// side has run out.
fn Side.work_after_next(self) -> Int? { @work + 1 + @edges.successors(try @found.get(@done)).size }

// Follows the edges of this side's next antenna. Returns true if one meets the other side.
fn Search.advance(edit self, direction: Direction, low: Int, high: Int) -> Bool {
  @prefetch_ahead(@sides[direction])
  edit side = @sides[direction]
  (origin, from) = (side.found[0], side.found[side.done])
  targets = side.edges.successors(from)
  side.done += 1
  side.work += 1 + targets.size
  for at in 0..=targets.size {
    target = if at == 0 { side.shortcuts[from] } else { targets[at - 1] }
    if not @is_kept[target] or not (low <= @ranking.rank(target) <= high) { continue }
    trail = @trails[target]
    if trail.origin != origin {
      @trails[target] = Trail { origin, side: direction, parent: from }
      side.found.push(target)
    } else if trail.side != direction {
      @add_shortcuts(direction, from, target)
      @add_shortcuts(trail.side, trail.parent, target)
      return true
    }
  }

  false
}

// Starts loading what this side will soon need, which halves the time of a long search.
inline fn Search.prefetch_ahead(self, side: Side) {
  soon = side.found.get(side.done + 8) else return
  for target in side.edges.successors(soon).first_items(4) {
    @trails.prefetch(target)
    @ranking.prefetch(target)
  }

  later = side.found.get(side.done + 16) else return
  side.edges.successors(later).prefetch(0)
  side.shortcuts.prefetch(later)
}

// Notes that each antenna on one side's way to `last` leads to the one where the sides met.
fn Search.add_shortcuts(edit self, direction: Direction, take last: Id, meeting: Id) {
  edit side = @sides[direction]
  while last != side.found[0] {
    side.shortcuts[last] = meeting
    last = @trails[last].parent
  }
}
