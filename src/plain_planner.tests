// The planner's whole method, on one thread and a channel at a time. The real one has to choose
// exactly the same channels. Nothing here calls its code.
import ./samples { Sample }

type Past = added | blocked | on(u32)

// `links` has each antenna's neighbors in order, with their widest gaps.
type Desk {
  sample: read Sample,
  links: List<List<(Int, Int)>>,
  pasts: List<Past>,
  tuned: List<u32?>,
}

data Move { antenna: Int, was: u32, to: u32 }
data Proposal { channel: u32, moves: List<Move>, retunes: Int }

pub fn plan(sample: Sample) -> List<u32?> { repair(sample, []) }

// `earlier` has the old plan's channels, for the antennas that it lists.
pub fn repair(sample: Sample, earlier: [u32?]) -> List<u32?> {
  pasts = List.filled_by(sample.masts.size, id => if id >= earlier.size {
    Past.added
  } else if earlier[id] is some(channel) {
    Past.on(channel)
  } else {
    Past.blocked
  })

  var desk = Desk { sample, links: links_of(sample), pasts, tuned: sample.locks() }
  order = List.filled_by(pasts.size, id => id).sorted_by(id => desk.priority(id)).reversed()

  for id in order {
    if desk.old_channel(id) is some(channel) { desk.tuned[id] = channel }
  }

  clashing = order.filter(id => desk.old_channel(id) is some(was) and not desk.fits(id, was))
  for id in clashing { desk.tuned[id] = none }
  desk.restore(order)
  (working, added) =
    (order.filter(id => pasts[id] is :on(_)), order.filter(id => pasts[id] is :added))
  loop {
    before = (desk.on_air(working), desk.on_air(added))
    desk.settle(working)
    desk.settle(added)
    desk.give_back(order)
    if (desk.on_air(working), desk.on_air(added)) <= before { break }
  }

  desk.color(order)
  desk.tuned
}

fn links_of(sample: Sample) -> List<List<(Int, Int)>> {
  var widest = List.filled_by(sample.masts.size, _ => Map<Int, Int>())
  for pair in sample.pairs {
    if pair.gap == 0 { continue }
    for (one, other) in [(pair.first, pair.second), (pair.second, pair.first)] {
      edit gap = widest[one].get_or_insert(other, 0)
      gap = max(gap, pair.gap)
    }
  }

  widest.map(gaps => gaps.map((neighbor, gap) => (neighbor, gap)).sorted())
}

fn Desk.priority(self, id: Int) -> (u32, u32) {
  threatened = @links[id].sum(((_, gap)) => 2 * gap - 1)
  crowding = F32(F64(threatened) / F64(Set.of(@sample.masts[id].allowed).size))
  var mixed = u32(id) *% 0x9e37_79b1
  mixed = (mixed ^ (mixed >> 16)) *% 0x85eb_ca6b
  (crowding.bits(), mixed ^ (mixed >> 13))
}

fn Desk.on_air(self, ids: [Int]) -> Int { ids.count(id => @tuned[id] is not none) }

fn is_apart(one: u32, other: u32, gap: Int) -> Bool { (Int(one) - Int(other)).abs() >= gap }

fn Desk.blockers(self, id: Int, channel: u32) -> List<(Int, Int)> {
  @links[id].filter(((other, gap)) => {
    @tuned[other] is some(theirs) and not is_apart(theirs, channel, gap)
  })
}

fn Desk.fits(self, id: Int, channel: u32) -> Bool { @blockers(id, channel).is_empty() }

fn Desk.free(self, id: Int) -> List<u32> {
  var found = @sample.masts[id].allowed.filter(channel => @fits(id, channel))
  found.dedup()
  found
}

fn Desk.old_channel(self, id: Int) -> u32? {
  mast = @sample.masts[id]
  if @pasts[id] is :on(was) and mast.lock is none and mast.allowed.has(was) { was } else { none }
}

fn Desk.restore(edit self, order: [Int]) {
  loop {
    before = copy @tuned
    for id in order {
      if @old_channel(id) is some(was) and @fits(id, was) { @tuned[id] = was }
    }

    if @tuned == before { return }
  }
}

fn Desk.give_back(edit self, order: [Int]) {
  loop {
    @restore(order)
    if not @revive(order) { return }
  }
}

fn Desk.revive(edit self, order: [Int]) -> Bool {
  before = copy @tuned
  var queue = order.filter(id => @tuned[id] is none)
  while not queue.is_empty() {
    id = queue.remove(0)
    channel = @owed(id) else continue
    for (other, _) in @blockers(id, channel) {
      @tuned[other] = none
      queue.push(other)
    }

    @tuned[id] = channel
  }

  @tuned != before
}

fn Desk.owed(self, id: Int) -> u32? {
  :on(was) = @pasts[id] else return none
  if @free(id).first() is some(channel) { return channel }
  has_rival = @blockers(id, was).any(((other, gap)) => {
    standing = @sample.masts[other].lock else @old_channel(other)
    standing is some(theirs) and not is_apart(theirs, was, gap)
  })

  if @old_channel(id) == was and not has_rival { return was }
  @sample.masts[id].allowed.first_where(channel => {
    @blockers(id, channel).all(((other, _)) => {
      @pasts[other] is not :on(_) and @sample.masts[other].lock is none
    })
  })
}

fn Desk.color(edit self, order: [Int]) {
  for id in order {
    if @tuned[id] is none { @tuned[id] = @free(id).first() }
  }
}

fn Desk.settle(edit self, order: [Int]) {
  @color(order)
  loop {
    proposals =
      order.filter_map(id => if @tuned[id] is none { (id, try @propose(id)) } else { none })

    if proposals.is_empty() { return }
    for (id, proposal) in proposals {
      before = copy self
      if not @apply(id, proposal) { continue }
      if before.propose(id) is some(fresh) and fresh.retunes < proposal.retunes {
        @tuned = before.tuned
        _ = @apply(id, fresh)
      }
    }
  }
}

fn Desk.can_move(self, id: Int) -> Bool { @sample.masts[id].lock is none and @free(id).size > 1 }

fn Desk.propose(self, id: Int) -> Proposal? {
  open = @sample.masts[id].allowed.filter(channel => {
    @blockers(id, channel).all(((other, _)) => @can_move(other))
  })

  var best: Proposal? = none, best_cost = (0, false, 0)
  for channel in open {
    // Inside a run of channels with the same blockers, one is only tried if they could each leave
    // it, and not the one below.
    blockers = @blockers(id, channel)
    is_inside_run = [Int(channel) - 1, Int(channel) + 1].all(next => {
      u32.of(next) is some(beside) and open.has(beside) and @blockers(id, beside) == blockers
    })

    retunes = blockers.count(((other, _)) => @pasts[other] is :on(was) and @tuned[other] == was)
    cost = (retunes, is_inside_run, blockers.size)
    if is_inside_run and @can_each_leave(blockers, channel - 1) { continue }
    if best is not none and best_cost <= cost { continue }
    moves = @move_away(blockers, channel) else continue
    (best, best_cost) = (Proposal { channel, moves, retunes }, cost)
  }

  best
}

fn Desk.can_each_leave(self, blockers: [(Int, Int)], channel: u32) -> Bool {
  blockers.all(((antenna, gap)) => @free(antenna).any(to => is_apart(to, channel, gap)))
}

fn Desk.move_away(self, blockers: [(Int, Int)], channel: u32) -> List<Move>? {
  var moves = List<Move>()
  for (antenna, gap) in blockers {
    left = @free(antenna).filter(to => {
      is_apart(to, channel, gap) and @links[antenna].all(((other, apart)) => {
        moves.all(move => move.antenna != other or is_apart(to, move.to, apart))
      })
    })

    moves.push(Move { antenna, was: try @tuned[antenna], to: try left.first() })
  }

  moves
}

fn Desk.apply(edit self, id: Int, proposal: Proposal) -> Bool {
  if proposal.moves.any(move => @tuned[move.antenna] != move.was) { return false }
  before = copy @tuned
  for move in proposal.moves { @tuned[move.antenna] = move.to }
  @tuned[id] = proposal.channel
  fits = @fits(id, proposal.channel) and proposal.moves.all(move => @fits(move.antenna, move.to))
  if not fits { @tuned = before }
  fits
}
