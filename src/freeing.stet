// The later rounds, which free a channel for an antenna that was left out by moving the neighbors
// that block it to other channels. Only direct neighbors move, and none is left without a channel.
//
// In each round, threads work out a proposal for each waiting antenna from the same board. One
// thread then applies those that still fit, in order of priority, so timing can't affect the plan.
import parallel
import ./board { Board }
import ./channels { Channel, Gap, Span }
import ./choices { Choices }
import ./graph { Links, most_unsorted, neighbor_of }
import ./id_set { IdSet }
import ./roster { Id }
import ./tuning { Tuning }
import ./window

data Move { antenna: Id, was: Channel, to: Channel }

// The moves are in order of id.
data Proposal { antenna: Id, priority: u64, channel: Channel, moves: List<Move>, cost: Cost }

// A *run* is a stretch of open channels that have the same blockers. Its ends leave the most room
// for blockers that go the same way, so they're preferred to the channels inside it.
data Candidate { channel: Channel, is_inside_run: Bool }

// `retunes` counts the moves that take an antenna off its old plan's channel.
data Cost { retunes: Int, is_inside_run: Bool, move_count: Int }

inline fn Cost.is_below(self, other: Cost) -> Bool {
  if @retunes != other.retunes { return @retunes < other.retunes }
  if @is_inside_run != other.is_inside_run { return other.is_inside_run }
  @move_count < other.move_count
}

// A neighbor that could move, and the channels that it rules out if it stays.
data Blocker { antenna: Id, channel: Channel, gap: Gap, span: Span }

// Tries to find a channel for each of these antennas that has none. The first proposal of a round
// always fits, so every round but the last tunes at least one.
pub fn make_room(edit board: Board, antennas: [Id], pasts: Tuning) {
  var waiting = antennas.filter(antenna => board.tuned.channel(antenna) is none)
  if waiting.is_empty() { return }
  var takes_part = IdSet.new(board.roster.size())
  for antenna in waiting { takes_part.add(antenna) }

  everyone = copy waiting
  var choices = Choices.new(board, board.with_neighbors(everyone))
  while not waiting.is_empty() {
    var proposals = propose_all(board, choices, pasts, waiting)
    var changed = List<Id>()
    for edit proposal in proposals {
      if not fits(edit board, proposal) { continue }
      if not changed.is_empty() { reconsider(edit proposal, board, edit choices, pasts) }
      apply(edit board, proposal)
      changed.push(proposal.antenna)
      for move in proposal.moves { changed.push(move.antenna) }
    }

    stale = board.with_neighbors(changed)
    choices.update(board, stale)

    // A proposal depends only on the antennas within two links, so the rest would find nothing
    // again. After many changes, it's quicker to let them try than to work out who they are.
    affected = if stale.size > everyone.size { copy everyone } else { board.with_neighbors(stale) }
    waiting = affected.filter(antenna => {
      takes_part.has(antenna) and board.tuned.channel(antenna) is none
    })
  }
}

const batch_size = 64

// Returns the proposals in order of priority.
fn propose_all(board: Board, choices: Choices, pasts: Tuning, waiting: [Id]) -> List<Proposal> {
  var proposals = List<Proposal>()
  batches = waiting.chunks(batch_size).list()
  for found in take parallel.map(batches, batch => propose_each(board, choices, pasts, batch)) {
    proposals.append(found)
  }

  proposals.sort_by_int(proposal => -Int(proposal.priority))
  proposals
}

simd fn propose_each(board: Board, choices: Choices, pasts: Tuning, batch: [Id]) -> List<Proposal> {
  var proposals = List<Proposal>()
  for at, antenna in batch {
    board.prefetch_ahead(batch, at)
    if propose(board, choices, pasts, antenna) is some(proposal) { proposals.push(proposal) }
  }

  proposals
}

// Returns the antenna's allowed channels that only neighbors who can move rule out.
inline fn open_channels(board: Board, choices: Choices, antenna: Id) -> List<Span> {
  links = board.graph.links(antenna)
  var ruled_out: u64 = 0
  for link in links.narrow {
    bits = window.ruled_out_by(link, board.tuned.codes[neighbor_of(link)])
    ruled_out |= bits * u64(not choices.can_move(neighbor_of(link)))
  }

  if window.without(board.allowed_bits(antenna, links), ruled_out) is some(open) {
    return window.set_of(open, board.tuned.base)
  }

  var fixed = List<Span>()
  links.each(link => {
    channel = board.tuned.channel(link.neighbor) else return
    if not choices.can_move(link.neighbor) { fixed.push(channels.too_close_to(channel, link.gap)) }
  })

  channels.without(board.roster.permit(antenna).allowed, edit fixed)
}

// Returns the cheapest way to tune this antenna. A tie goes to the lowest channel.
inline fn propose(board: Board, choices: Choices, pasts: Tuning, antenna: Id) -> Proposal? {
  open = open_channels(board, choices, antenna)
  if open.is_empty() { return none }

  var blockers = List<Blocker>()
  board.graph.links(antenna).each(link => {
    if not choices.can_move(link.neighbor) { return }
    channel = board.tuned.channel(link.neighbor) else return
    span = channels.too_close_to(channel, link.gap)
    if channels.overlaps(open, span) {
      blockers.push(Blocker { antenna: link.neighbor, channel, gap: link.gap, span })
    }
  })

  // The sweep goes up the channels, and `active` has the blockers of the current one.
  blockers.sort_by(blocker => blocker.span.low)
  priority = board.priority(antenna)
  var best: Proposal? = none, active = List<Blocker>(), next = 0
  for candidate in candidates(board, choices, open, blockers) {
    Candidate { channel, is_inside_run } = candidate
    while next < blockers.size and blockers[next].span.low <= channel {
      active.push(blockers[next])
      next += 1
    }

    active.retain(blocker => blocker.span.high >= channel)
    retunes = active.count(blocker => is_on_old_channel(blocker.antenna, blocker.channel, pasts))
    cost = Cost { retunes, is_inside_run, move_count: active.size }
    if best is some(found) and not cost.is_below(found.cost) { continue }
    active.sort_by(blocker => blocker.antenna)
    moves = move_away(board, choices, active, channel) else continue
    best = Proposal { antenna, priority, channel, moves, cost }
  }

  best
}

// Moving an antenna off this channel would be a retune.
inline fn is_on_old_channel(antenna: Id, channel: Channel, pasts: Tuning) -> Bool {
  pasts.channel(antenna) == channel
}

// Returns the channels to try, once each and in rising order. They're all *clearable*: each blocker
// has a free channel that's clear of them.
//
// Those at the ends of runs aren't enough, since some blockers may have to go below and others
// above. So the first of each span of clearable channels is tried too. Then every run that has a
// clearable channel has a candidate, which does as well unless its blockers interfere.
fn candidates(
  board: Board,
  choices: Choices,
  open: [Span],
  blockers: [Blocker],
) -> List<Candidate> {
  var stuck = blockers.filter_map(blocker => {
    channels.too_close_to_all(choices.range(blocker.antenna, board.tuned.base), blocker.gap)
  })

  clearable = channels.without(open, edit stuck)
  var found = List<Candidate>()
  each_run_end(open, blockers, channel => if channels.has(clearable, channel) {
    found.push(Candidate { channel, is_inside_run: false })
  })

  // A span may start at the end of a run. The sort is stable, so it's then kept as an end.
  for span in clearable {
    found.push(Candidate { channel: span.low, is_inside_run: true })
  }

  found.sort_by(candidate => candidate.channel)
  found.dedup_by(candidate => candidate.channel)
  found
}

// A run ends where the open channels do, or where a blocker's span does. This may repeat a channel,
// or give one that isn't open.
inline fn each_run_end(open: [Span], blockers: [Blocker], visit: fn(Channel)) {
  for span in open {
    visit(span.low)
    visit(span.high)
  }

  for blocker in blockers {
    (low, high) = (Int(blocker.span.low), Int(blocker.span.high))
    for edge in [low - 1, low, high, high + 1] {
      if Channel.of(edge) is some(channel) { visit(channel) }
    }
  }
}

// Finds each blocker in turn a channel that's clear of this one, and of the earlier moves.
fn move_away(board: Board, choices: Choices, blockers: [Blocker], channel: Channel) -> List<Move>? {
  var moves = List<Move>()
  for blocker in blockers {
    var blocked = ruled_out_by(moves, board.graph.links(blocker.antenna))
    blocked.push(channels.too_close_to(channel, blocker.gap))
    to = try choices.lowest(blocker.antenna, board.tuned.base, edit blocked)
    moves.push(Move { antenna: blocker.antenna, was: blocker.channel, to })
  }

  moves
}

// Returns the channels that these moves rule out for the antenna that has these links. Either list
// can be huge, so it walks the shorter one and searches the other, if that's sorted.
fn ruled_out_by(moves: [Move], links: Links) -> List<Span> {
  var blocked = List<Span>()
  if links.size() > max(moves.size, most_unsorted) {
    for move in moves {
      link = links.search(move.antenna) else continue
      blocked.push(channels.too_close_to(move.to, link.gap))
    }
  } else if not moves.is_empty() {
    links.each(link => {
      move = moves.get(moves.partition_point(each => each.antenna < link.neighbor)) else return
      if move.antenna == link.neighbor { blocked.push(channels.too_close_to(move.to, link.gap)) }
    })
  }

  blocked
}

// Returns false if an earlier proposal of this round has got in the way. The board ends as it was.
fn fits(edit board: Board, proposal: Proposal) -> Bool {
  if proposal.moves.any(move => board.tuned.channel(move.antenna) != move.was) { return false }
  apply(edit board, proposal)
  is_clear = board.is_free(proposal.antenna, proposal.channel)
    and proposal.moves.all(move => board.is_free(move.antenna, move.to))
  for move in proposal.moves { board.tune(move.antenna, move.was) }
  board.tune(proposal.antenna, none)
  is_clear
}

// An earlier proposal of this round may have opened a channel that retunes fewer working antennas.
fn reconsider(edit proposal: Proposal, board: Board, edit choices: Choices, pasts: Tuning) {
  if proposal.cost.retunes == 0 { return }
  most_retunes = proposal.cost.retunes - 1

  // A hub's choices are slow to update, so this only updates those that such a channel could need.
  choices.update(board, may_have_to_move(board, pasts, proposal.antenna, most_retunes))
  fresh = propose(board, choices, pasts, proposal.antenna) else return
  if fresh.cost.retunes <= most_retunes { proposal = fresh }
}

// Returns the neighbors that could be in the way of a channel that needs at most this many retunes.
fn may_have_to_move(board: Board, pasts: Tuning, antenna: Id, most_retunes: Int) -> List<Id> {
  var found = List<Id>()
  allowed = board.roster.permit(antenna).allowed
  board.graph.links(antenna).each(link => {
    channel = board.tuned.channel(link.neighbor) else return
    is_affordable = most_retunes > 0 or not is_on_old_channel(link.neighbor, channel, pasts)
    if is_affordable and channels.overlaps(allowed, channels.too_close_to(channel, link.gap)) {
      found.push(link.neighbor)
    }
  })

  found
}

fn apply(edit board: Board, proposal: Proposal) {
  for move in proposal.moves { board.tune(move.antenna, move.to) }
  board.tune(proposal.antenna, proposal.channel)
}
