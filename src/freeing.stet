// The later rounds, which free a channel for an antenna that was left out by moving the neighbors
// that block it to other channels. Only direct neighbors move, and none is left without a channel.
//
// In each round, threads work out a proposal for each waiting antenna from the same board. One
// thread then applies those that still fit, in order of priority, so timing can't affect the plan.
import parallel
import ./board { Board }
import ./channels { Channel, Gap, Span }
import ./graph { Links, most_unsorted }
import ./roster { Id }
import ./old_plan { Past }

data Move { antenna: Id, was: Channel, to: Channel }

// The moves are in order of id.
data Proposal { channel: Channel, moves: List<Move> }

// A neighbor that could move, and the channels that it rules out if it stays.
data Blocker { antenna: Id, channel: Channel, gap: Gap, span: Span }

// Tries to find a channel for each of these antennas that has none. The first proposal of a round
// always fits, so every round but the last tunes at least one.
pub fn make_room(edit board: Board, antennas: [Id], pasts: [Past]) {
  var waiting = antennas.filter(antenna => board.tuned.channel(antenna) is none)
  var takes_part = List.filled(board.roster.size(), false)
  for antenna in waiting { takes_part[antenna] = true }

  var seen = List.filled(board.roster.size(), false)
  var choices = List.filled_by(board.roster.size(), _ => List<Span>())
  while not waiting.is_empty() {
    waiting = board.by_priority(waiting)
    near = with_neighbors(board, waiting, edit seen)
    for at, set in take parallel.map(near, antenna => choices_of(board, antenna)) {
      choices[near[at]] = set
    }

    var changed = List<Id>()
    for at, found in parallel.map(waiting, antenna => propose(board, choices, pasts, antenna)) {
      proposal = found else continue
      if not apply(edit board, waiting[at], proposal) { continue }
      changed.push(waiting[at])
      for move in proposal.moves { changed.push(move.antenna) }
    }

    // A proposal depends only on the antennas within two links, so the rest needn't try again.
    affected = with_neighbors(board, with_neighbors(board, changed, edit seen), edit seen)
    waiting =
      affected.filter(antenna => takes_part[antenna] and board.tuned.channel(antenna) is none)
  }
}

// Returns the antennas and their neighbors, once each. `seen` is all false before and after.
fn with_neighbors(board: Board, antennas: [Id], edit seen: [Bool]) -> List<Id> {
  var found = List<Id>()
  for antenna in antennas {
    if not replace(edit seen[antenna], true) { found.push(antenna) }
    board.graph.links(antenna).each(link => {
      if not replace(edit seen[link.neighbor], true) { found.push(link.neighbor) }
    })
  }

  for antenna in found { seen[antenna] = false }
  found
}

// Returns the channels that a tuned antenna could be on, or nothing if it can't leave its own.
fn choices_of(board: Board, antenna: Id) -> List<Span> {
  if board.tuned.channel(antenna) is none or board.roster.permit(antenna).lock is not none {
    return []
  }

  free = board.free_channels(antenna)
  if channels.count(free) > 1 { free } else { [] }
}

// Returns the way to tune this antenna that takes the fewest antennas off their old plan's
// channels, then the fewest moves, and then the lowest channel.
fn propose(board: Board, choices: [List<Span>], pasts: [Past], antenna: Id) -> Proposal? {
  var fixed = List<Span>(), blockers = List<Blocker>()
  board.graph.links(antenna).each(link => {
    channel = board.tuned.channel(link.neighbor) else return
    span = channels.too_close_to(channel, link.gap)
    if choices[link.neighbor].is_empty() {
      fixed.push(span)
    } else {
      blockers.push(Blocker { antenna: link.neighbor, channel, gap: link.gap, span })
    }
  })

  open = channels.without(board.roster.permit(antenna).allowed, edit fixed)
  if open.is_empty() { return none }

  // The sweep goes up the channels, and `active` has the blockers of the current one.
  blockers.sort_by(blocker => blocker.span.low)
  var best: Proposal? = none, best_cost = (0, 0), active = List<Blocker>(), next = 0
  for channel in candidates(open, blockers) {
    while next < blockers.size and blockers[next].span.low <= channel {
      active.push(blockers[next])
      next += 1
    }

    active.retain(blocker => blocker.span.high >= channel)
    retunes = active.count(blocker => pasts[blocker.antenna] == :on(blocker.channel))
    cost = (retunes, active.size)
    if best is not none and best_cost <= cost { continue }
    active.sort_by(blocker => blocker.antenna)
    moves = move_away(board, choices, active, channel) else continue
    best = Proposal { channel, moves }
    best_cost = cost
  }

  best
}

// Returns both ends of each run of open channels that have the same blockers, in rising order. A
// blocker has to move below the channel or above it, so an end leaves it the most room.
fn candidates(open: [Span], blockers: [Blocker]) -> List<Channel> {
  var found = List<Channel>()
  for span in open { found.extend([span.low, span.high]) }
  for blocker in blockers {
    (low, high) = (Int(blocker.span.low), Int(blocker.span.high))
    for edge in [low - 1, low, high, high + 1] {
      if Channel.of(edge) is some(channel) and channels.has(open, channel) { found.push(channel) }
    }
  }

  found.sort()
  found.dedup()
  found
}

// Finds each blocker in turn a channel that's clear of this one, and of the earlier moves.
fn move_away(
  board: Board,
  choices: [List<Span>],
  blockers: [Blocker],
  channel: Channel,
) -> List<Move>? {
  var moves = List<Move>()
  for blocker in blockers {
    var blocked = ruled_out_by(moves, board.graph.links(blocker.antenna))
    blocked.push(channels.too_close_to(channel, blocker.gap))
    left = channels.without(choices[blocker.antenna], edit blocked)
    moves.push(Move { antenna: blocker.antenna, was: blocker.channel, to: (try left.first()).low })
  }

  moves
}

// Returns the channels that these moves rule out for the antenna that has these links. Either list
// can be huge, so it walks the shorter one and searches the other, if that's sorted.
fn ruled_out_by(moves: [Move], links: Links) -> List<Span> {
  var blocked = List<Span>()
  if links.size() > max(moves.size, most_unsorted) {
    for move in moves {
      link = links.search(move.antenna) else continue
      blocked.push(channels.too_close_to(move.to, link.gap))
    }
  } else if not moves.is_empty() {
    links.each(link => {
      move = moves.get(moves.partition_point(each => each.antenna < link.neighbor)) else return
      if move.antenna == link.neighbor { blocked.push(channels.too_close_to(move.to, link.gap)) }
    })
  }

  blocked
}

// Returns false, and changes nothing, if an earlier proposal of this round has got in the way.
fn apply(edit board: Board, antenna: Id, proposal: Proposal) -> Bool {
  if proposal.moves.any(move => board.tuned.channel(move.antenna) != move.was) { return false }
  for move in proposal.moves { board.tune(move.antenna, move.to) }
  board.tune(antenna, proposal.channel)
  fits = board.clash(antenna, proposal.channel) is none
    and proposal.moves.all(move => board.clash(move.antenna, move.to) is none)
  if not fits {
    for move in proposal.moves { board.tune(move.antenna, move.was) }
    board.tune(antenna, none)
  }

  fits
}
