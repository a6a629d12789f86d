// Gives working antennas their channels back in a repair. A later move can make an earlier one
// needless, or end what kept a working antenna off the air.
import ./board { Board }
import ./channels { Channel, Span, is_within }
import ./locality
import ./roster { Id }
import ./tuning { Tuning }

// This may untune added antennas, and working ones that have moved, but none on its old channel.
pub fn give_back(edit board: Board, pasts: Tuning) {
  restore(edit board, pasts)
  while revive(edit board, pasts) { restore(edit board, pasts) }
}

// Puts antennas back on their old channels, in order of priority, until no more of those are free.
pub fn restore(edit board: Board, pasts: Tuning) {
  var away = board.tuned.changed_from(pasts).filter(id => old_channel(board, id, pasts) is not none)
  away.sort_by_int(antenna => -Int(board.priority(antenna)))
  loop {
    before = away.size
    for at, antenna in away {
      board.prefetch_ahead(away, at)
      channel = pasts.channel(antenna) else panic("it has an old channel")
      if board.is_free(antenna, channel) { board.tune(antenna, channel) }
    }

    away.retain(antenna => board.tuned.channel(antenna) != pasts.channel(antenna))
    if away.size == before { return }
  }
}

// Gives working antennas that are off the air the channels that they're owed, and untunes whoever
// is in the way. Returns false if none is owed one.
//
// This can't go on forever. It never takes an antenna off its old channel, and only untunes a
// working one to put another back on its own.
fn revive(edit board: Board, pasts: Tuning) -> Bool {
  var queue = board.silenced(pasts)
  queue.sort_by_int(antenna => -Int(board.priority(antenna)))

  var next = 0, has_revived = false
  while queue.get(next) is some(antenna) {
    board.prefetch_ahead(queue, next)
    next += 1
    channel = owed_channel(board, antenna, pasts) else continue
    for link in board.graph.links(antenna).sorted() {
      if not is_within(channel, board.tuned.channel(link.neighbor), link.gap) { continue }
      board.tune(link.neighbor, none)
      if pasts.dial(link.neighbor) is :on(_) { queue.push(link.neighbor) }
    }

    board.tune(antenna, channel)
    has_revived = true
  }

  has_revived
}

// Returns a free channel, or else the old one if nobody that ruled it out is still in its way, or
// else one that no locked or working antenna blocks.
fn owed_channel(board: Board, antenna: Id, pasts: Tuning) -> Channel? {
  if board.lowest_free_channel(antenna) is some(free) { return free }

  (roster, links) = (board.roster, board.graph.links(antenna))
  if old_channel(board, antenna, pasts) is some(was) {
    is_still_ruled_out = links.any(link => {
      is_within(was, locality.standing(roster, pasts, link.neighbor), link.gap)
        and is_within(was, board.tuned.channel(link.neighbor), link.gap)
    })

    if not is_still_ruled_out { return was }
  }

  var blocked = List<Span>()
  links.each(link => {
    channel = board.tuned.channel(link.neighbor) else return
    if pasts.dial(link.neighbor) is :on(_) or roster.permit(link.neighbor).lock is not none {
      blocked.push(channels.too_close_to(channel, link.gap))
    }
  })

  channels.lowest_without(roster.permit(antenna).allowed, edit blocked)
}

// Returns an unlocked antenna's old channel, if that's still allowed.
fn old_channel(board: Board, id: Id, pasts: Tuning) -> Channel? {
  channel = try pasts.channel(id)
  permit = board.roster.permit(id)
  if permit.lock is none and channels.has(permit.allowed, channel) { channel } else { none }
}
