// The steps from a network to a checked plan. They may use no port, and so can't ask for the number
// of threads, the time or a random number.
import parallel
import ./board { Board }
import ./channels { Channel, Span, is_within }
import ./coloring
import ./fallback
import ./freeing
import ./lines { Mistake }
import ./locality
import ./network { Network }
import ./plan_file { PlanFile }
import ./plan { Plan }
import ./report { Report }
import ./roster { Id, Roster }
import ./rules
import ./survey { Survey }
import ./tuning { Tuning, base_code }
import ./window

spec fn is_for(plan: Plan, network: Network) -> Bool {
  plan.roster == network.roster and plan.audit.separations == network.separations
}

pub fn plan_all(network: Network) -> Report uses nothing {
  claim if succeeds { is_for(result.plan, network) and result.plan.pasts is none }

  var board = Board.new(network)
  coloring.color(edit board)
  no_pasts = Tuning.all_undecided(network.roster.size(), board.tuned.base)
  freeing.make_room(edit board, board.tuned.untuned(), no_pasts)
  finish(network, board.into_tuning(), none)
}

// Keeps as much of the old plan as the network allows, and fits the added antennas into it.
pub fn repair(network: Network, old_plan: PlanFile) -> Report uses nothing {
  claim if succeeds {
    is_for(result.plan, network) and result.plan.pasts == old_plan.dials
  }

  pasts = old_plan.dials
  var board = keep_old_channels(network, pasts)

  // Antennas that were on the air come before added ones. Each step may untune an antenna or make
  // room for it, so they take turns for as long as that leaves fewer out.
  loop {
    before = left_out(board, pasts)
    settle(edit board, silenced(board, pasts), pasts)
    settle(edit board, unserved(board, pasts), pasts)
    if left_out(board, pasts) < before { give_back(edit board, pasts) }
    if left_out(board, pasts) >= before { break }
  }

  // Antennas that were already blocked may be anywhere in the country, so nobody moves for them.
  // Coloring only takes channels away, so those that have none free needn't take part.
  board.line_up(parallel.filter(board.tuned.untuned(), antenna => {
    board.lowest_free_channel(antenna) is not none
  }))

  coloring.color(edit board)
  finish(network, board.into_tuning(), old_plan)
}

fn settle(edit board: Board, antennas: [Id], pasts: Tuning) {
  if antennas.is_empty() { return }
  board.line_up(antennas)
  coloring.color(edit board)
  freeing.make_room(edit board, antennas, pasts)
}

// Where the network has changed so that two old channels clash, the higher priority keeps its own.
fn keep_old_channels(network: Network, pasts: Tuning) -> Board {
  roster = network.roster
  tuned = starting_dials(roster, pasts)
  Survey { graph, clashing } = Survey.new(network.separations, tuned)

  var board = Board.of(roster, graph, tuned)
  board.check_locks(clashing)
  for antenna in board.tuned.undecided() + clashing {
    if roster.permit(antenna).lock is none { board.tune(antenna, none) }
  }

  restore(edit board, pasts)
  board
}

// An antenna is undecided if it was added, or if its old channel is no longer allowed.
fn starting_dials(roster: Roster, pasts: Tuning) -> Tuning {
  // Nearly every antenna just keeps its channel, which a permit's bits are quick to show.
  keepable = roster.permits.map(permit => if permit.lock is none {
    permit.allowed.sum(span => window.overlap(span, pasts.base))
  } else {
    0
  })

  (codes, permit_numbers) = (pasts.codes[..], roster.permit_numbers[..])
  Tuning.filled_by(roster.size(), pasts.base, id => {
    offset = codes[id] -% base_code
    if offset < 64 and (keepable[permit_numbers[id]] >> Int(offset)) & 1 == 1 {
      return :on(pasts.base + offset)
    }

    (permit, past) = (roster.permit(id), pasts.dial(id))
    if permit.lock is some(lock) { return :on(lock) }
    if past is :on(channel) and not channels.has(permit.allowed, channel) {
      :undecided
    } else {
      past
    }
  })
}

// Returns the working antennas that have no channel.
fn silenced(board: Board, pasts: Tuning) -> List<Id> {
  board.tuned.untuned().filter(antenna => pasts.dial(antenna) is :on(_))
}

// Returns the added antennas that have no channel.
fn unserved(board: Board, pasts: Tuning) -> List<Id> {
  board.tuned.untuned().filter(antenna => pasts.dial(antenna) is :undecided)
}

// One working antenna counts for more than any number of added ones.
fn left_out(board: Board, pasts: Tuning) -> (Int, Int) {
  (silenced(board, pasts).size, unserved(board, pasts).size)
}

// A later move can make an earlier one needless, or end what kept a working antenna off the air.
fn give_back(edit board: Board, pasts: Tuning) {
  restore(edit board, pasts)
  while revive(edit board, pasts) { restore(edit board, pasts) }
}

// Puts antennas back on their old channels, in order of priority, until no more of those are free.
fn restore(edit board: Board, pasts: Tuning) {
  var away = board.tuned.changed_from(pasts).filter(id => old_channel(board, id, pasts) is not none)
  away.sort_by_int(antenna => -Int(board.priority(antenna)))
  loop {
    before = away.size
    for at, antenna in away {
      board.prefetch_ahead(away, at)
      channel = pasts.channel(antenna) else panic("it has an old channel")
      if board.is_free(antenna, channel) { board.tune(antenna, channel) }
    }

    away.retain(antenna => board.tuned.channel(antenna) != pasts.channel(antenna))
    if away.size == before { return }
  }
}

// Gives working antennas that are off the air the channels that they're owed, and untunes whoever
// is in the way. Returns false if none is owed one.
//
// This can't go on forever. It never takes an antenna off its old channel, and only untunes a
// working one to put another back on its own.
fn revive(edit board: Board, pasts: Tuning) -> Bool {
  var queue = silenced(board, pasts)
  queue.sort_by_int(antenna => -Int(board.priority(antenna)))

  var next = 0, has_revived = false
  while queue.get(next) is some(antenna) {
    board.prefetch_ahead(queue, next)
    next += 1
    channel = owed_channel(board, antenna, pasts) else continue
    for link in board.graph.links(antenna).sorted() {
      if not is_within(channel, board.tuned.channel(link.neighbor), link.gap) { continue }
      board.tune(link.neighbor, none)
      if pasts.dial(link.neighbor) is :on(_) { queue.push(link.neighbor) }
    }

    board.tune(antenna, channel)
    has_revived = true
  }

  has_revived
}

// Returns a free channel, or else the old one if nobody that ruled it out is still in its way, or
// else one that no locked or working antenna blocks.
fn owed_channel(board: Board, antenna: Id, pasts: Tuning) -> Channel? {
  if board.lowest_free_channel(antenna) is some(free) { return free }

  (roster, links) = (board.roster, board.graph.links(antenna))
  if old_channel(board, antenna, pasts) is some(was) {
    is_still_ruled_out = links.any(link => {
      is_within(was, locality.standing(roster, pasts, link.neighbor), link.gap)
        and is_within(was, board.tuned.channel(link.neighbor), link.gap)
    })

    if not is_still_ruled_out { return was }
  }

  var blocked = List<Span>()
  links.each(link => {
    channel = board.tuned.channel(link.neighbor) else return
    if pasts.dial(link.neighbor) is :on(_) or roster.permit(link.neighbor).lock is not none {
      blocked.push(channels.too_close_to(channel, link.gap))
    }
  })

  channels.lowest_without(roster.permit(antenna).allowed, edit blocked)
}

// Returns an unlocked antenna's old channel, if that's still allowed.
fn old_channel(board: Board, id: Id, pasts: Tuning) -> Channel? {
  channel = try pasts.channel(id)
  permit = board.roster.permit(id)
  if permit.lock is none and channels.has(permit.allowed, channel) { channel } else { none }
}

fn finish(network: Network, take tuned: Tuning, old_plan: read PlanFile?) -> Report {
  claim if succeeds {
    is_for(result.plan, network) and result.plan.pasts == old_plan?.dials
  }

  claim if fails {
    rules.locks_conflict(network.roster, network.separations, old_plan?.dials)
  }

  pasts: read Tuning? = if old_plan is some(earlier) { earlier.dials } else { none }
  removed = old_plan?.unknown.size else 0
  if Plan.checked(network.roster, network.separations, pasts, tuned) is some(plan) {
    return Report.new(plan, removed, :search)
  }

  plan = fallback.plan(network.roster, network.separations, pasts)
    else fail Mistake { message: "its locks can't all be kept" }
  Report.new(plan, removed, :fallback)
}
