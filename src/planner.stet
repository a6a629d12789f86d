// The steps from a network to a checked plan.
import parallel
import ./board { Board }
import ./channels { Channel }
import ./coloring
import ./freeing
import ./network { Network }
import ./old_plan { OldPlan }
import ./plan { Plan }
import ./report { Report }
import ./roster { Id }
import ./tuning { Tuning }

pub fn plan_all(network: Network) -> Report {
  var board = Board.new(network)
  unlocked = board.tuned.untuned()
  settle(edit board, unlocked, Tuning.all_waiting(network.roster.size(), board.tuned.base))
  finish(network, board, none)
}

// Keeps as much of the old plan as the network allows, and fits the added antennas into it.
pub fn repair(network: Network, old_plan: OldPlan) -> Report {
  pasts = old_plan.pasts
  var board = Board.new(network)
  keep_old_channels(edit board, pasts)

  // Antennas that were on the air come before added ones.
  displaced = board.tuned.untuned().filter(antenna => pasts.dial(antenna) is :on(_))
  settle(edit board, displaced, pasts)
  added = board.tuned.untuned().filter(antenna => pasts.dial(antenna) is :waiting)
  settle(edit board, added, pasts)

  // A later move can make an earlier one needless.
  restore(edit board, pasts)

  // Antennas that were already blocked may be anywhere in the country, so nobody moves for them.
  left_out = board.tuned.untuned()
  board.line_up(left_out)
  coloring.color(edit board)
  finish(network, board, old_plan)
}

fn settle(edit board: Board, antennas: [Id], pasts: Tuning) {
  board.line_up(antennas)
  coloring.color(edit board)
  freeing.make_room(edit board, antennas, pasts)
}

// Where the network has changed so that two old channels clash, the higher priority keeps its own.
fn keep_old_channels(edit board: Board, pasts: Tuning) {
  for id in 0..pasts.size() {
    if old_channel(board, Id(id), pasts) is some(channel) { board.tune(Id(id), channel) }
  }

  clashes = parallel.filled_by(pasts.size(), id => {
    board.tuned.channel(Id(id)) is some(channel) and board.clash(Id(id), channel) is not none
  })

  for id, has_clash in clashes {
    if has_clash and board.roster.permit(Id(id)).lock is none { board.tune(Id(id), none) }
  }

  restore(edit board, pasts)
}

// Puts antennas back on their old channels, in order of priority, until no more of those are free.
fn restore(edit board: Board, pasts: Tuning) {
  var away = List<(Id, Channel)>()
  for id in board.tuned.changed_from(pasts) {
    if old_channel(board, id, pasts) is some(channel) { away.push((id, channel)) }
  }

  away.sort_by_int(((antenna, _)) => -Int(board.priority(antenna)))
  loop {
    before = away.size
    away.retain(((antenna, channel)) => {
      is_free = board.clash(antenna, channel) is none
      if is_free { board.tune(antenna, channel) }
      not is_free
    })

    if away.size == before { return }
  }
}

// Returns an unlocked antenna's old channel, if that's still allowed.
fn old_channel(board: Board, id: Id, pasts: Tuning) -> Channel? {
  channel = try pasts.channel(id)
  permit = board.roster.permit(id)
  if permit.lock is none and channels.has(permit.allowed, channel) { channel } else { none }
}

fn finish(network: Network, board: Board, old_plan: read OldPlan?) -> Report {
  plan = Plan.checked(network.roster, network.separations, board.tuned)
    else panic("the search broke a rule, so no plan was written")
  Report.new(plan, board.graph, old_plan)
}
