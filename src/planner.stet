// The steps from a network to a checked plan. They may use no port, and so can't ask for the number
// of threads, the time or a random number.
import parallel
import ./board { Board }
import ./channels
import ./coloring
import ./fallback
import ./freeing
import ./giving_back
import ./lines { Mistake }
import ./locks
import ./network { Network }
import ./plan_file { PlanFile }
import ./plan { Plan }
import ./report { Report }
import ./roster { Id, Roster }
import ./rules
import ./survey { Survey }
import ./tuning { Tuning, base_code }
import ./window

spec fn is_for(plan: Plan, network: Network) -> Bool {
  plan.roster == network.roster and plan.audit.separations == network.separations
}

pub fn plan_all(network: Network) -> Report uses nothing {
  claim if succeeds { is_for(result.plan, network) and result.plan.pasts is none }

  var board = Board.new(network)
  coloring.color(edit board)
  no_pasts = Tuning.all_undecided(network.roster.size(), board.tuned.base)
  freeing.make_room(edit board, board.tuned.untuned(), no_pasts)
  finish(network, board.into_tuning(), none)
}

// Keeps as much of the old plan as the network allows, and fits the added antennas into it.
pub fn repair(network: Network, old_plan: PlanFile) -> Report uses nothing {
  claim if succeeds {
    is_for(result.plan, network) and result.plan.pasts == old_plan.dials
  }

  pasts = old_plan.dials
  var board = keep_old_channels(network, pasts)
  serve_in_turns(edit board, pasts)

  // Antennas that were already blocked may be anywhere in the country, so nobody moves for them.
  // Coloring only takes channels away, so those that have none free needn't take part.
  board.line_up(parallel.filter(board.tuned.untuned(), antenna => {
    board.lowest_free_channel(antenna) is not none
  }))

  coloring.color(edit board)
  finish(network, board.into_tuning(), old_plan)
}

// Antennas that were on the air come before added ones. Giving channels back may then untune an
// antenna or make room for it, so the steps take turns for as long as that leaves fewer out.
fn serve_in_turns(edit board: Board, pasts: Tuning) {
  var left_out = LeftOut.on(board, pasts)
  loop {
    working_served = settle(edit board, left_out.working, pasts)
    added_served = settle(edit board, left_out.added, pasts)

    // Nobody moves unless somebody is served, so there's nothing new to give back.
    if working_served + added_served == 0 { return }
    giving_back.give_back(edit board, pasts)

    // That may have taken away as much as was gained, and more turns could go round in circles.
    still_out = LeftOut.on(board, pasts)
    if not still_out.is_better_than(left_out) { return }
    left_out = still_out
  }
}

// The antennas that a repair has yet to find channels for.
data LeftOut { working: List<Id>, added: List<Id> }

fn LeftOut.on(board: Board, pasts: Tuning) -> LeftOut {
  LeftOut { working: board.silenced(pasts), added: board.unserved(pasts) }
}

// One working antenna counts for more than any number of added ones.
fn LeftOut.is_better_than(self, other: LeftOut) -> Bool {
  (@working.size, @added.size) < (other.working.size, other.added.size)
}

// Looks for channels for these untuned antennas, and returns how many got one. No other antenna
// gains or loses a channel, though it may move.
fn settle(edit board: Board, antennas: [Id], pasts: Tuning) -> Int {
  if antennas.is_empty() { return 0 }
  board.line_up(antennas)
  coloring.color(edit board)
  freeing.make_room(edit board, antennas, pasts)
  antennas.count(antenna => board.tuned.channel(antenna) is not none)
}

// Where the network has changed so that two old channels clash, the higher priority keeps its own.
fn keep_old_channels(network: Network, pasts: Tuning) -> Board {
  roster = network.roster
  tuned = starting_dials(roster, pasts)
  Survey { graph, clashing } = Survey.new(network.separations, tuned)
  locks.check_among(clashing, roster, graph, tuned)

  var board = Board.of(roster, graph, tuned)
  for antenna in board.tuned.undecided() + clashing {
    if roster.permit(antenna).lock is none { board.tune(antenna, none) }
  }

  giving_back.restore(edit board, pasts)
  board
}

// An antenna is undecided if it was added, or if its old channel is no longer allowed.
fn starting_dials(roster: Roster, pasts: Tuning) -> Tuning {
  // Nearly every antenna just keeps its channel, which a permit's bits are quick to show.
  keepable = roster.permits.map(permit => if permit.lock is none {
    permit.allowed.sum(span => window.overlap(span, pasts.base))
  } else {
    0
  })

  (codes, permit_numbers) = (pasts.codes[..], roster.permit_numbers[..])
  Tuning.filled_by(roster.size(), pasts.base, id => {
    offset = codes[id] -% base_code
    if offset < 64 and (keepable[permit_numbers[id]] >> Int(offset)) & 1 == 1 {
      return :on(pasts.base + offset)
    }

    (permit, past) = (roster.permit(id), pasts.dial(id))
    if permit.lock is some(lock) { return :on(lock) }
    if past is :on(channel) and not channels.has(permit.allowed, channel) {
      :undecided
    } else {
      past
    }
  })
}

fn finish(network: Network, take tuned: Tuning, old_plan: read PlanFile?) -> Report {
  claim if succeeds {
    is_for(result.plan, network) and result.plan.pasts == old_plan?.dials
  }

  claim if fails {
    rules.locks_conflict(network.roster, network.separations, old_plan?.dials)
  }

  pasts: read Tuning? = if old_plan is some(earlier) { earlier.dials } else { none }
  removed = old_plan?.unknown.size else 0
  if Plan.checked(network.roster, network.separations, pasts, tuned) is some(plan) {
    return Report.new(plan, removed, :search)
  }

  plan = fallback.plan(network.roster, network.separations, pasts)
    else fail Mistake { message: "its locks can't all be kept" }
  Report.new(plan, removed, :fallback)
}
