// The steps from a network to a checked plan.
import ./board { Board }
import ./coloring
import ./freeing
import ./network { Network }
import ./plan { Plan }
import ./report { Report }

pub fn plan_all(network: Network) -> Report {
  var board = Board.new(network)
  unlocked = board.untuned()
  _ = coloring.color(edit board, unlocked)
  freeing.make_room(edit board, unlocked)
  finish(network, board)
}

fn finish(network: Network, board: Board) -> Report {
  plan = Plan.checked(network.antennas, network.separations, board.tuned)
    else panic("the search broke a rule, so no plan was written")
  Report.new(plan, board.graph)
}
