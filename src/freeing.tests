import ./coloring
import ./dials { channels_of }
import ./network { Network }
import ./samples { Sample }

// Starts from the given channels, and makes room for the antennas that have none.
fn after_making_room(file: Str, start: [Channel?]) -> List<Channel?> {
  network = Network.parse(file)
  var board = Board.new(network)
  for id, channel in start {
    if board.roster.permit(Id(id)).lock is none { board.tune(Id(id), channel) }
  }

  antennas = board.tuned.untuned()
  make_room(edit board, antennas, Tuning.all_waiting(board.tuned.size(), 0))
  channels_of(board.tuned)
}

test "a blocker moves, unless it's locked" {
  rest = "\nantenna new s 1\napart new a 1"
  expect after_making_room("antenna a s 1-2{rest}", [1, none]) == [2, 1]
  expect after_making_room("antenna a s 1-2 locked 1{rest}", [1, none]) == [1, none]
}

test "the channel with the fewest blockers is freed" {
  file = """
    antenna a s 1-9
    antenna b s 1-9
    antenna c s 1-9
    antenna new s 1-2
    apart new a 1
    apart new b 1
    apart new c 1
    """
  expect after_making_room(file, [1, 1, 2, none]) == [1, 1, 1, 2]
}

test "the top of a blocked run is tried, so that the blocker can move below it" {
  file = "antenna a s 2-5\nantenna new s 3-7\napart new a 3"
  expect after_making_room(file, [5, none]) == [2, 7]
}

test "blockers that move together keep apart from each other" {
  var file = "antenna new s 10\n"
  for name in ["a", "b", "c", "d"] { file.add("antenna {name} s 8-20\napart new {name} 3\n") }
  file.add("apart a b 2\napart b d 2")
  expect after_making_room(file, [none, 8, 10, 10, 12]) == [10, 13, 15, 13, 13]
}

test "when two proposals clash, the loser finds another way in the next round" {
  file = """
    antenna a s 1,5-6
    antenna b s 2,5-6
    antenna x s 1
    antenna y s 2
    apart a b 1
    apart a x 1
    apart b y 1
    antenna far s 30  # This neighbor gives x the higher priority.
    apart x far 1
    """
  expect after_making_room(file, [1, 2, none, none, 30]) == [5, 6, 1, 2, 30]
}

// Tries every channel for the antenna, with every channel for any one other antenna.
fn one_move_would_do(sample: Sample, tuned: [Channel?], antenna: Int) -> Bool {
  for channel in sample.masts[antenna].allowed {
    blockers = sample.in_the_way(tuned, antenna, channel)
    if blockers.is_empty() { return true }
    [blocker] = blockers else continue
    var trial = copy tuned
    trial[antenna] = channel
    if sample.masts[blocker].lock is none and sample.lowest_free(trial, blocker) is not none {
      return true
    }
  }

  false
}

test "nobody loses a channel, and nobody is left out whom one move would help" (seed: u32) {
  sample = samples.sample(seed)
  file = sample.file()
  network = Network.parse(file)
  var board = Board.new(network)
  antennas = board.tuned.untuned()
  coloring.color(edit board)
  before = copy channels_of(board.tuned)
  make_room(edit board, antennas, Tuning.all_waiting(board.tuned.size(), 0))
  for id, tuned in channels_of(board.tuned) {
    if tuned is some(channel) {
      expect sample.masts[id].allowed.has(channel)
        and sample.fits(channels_of(board.tuned), id, channel)
    } else {
      expect before[id] is none and not one_move_would_do(sample, channels_of(board.tuned), id)
    }
  }
}
