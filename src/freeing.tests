import random
import ./coloring
import ./dials { channels_of }
import ./network { Network }
import ./plain_planner
import ./plain_room
import ./plans { planned, repaired, revisits }
import ./samples

// Starts from the given channels, and makes room for the antennas that have none.
fn after_making_room(file: Str, start: [Channel?]) -> List<Channel?> {
  network = Network.parse(file)
  var board = Board.new(network)
  for id, channel in start {
    if board.roster.permit(Id(id)).lock is none { board.tune(Id(id), channel) }
  }

  antennas = board.tuned.untuned()
  make_room(edit board, antennas, Tuning.all_undecided(board.tuned.size(), 0))
  channels_of(board.tuned)
}

test "a blocker moves, unless it's locked" {
  rest = "\nantenna new s 1\napart new a 1"
  expect after_making_room("antenna a s 1-2{rest}", [1, none]) == [2, 1]
  expect after_making_room("antenna a s 1-2 locked 1{rest}", [1, none]) == [1, none]
}

test "the channel with the fewest blockers is freed" {
  file = """
    antenna a s 1-9
    antenna b s 1-9
    antenna c s 1-9
    antenna new s 1-2
    apart new a 1
    apart new b 1
    apart new c 1
    """
  expect after_making_room(file, [1, 1, 2, none]) == [1, 1, 1, 2]
}

test "the top of a blocked run is tried, so that the blocker can move below it" {
  file = "antenna a s 2-5\nantenna new s 3-7\napart new a 3"
  expect after_making_room(file, [5, none]) == [2, 7]
}

test "blockers that move together keep apart from each other" {
  var file = "antenna new s 10\n"
  for name in ["a", "b", "c", "d"] { file.add("antenna {name} s 8-20\napart new {name} 3\n") }
  file.add("apart a b 2\napart b d 2")
  expect after_making_room(file, [none, 8, 10, 10, 12]) == [10, 13, 15, 13, 13]
}

test "when two proposals clash, the loser finds another way in the next round" {
  file = """
    antenna a s 1,5-6
    antenna b s 2,5-6
    antenna x s 1
    antenna y s 2
    apart a b 1
    apart a x 1
    apart b y 1
    antenna far s 30  # This neighbor gives x the higher priority.
    apart x far 1
    """
  expect after_making_room(file, [1, 2, none, none, 30]) == [5, 6, 1, 2, 30]
}

test "nobody loses a channel, and nobody is left out whom the neighbors could make room for" (
  seed: u32,
) {
  sample = samples.sample(seed)
  file = sample.file()
  network = Network.parse(file)
  var board = Board.new(network)
  antennas = board.tuned.untuned()
  coloring.color(edit board)
  before = copy channels_of(board.tuned)
  make_room(edit board, antennas, Tuning.all_undecided(board.tuned.size(), 0))
  after = channels_of(board.tuned)
  for id, tuned in after {
    if tuned is some(channel) {
      expect sample.masts[id].allowed.has(channel) and sample.fits(after, id, channel)
    } else {
      expect before[id] is none and plain_room.ways_in(sample, after, id).is_empty()
    }
  }
}

// The rest make room as part of a whole plan or repair.

test "an added antenna is moved in preference to one that's on the air" {
  file = """
    antenna old town 1,8
    antenna new-1 hill 2,9
    antenna new-2 hill 1-2
    antenna far far 30 locked 30  # This neighbor gives new-1 the higher priority.
    apart new-2 old 1
    apart new-2 new-1 1
    apart new-1 far 5
    """
  expect revisits(repaired(file, "channel old 1\nchannel far 30\nend"))
    == ["hill: new-1 gets 9, new-2 gets 2"]
}

const on_both_sides = "antenna a hill 1,5\nantenna b town 5,9\napart x a 4\napart x b 4\n"

test "a channel is freed by moving one neighbor below it and another above it" {
  file = on_both_sides + "antenna x pier " + each("4-6", "5")
  expect revisits(repaired(file, "channel a 5\nchannel b 5\nchannel x 12\nend"))
    == ["hill: a moves from 5 to 1", "town: b moves from 5 to 9", "pier: x moves from 12 to 5"]
}

test "two neighbors that move opposite ways are preferred to three" {
  var file = on_both_sides + "antenna x pier 4-6,14\n", old_plan = "channel a 5\nchannel b 5\n"
  for name in ["c", "d", "e"] {
    file.add("antenna {name} farm 14-15\napart x {name} 1\n")
    old_plan.add("channel {name} 14\n")
  }

  expect revisits(repaired(file, old_plan + "end"))
    == ["hill: a moves from 5 to 1", "town: b moves from 5 to 9", "pier: x gets 5"]
}

test "an added antenna retunes nobody if a move for another has just freed a channel" {
  file = """
    antenna a hill 5,9
    antenna b town 3,9
    antenna x pier 5
    antenna y pier 3,5
    apart x a 4
    apart y a 1
    apart y b 1
    """
  expect revisits(repaired(file, "channel a 5\nchannel b 3\nend"))
    == ["hill: a moves from 5 to 9", "pier: x gets 5, y gets 5"]
}

test "the one channel that can be freed is found among billions" {
  file = """
    antenna a hill 0,2000000000
    antenna b town 2000000000,4000000000
    antenna x pier 1-3999999999
    apart x a 2000000000
    apart x b 2000000000
    """
  expect samples.channels_in(repaired(file, "channel a 2000000000\nchannel b 2000000000\nend"))
    == [0, 4_000_000_000, 2_000_000_000]
}

test "an antenna that can be fitted in is, with no more retunes than its best channel needs" (
  seed: u32,
  was_working: Bool,
) {
  var rng = random.new(seed)
  for _ in 0..20 {
    squeeze = plain_room.any_squeeze(edit rng, 1)
    (sample, earlier, antenna) = (squeeze.sample, squeeze.earlier, squeeze.earlier.size)
    ways = plain_room.ways_in(sample, earlier + [none], antenna)
    fewest = ways.map(blockers => blockers.size).min() else continue
    own_line = if was_working { "channel x{antenna} 99\n" } else { "" }
    tuned = samples.channels_in(repaired(sample.file(), own_line + squeeze.old_plan_file()))
    expect tuned[antenna] is not none
    expect List.filled_by(antenna, id => id).count(id => tuned[id] != earlier[id]) <= fewest
  }
}

test "the second of two added antennas retunes no more than it needs once the first is in" (
  seed: u32,
) {
  var rng = random.new(seed)
  for _ in 0..100 {
    squeeze = plain_room.any_pair_in_turn(edit rng)
    (sample, second) = (squeeze.sample, squeeze.sample.masts.size - 1)
    tuned = samples.channels_in(repaired(sample.file(), squeeze.old_plan_file()))

    // The second is taken out again, and whoever moved only for its sake goes back.
    var before = copy tuned, retunes = 0
    before[second] = none
    for id, past in squeeze.earlier {
      if past is some(was) and tuned[id] != was and sample.fits(before, id, was) {
        before[id] = was
        retunes += 1
      }
    }

    for blockers in plain_room.ways_in(sample, before, second) {
      expect retunes <= blockers.count(id => before[id] == squeeze.earlier[id])
    }
  }
}

fn some_squeezes(seed: u32) -> List<plain_room.Squeeze> {
  var rng = random.new(seed)
  List.filled_by(10, _ => plain_room.any_squeeze(edit rng, 1 + rng.below(5)))
    + List.filled_by(50, _ => plain_room.any_upheaval(edit rng))
}

test "no plan or repair leaves out an antenna that its neighbors could make room for" (seed: u32) {
  for squeeze in some_squeezes(seed) {
    file = squeeze.sample.file()
    for plan_file in [planned(file), repaired(file, squeeze.old_plan_file())] {
      tuned = samples.channels_in(plan_file)
      for id, channel in tuned {
        if channel is none {
          expect plain_room.ways_in(squeeze.sample, tuned, id).is_empty()
        }
      }
    }
  }
}

test "room is made exactly as the plain planner would" (seed: u32) {
  for squeeze in some_squeezes(seed) {
    file = squeeze.sample.file()
    expect samples.channels_in(planned(file)) == plain_planner.plan(squeeze.sample)
    expect samples.channels_in(repaired(file, squeeze.old_plan_file()))
      == plain_planner.repair(squeeze.sample, squeeze.earlier)
  }
}
