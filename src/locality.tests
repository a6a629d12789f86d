import ./network { Network }
import ./plan_file { PlanFile }
import ./plan { Plan }
import ./tuning { Dial }

// Returns true if the check accepts these channels as a repair of the old plan.
fn passes(file: Str, old_plan: Str, channels: [Channel?]) -> Bool {
  network = Network.parse(file)
  pasts = PlanFile.parse(old_plan, network).dials
  tuned = Tuning.filled_by(channels.size, pasts.base, id => Dial.of(channels[id]))
  Plan.checked(network.roster, network.separations, pasts, tuned) is not none
}

const row = """
  antenna far s 1-4
  antenna near s 1-4
  antenna new s 1
  apart far near 1
  apart near new 1
  """

test "a neighbor may move for an added antenna, but nobody may move for the neighbor" {
  expect passes(row, "channel far 2\nchannel near 1\nend", [2, 3, 1])
  expect not passes(row, "channel far 2\nchannel near 1\nend", [3, 2, 1])
  expect not passes(row + "\napart far new 0", "channel far 2\nchannel near 1\nend", [3, 2, 1])
}

test "nobody may move for an antenna that was already blocked" {
  expect not passes(row, "channel far 2\nchannel near 1\nblocked new\nend", [2, 3, 1])
}

test "nobody may be left retuned if its old channel is free" {
  expect passes(row, "channel far 2\nchannel near 3\nend", [2, 3, 1])
  expect not passes(row, "channel far 2\nchannel near 3\nend", [2, 4, 1])
}

test "only a new lock or a new limit may take an antenna off the air" {
  file = "antenna a s 1\napart a new 1\nantenna new s 1"
  expect passes(file, "channel a 1\nend", [1, none])
  expect not passes(file, "channel a 1\nend", [none, 1])
  expect passes(file + " locked 1", "channel a 1\nend", [none, 1])
  expect passes(file, "channel a 2\nchannel new 1\nend", [none, 1])
}

test "an antenna that's added or was blocked may not keep a working one off the air" {
  file = "antenna a s 1\napart a new 1\nantenna new s 1"
  old_plan = each("channel a 2\nend", "channel a 2\nblocked new\nend")
  expect passes(file, old_plan, [1, none]) and not passes(file, old_plan, [none, 1])
  expect passes(file + " locked 1", old_plan, [none, 1])
}

test "the loser of a clash may only be off the air while the winner is in its way" {
  file = "antenna a s 1\nantenna b s 1-3\nantenna c s 1\napart a b 2\napart a c 1"
  old_plan = "channel a 1\nchannel b 1\nchannel c 9\nend"
  expect passes(file, old_plan, [none, 1, 1])
  expect passes(file + "\napart b c 1", old_plan, [none, 2, 1])
  expect not passes(file + "\napart b c 1", old_plan, [none, 3, 1])
}

test "where old channels clash, either side may move, and so may a neighbor of either" {
  file = "antenna a s 1\nantenna b s 1-2\nantenna c s 2-3\nantenna d s 3-4\n"
    + "apart a b 1\napart b c 1\napart c d 1"
  expect passes(file, "channel a 1\nchannel b 1\nchannel c 2\nchannel d 4\nend", [1, 2, 3, 4])
  expect passes(file, "channel a 1\nchannel b 1\nchannel c 2\nchannel d 3\nend", [none, 1, 2, 3])
  expect not passes(file, "channel a 1\nchannel b 1\nchannel c 2\nchannel d 3\nend", [1, 2, 3, 4])
}

test "an old channel that's no longer allowed rules out nobody's" {
  file = "antenna a s 2\nantenna b s 1\nantenna new s 1\napart a b 1\napart b new 1"
  expect passes(file, "channel a 1\nchannel b 1\nend", [2, 1, none])
  expect not passes(file, "channel a 1\nchannel b 1\nend", [2, none, 1])
}
