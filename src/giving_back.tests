// Whole repairs in which a later move changes what an earlier one needed.
import random
import ./plain_planner
import ./plans { repaired }
import ./samples { Pair, Sample }

// A new separation makes a and b clash, and b keeps channel 1. It can't leave that until c has
// moved for hill-2, and then it leaves for hill-1.
const clash = """
  antenna a north 1
  antenna b south 1-2
  antenna c west 2-3
  antenna far far 30 locked 30  # This gives its neighbors a higher priority.
  antenna hill-1 hill 1
  antenna hill-2 hill 2
  apart a b 1
  apart b c 1
  apart b far 9
  apart hill-1 b 1
  apart hill-2 c 1

  """

const around_clash = "channel b 1\nchannel c 2\nchannel far 30\nend"

test "a working antenna doesn't lose its channel to an added one, once its clash has gone" {
  file = repaired(clash + "apart hill-1 a 1", "channel a 1\n" + around_clash)
  expect file.lines()[0] == "channel a 1"
}

test "a working antenna doesn't lose its channel to another that needs a new one" {
  file = """
    antenna a north 1
    antenna b south 1,3
    antenna c west 1
    antenna far far 30 locked 30
    antenna d east 3-4
    antenna e east 3
    apart a b 1
    apart a c 1
    apart b c 1
    apart b d 1
    apart d e 1
    apart b far 9
    apart c far 9
    """
  old_plan = "channel a 1\nchannel b 1\nchannel c 9\nchannel d 3\nchannel e 9\nend"
  expect repaired(file, old_plan).lines()[0] == "channel a 1"
}

test "an added antenna doesn't get the only channel that a working one could move to" {
  file = repaired(clash + "apart hill-1 a 1", "channel a 9\n" + around_clash)
  expect file.lines()[0] == "channel a 1"
}

test "a working antenna gets a freed channel before one that was already blocked" {
  idle = "antenna idle east 1\napart idle a 1\napart idle b 1\napart idle far 9"
  file = repaired(clash + idle, "channel a 9\nblocked idle\n" + around_clash)
  expect file.lines()[0] == "channel a 1"
}

test "a working antenna has room made for it, if a later move lets its blocker leave" {
  file = clash.replace("apart hill-1 b 1", "")
  expect repaired(file, "channel a 1\n" + around_clash).starts_with("channel a 1\nchannel b 2\n")
}

// c can't leave 0 for x while b is on 2, where its clash with d has put it. Then d moves for y, and
// b goes back.
test "an added antenna has room made for it, if a move that was in the way is undone" {
  file = """
    antenna a s 4
    antenna b s 0,1,2,4
    antenna c s 0,2,4
    antenna d s 1,2,4
    antenna x t 0
    antenna y t 1,3
    apart a c 1
    apart b c 1
    apart b d 1
    apart c x 2
    apart d y 3
    """
  tuned =
    samples.channels_in(repaired(file, "channel a 2\nchannel b 1\nchannel c 0\nchannel d 1\nend"))
  expect tuned == [4, 1, 2, 4, 0, 1]
}

// Hardly any random network has a clash whose winner moves later. So this starts from the shape of
// `clash`, and changes its links, gaps, channels and old plan at random. It returns that plan too.
fn tangle(edit rng: random.Rng) -> (Sample, List<u32?>) {
  bands: List<List<u32>> = [[1], [1, 3], [3, 5], [30], [1], [1], [3]]
  usual_pairs = [(0, 1), (1, 2), (0, 4), (1, 4), (0, 5), (1, 5), (2, 6)]
  var made = Sample {}
  for id, band in bands {
    allowed = if rng.chance(0.2) { (band + [u32(rng.below(7))]).sorted() } else { copy band }
    made.masts.push(samples.Mast { name: "a{id}", site: "s{id}", allowed, lock: none })
    for other in 0..id {
      if rng.chance(if usual_pairs.has((other, id)) { 0.9 } else { 0.1 }) {
        made.pairs.push(Pair { first: other, second: id, gap: [1, 1, 1, 2, 3][rng.below(5)] })
      }
    }

    // Antenna 3 is too far up the band to block anybody, so this only stirs the priorities.
    if id != 3 {
      made.pairs.push(Pair { first: id, second: 3, gap: rng.below(20) })
    }
  }

  usual_channels: [u32?] = [1, 1, 3, 30, none, 9, 9]
  earlier = usual_channels[..4 + rng.below(4)].map(channel => {
    if rng.chance(0.15) { some(u32(9)) } else { channel }
  })

  (made, earlier)
}

test "however a clash plays out, nobody is off the air for another's sake" (seed: u32) {
  var rng = random.new(seed)
  for _ in 0..10 {
    (sample, earlier) = tangle(edit rng)
    tuned = samples.channels_in(repaired(sample.file(), sample.old_plan_file(earlier)))
    expect sample.is_sound(tuned) and tuned == plain_planner.repair(sample, earlier)

    was_on = List.filled_by(tuned.size, id => id < earlier.size and earlier[id] is not none)
    for id, mast in sample.masts {
      if not was_on[id] or tuned[id] is not none { continue }
      for channel in mast.allowed {
        expect sample.in_the_way(tuned, id, channel).any(other => was_on[other])
      }
    }
  }
}
