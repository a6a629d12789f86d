// Making room for an antenna, judged by trying every channel. Nothing here calls the planner's
// code.
import random
import ./samples { Mast, Pair, Sample }

// `earlier` has the channels of the working antennas, which come first. The rest are added.
pub data Squeeze { sample: Sample, earlier: List<u32?> }

// Added antennas want the middle of a band. Their neighbors are there, with few channels to go to,
// on either side of it.
pub fn any_squeeze(edit rng: random.Rng, added_count: Int) -> Squeeze {
  var made = Sample {}, earlier = List<u32?>()
  base = [0, 0, 1000, Int(u32.max_value()) - 20][rng.below(4)]
  for id in 0..2 + rng.below(5) {
    was = base + 7 + rng.below(3)
    others = List.filled_by(
      1 + rng.below(5) / 4,
      _ => base + 8 + [-1, 1][rng.below(2)] * (3 + rng.below(4)),
    )
    allowed = ([was] + others).sorted().map(channel => u32(channel))
    lock = if rng.chance(0.05) { some(u32(was)) } else { none }
    made.masts.push(Mast { name: "a{id}", site: "s", allowed, lock })
    for other, theirs in earlier {
      if rng.chance(0.1) and theirs != u32(was) {
        made.pairs.push(Pair { first: other, second: id, gap: 1 })
      }
    }

    earlier.push(u32(was))
  }

  // This one keeps the lowest channel at 0, so that high ones don't fit in a window.
  made.masts.push(Mast { name: "low", site: "s", allowed: [0], lock: none })
  earlier.push(0)
  for _ in 0..added_count {
    (id, low) = (made.masts.size, base + 5 + rng.below(3))
    allowed = List.filled_by(3 + rng.below(3), step => u32(low + step))
    made.masts.push(Mast { name: "x{id}", site: "t", allowed, lock: none })
    for other in 0..id {
      if rng.chance(0.6) {
        made.pairs.push(Pair { first: other, second: id, gap: [1, 2, 4, 4, 5, 5][rng.below(6)] })
      }
    }
  }

  Squeeze { sample: made, earlier }
}

// Two added antennas, of which the first has the higher priority. Every separation is between an
// added antenna and a working one.
pub fn any_pair_in_turn(edit rng: random.Rng) -> Squeeze {
  var made = Sample {}, earlier = List<u32?>()
  first = 3 + rng.below(4)
  for id in 0..first + 2 {
    allowed = List.filled_by(3, _ => u32(rng.below(if id < first { 8 } else { 4 }))).sorted()
    made.masts.push(Mast { name: "a{id}", site: "s", allowed, lock: none })
    if id >= first { continue }
    earlier.push(allowed[0])
    for added in [first, first + 1] {
      if rng.chance(0.7) {
        made.pairs.push(Pair { first: id, second: added, gap: 1 + rng.below(2) })
      }
    }
  }

  // This neighbor is too far up the band to block the first, and only makes it more crowded.
  (made.masts[0].allowed, earlier[0]) = ([500], 500)
  made.pairs.push(Pair { first: 0, second: first, gap: 400 })
  Squeeze { sample: made, earlier }
}

// Working antennas that often clash, so that a repair makes many moves and undoes some of them.
pub fn any_upheaval(edit rng: random.Rng) -> Squeeze {
  var made = Sample {}, earlier = List<u32?>()
  working_count = 4 + rng.below(5)
  for id in 0..working_count + 3 + rng.below(4) {
    size = if id < working_count { 3 + rng.below(3) } else { 1 + rng.below(2) }
    allowed = List.filled_by(size, _ => u32(rng.below(9))).sorted()
    if id < working_count { earlier.push(allowed[rng.below(2)]) }
    made.masts.push(Mast { name: "a{id}", site: "s", allowed, lock: none })
    for other in 0..min(id, working_count) {
      if rng.chance(0.35) {
        made.pairs.push(Pair { first: other, second: id, gap: 1 + rng.below(3) })
      }
    }
  }

  Squeeze { sample: made, earlier }
}

pub fn Squeeze.old_plan_file(self) -> Text { @sample.old_plan_file(@earlier) }

// Returns the neighbors in the way of each channel that has to be found for this untuned antenna.
// They have no separations among themselves, and each has a free channel that's clear of it.
pub fn ways_in(sample: Sample, tuned: [u32?], antenna: Int) -> List<List<Int>> {
  sample.masts[antenna].allowed.filter_map(channel => {
    blockers = sample.in_the_way(tuned, antenna, channel)
    var trial = copy tuned
    trial[antenna] = channel
    can_all_move = blockers.all(other => {
      sample.masts[other].lock is none and sample.lowest_free(trial, other) is not none
    })

    interfere = sample.pairs.any(pair => {
      pair.gap > 0 and blockers.has(pair.first) and blockers.has(pair.second)
    })

    if can_all_move and not interfere { blockers } else { none }
  })
}
