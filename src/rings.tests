import random
import ./plain_rollout

fn paused_in(waits: [List<Int>]) -> List<Int> {
  is_paused = find_paused(Graph.of_lists(waits))
  List.filled_by(waits.size, id => id).filter(id => is_paused[id])
}

test "the last antenna of a ring is paused, unless the ring is already broken" {
  expect paused_in([]) == [] and paused_in([[1], [2], []]) == []
  expect paused_in([[1], [0]]) == [1] and paused_in([[2], [0], [1], [2]]) == [2]
  expect paused_in([[1], [0, 2], [1]]) == [1] and paused_in([[1, 2], [0], [0]]) == [1, 2]
}

// The antennas stand in a circle, in or out of the network's order. They mostly wait for some a
// little way on, so rings may be short or go all the way around.
fn any_waits(seed: u32) -> List<List<Int>> {
  var rng = random.new(seed), circle = List.filled_by(2 + rng.below(200), id => id)
  if rng.chance(0.7) { rng.shuffle(edit circle) }
  (ahead, behind) = ([1, 3, 10, circle.size][rng.below(4)], [0, 0, 1, 5][rng.below(4)])

  var waits = List.filled(circle.size, List<Int>())
  for _ in 0..circle.size * (1 + rng.below(5)) {
    at = rng.below(circle.size)
    other = (at - behind + rng.below(ahead + behind + 1)).floor_mod(circle.size)
    if other != at { waits[circle[at]].push_unique(circle[other]) }
  }

  waits
}

test "the search pauses exactly the antennas that the rule does" (seed: u32) {
  waits = any_waits(seed)
  expect find_paused(Graph.of_lists(waits)) == plain_rollout.paused(waits)
}

test "no ring is left, and each pause is the only one in some ring" (seed: u32) {
  waits = any_waits(seed)
  is_paused = find_paused(Graph.of_lists(waits))
  for id in 0..waits.size {
    expect is_paused[id] == plain_rollout.is_in_ring(waits, id, other => not is_paused[other])
  }
}
