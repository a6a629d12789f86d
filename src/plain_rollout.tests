// A rollout, worked out slowly from the ticket's words. Nothing here calls the real one's code.

// Returns true if the antenna is in a ring whose other antennas all pass the test.
pub fn is_in_ring(waits: [List<Int>], antenna: Int, may_pass: fn(Int) -> Bool) -> Bool {
  var reached = Set.of([antenna]), next = 0
  while next < reached.size {
    for other in waits[reached.key_at(next)] {
      if other == antenna { return true }
      if may_pass(other) { reached.add(other) }
    }

    next += 1
  }

  false
}

// `waits` has the antennas that each one waits for.
pub fn paused(waits: [List<Int>]) -> List<Bool> {
  var found = List<Bool>()
  for id in 0..waits.size {
    found.push(is_in_ring(waits, id, other => other < id and not found[other]))
  }

  found
}
