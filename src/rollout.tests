import ./network { Network }
import ./tuning { Dial }

// a and b are neighbors. A timing is the stages of a pause and a job, with 0 for none.
fn passes(was: [Channel?], now: [Channel?], timings: [(Stage, Stage)]) -> Bool {
  network = Network.parse("antenna a s 1-9\nantenna b s 1-9\napart a b 2")
  before = Tuning.filled_by(2, 1, id => Dial.of(was[id]))
  after = Tuning.filled_by(2, 1, id => Dial.of(now[id]))
  given = timings.map(((pause, job)) => Timing {
    pause: if pause == 0 { none } else { pause },
    job: if job == 0 { none } else { job },
  })

  Rollout.checked(network.separations, before, after, given) is not none
}

test "a job has to come a whole stage after the one that it waits for" {
  expect passes([1, 4], [3, 6], [(0, 2), (0, 1)]) and passes([4, 1], [6, 3], [(0, 1), (0, 2)])
  expect not passes([1, 4], [3, 6], [(0, 1), (0, each(1, 2))])
  expect not passes([4, 1], [6, 3], [(0, 1), (0, 1)])
  expect passes([1, 4], [2, 6], [(0, 1), (0, 1)])
}

test "a swap needs a pause, which lasts until the other antenna has moved" {
  expect passes([1, 4], [4, 1], [(0, 2), (1, 3)])
  expect not passes([1, 4], [4, 1], each([(0, 1), (0, 2)], [(0, 1), (1, 2)], [(0, 2), (1, 2)]))
}

test "the check refuses a job that's missing or needless, and a pause that has no place" {
  expect not passes([1, 4], [1, 6], each([(0, 0), (0, 0)], [(0, 1), (0, 1)], [(1, 0), (0, 1)]))
  expect not passes([1, 4], [1, 6], [(0, 0), (2, each(1, 2))])
  expect not passes([1, 4], [1, none], [(0, 0), (1, 2)])
  expect not passes([1, 4], [1, 4], [(0, 0)])
}

test "an old clash may last, but a new one is refused" {
  expect passes([1, 1], [1, 3], [(0, 0), (0, 5)])
  expect not passes([1, 4], [1, 2], [(0, 0), (0, 1)])
  expect not passes([1, 9], [5, 5], [(0, 1), (0, each(1, 2))])
}
