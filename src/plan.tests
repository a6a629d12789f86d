import ./channels { Channel }
import ./network { Network }
import ./tuning { Dial }

fn passes(tuned: [Channel?]) -> Bool {
  network = Network.parse("""
    antenna a s 1-9 locked 5
    antenna b s 1-3,7-9
    antenna c s 1-9
    apart a b 3
    apart c b 1
    """)

  // The first base puts every channel in the far list, and the second only some.
  verdicts = [Channel(1000), 3, 0].map(base => {
    tuning = Tuning.filled_by(tuned.size, base, id => Dial.of(tuned[id]))
    Plan.checked(network.roster, network.separations, tuning) is not none
  })

  if verdicts.has(not verdicts[0]) { panic("the verdict depends on the base") }
  verdicts[0]
}

test "the check accepts channels that are just far enough apart, or left out" {
  expect passes([5, 2, 1]) and passes([5, 8, 5]) and passes([5, none, none])
}

test "the check refuses each kind of bad plan" {
  expect not passes([5, 3, 1]) and not passes([5, 7, 1]) and not passes([5, 2, 2])
  expect not passes([6, 2, 1]) and not passes([none, 2, 1])
  expect not passes([5, 2, 10])
  expect not passes([5, 2])
}
