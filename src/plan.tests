import ./network { Network }

fn passes(tuned: [Channel?]) -> Bool {
  network = Network.parse("""
    antenna a s 1-9 locked 5
    antenna b s 1-3,7-9
    antenna c s 1-9
    apart a b 3
    apart c b 1
    """)
  Plan.checked(network.roster, network.separations, tuned) is not none
}

test "the check accepts channels that are just far enough apart, or left out" {
  expect passes([5, 2, 1]) and passes([5, 8, 5]) and passes([5, none, none])
}

test "the check refuses each kind of bad plan" {
  expect not passes([5, 3, 1]) and not passes([5, 7, 1]) and not passes([5, 2, 2])
  expect not passes([6, 2, 1]) and not passes([none, 2, 1])
  expect not passes([5, 2, 10])
  expect not passes([5, 2])
}
