import ./channels { Channel }
import ./network { Network }
import ./tuning { Dial }

const three_antennas = """
  antenna a s 1-9 locked 5
  antenna b s 1-3,7-9
  antenna c s 1-9
  apart a b 3
  apart c b 1
  """

fn passes(tuned: [Channel?], file: Str = three_antennas) -> Bool {
  network = Network.parse(file)

  // The first base puts every channel in the far list, and the second only some.
  verdicts = [Channel(1000), 3, 0].map(base => {
    tuning = Tuning.filled_by(tuned.size, base, id => Dial.of(tuned[id]))
    Plan.checked(network.roster, network.separations, none, tuning) is not none
  })

  if verdicts.has(not verdicts[0]) { panic("the verdict depends on the base") }
  verdicts[0]
}

test "the check accepts channels that are just far enough apart" {
  expect passes([5, 2, 1]) and passes([5, 8, 5])
}

test "the check refuses each kind of bad plan" {
  expect not passes([5, 3, 1]) and not passes([5, 7, 1]) and not passes([5, 2, 2])
  expect not passes([6, 2, 1]) and not passes([none, 2, 1])
  expect not passes([5, 2, 10])
  expect not passes([5, 2])
}

test "the check only lets an antenna be left out if its last channel is blocked too" {
  expect not passes([5, none, none]) and not passes([5, 2, none])
  expect not passes([5, none, 1], three_antennas + "\napart b a 4")
  expect passes([5, none, 1], three_antennas + "\napart b a 5")
  expect passes([5, none, none], three_antennas + "\napart b a 5\napart a c 5")
}

test "a blocker is listed once, and not if it only rules out channels that aren't allowed" {
  network = Network.parse("""
    antenna out s 1,9
    antenna low s 1
    antenna middle s 5
    antenna high s 9
    antenna harmless s 1
    apart high out 1
    apart out middle 4
    apart out low 1
    apart low out 2
    apart out harmless 0
    """)
  dials: [Dial] = [:off, :on(1), :on(5), :on(9), :on(1)]
  tuning = Tuning.filled_by(dials.size, 1, id => dials[id])
  expect Plan.checked(network.roster, network.separations, none, tuning)?.blockers(0)
    == [Id(1), 3].list()
}
