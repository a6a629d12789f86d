test "an antenna with fewer channels, or more neighbors, comes first" {
  network = Network.parse("""
    antenna hub s 1-9
    antenna picky s 1
    antenna easy s 1-9
    apart hub picky 2
    apart hub easy 2
    """)
  (hub, picky, easy) = (Id(0), Id(1), Id(2))
  expect Board.new(network).by_priority([hub, picky, easy]) == [picky, hub, easy]
}

test "locks that are too close are refused, and locks that are just far enough apart aren't" {
  antennas = "antenna a s 1-9 locked 3\nantenna b s 1-9 locked 5\n"
  fine = antennas + "apart a b 2"
  clashing = antennas + "apart a b 3"
  expect Board.new(Network.parse(fine)).tuned.channels() == [3, 5]
  expect Board.new(Network.parse(clashing)) fails Mistake {
    message: "a and b are both locked, but aren't 3 apart",
    ..,
  }
}
