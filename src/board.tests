import ./dials { channels_of }
import ./lines { Mistake }

test "an antenna with fewer channels, or more neighbors, comes first" {
  network = Network.parse("""
    antenna hub s 1-9
    antenna picky s 1
    antenna easy s 1-9
    apart hub picky 2
    apart hub easy 2
    """)
  board = Board.new(network)
  (hub, picky, easy) = (board.priority(0), board.priority(1), board.priority(2))
  expect picky > hub > easy
}

test "locks that are too close are refused, and locks that are just far enough apart aren't" {
  antennas = "antenna a s 1-9 locked 3\nantenna b s 1-9 locked 5\n"
  fine = antennas + "apart a b 2"
  clashing = antennas + "apart a b 3"
  expect channels_of(Board.new(Network.parse(fine)).tuned) == [3, 5]
  expect Board.new(Network.parse(clashing)) fails Mistake {
    message: "a and b are both locked, but aren't 3 apart",
    ..,
  }
}

test "neighbors are found the same way in a small network and a large one" {
  var file = "apart a1 a2 1\napart a2 a3 1\napart a0 a1 1\napart a4 a3 1\n"
  for id in 0..each(5, 2000) { file.add("antenna a{id} s 1\n") }
  network = Network.parse(file)
  expect Board.new(network).with_neighbors([2, 1]) == [0, 1, 2, 3]
}
