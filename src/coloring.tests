import ./dials { channels_of }
import ./network { Network }
import ./samples

test "the rounds give the same plan as going one by one in order of priority" (seed: u32) {
  sample = samples.sample(seed).scaled(samples.any_scale(seed))
  file = sample.file()
  network = Network.parse(file)
  var board = Board.new(network)
  antennas = board.tuned.untuned()

  var expected = sample.locks()
  for antenna in reverse antennas.sorted_by(antenna => board.priority(antenna)) {
    expected[antenna] = sample.lowest_free(expected, antenna)
  }

  color(edit board, each(0, 3, usual_threshold))
  expect channels_of(board.tuned) == expected
}

test "a long row of like antennas takes only a few rounds" {
  var file = ""
  for id in 0..3000 { file.add("antenna a{id} s 1-3\n") }
  for id in 1..3000 { file.add("apart a{id - 1} a{id} 1\n") }
  network = Network.parse(file)
  var board = Board.new(network)
  expect color(edit board) <= 12
  expect board.tuned.untuned().is_empty()
}

test "a few undecided antennas among many are served in order of priority too" {
  var file = "antenna easy s 1-2\nantenna picky s 1\napart easy picky 1\n"
  for id in 0..1000 { file.add("antenna a{id} s 1 locked 1\n") }
  network = Network.parse(file)
  var board = Board.new(network)
  expect color(edit board) == 2
  expect channels_of(board.tuned)[..2] == [2, 1]
}
