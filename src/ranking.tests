import random

fn Ranking.agrees_with(self, line: [Id]) -> Bool {
  ranks = line.map(antenna => @rank(antenna))
  ranks.is_sorted() and Set.of(ranks).size == line.size
}

// Moving to the same few places uses up the room there, at the ends of the line or inside it.
test "ranks follow the line, however often antennas are moved to one place" (seed: u32) {
  var rng = random.new(seed), line = List.filled_by(4 + rng.below(60), id => Id(id))
  rng.shuffle(edit line)
  var ranking = Ranking.new(line)
  expect ranking.agrees_with(line)

  anchors =
    List.filled_by(1 + rng.below(2), _ => rng.below(3) * (line.size - 1) / 2).map(at => line[at])
  for _ in 0..300 {
    anchor = anchors[rng.below(anchors.size)]
    var moved = line.filter(antenna => not anchors.has(antenna))
    rng.shuffle(edit moved)
    moved.truncate(1 + rng.below(3))
    line.retain(antenna => not moved.has(antenna))

    is_after = rng.chance(0.5)
    if is_after { ranking.move_after(anchor, moved) } else { ranking.move_before(anchor, moved) }
    at = (line.find(anchor) else panic("the anchor was moved")) + Int(is_after)
    for step, antenna in moved { line.insert(at + step, antenna) }
    expect ranking.agrees_with(line)
  }
}
