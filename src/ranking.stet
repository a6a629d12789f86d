// Antennas in a line, where any can be moved, and it's quick to say which of two comes first.
import ./roster { Id }

// Ranks rise along the line, with room between them.
data Place { rank: Int, previous: Id, next: Id }

// Antenna k is at places[k]. The last two places are the line's ends.
pub type Ranking { places: List<Place> }

const highest_rank = 1 << 62

// `order` has each antenna once.
pub fn Ranking.new(order: [Id]) -> Ranking {
  (front, back) = (Id(order.size), Id(order.size + 1))
  var ranking = Ranking {
    places: List.filled(order.size + 2, Place { rank: 0, previous: front, next: back }),
  }

  ranking.places[back].rank = highest_rank
  ranking.insert_after(front, order)
  ranking
}

// Only the order of two ranks means anything, and any move may change them.
pub inline fn Ranking.rank(self, antenna: Id) -> Int { @places[antenna].rank }

// These two put the antennas in the given order. The anchor mustn't be one of them.
pub fn Ranking.move_after(edit self, anchor: Id, antennas: [Id]) {
  @remove(antennas)
  @insert_after(anchor, antennas)
}

pub fn Ranking.move_before(edit self, anchor: Id, antennas: [Id]) {
  @remove(antennas)
  @insert_after(@places[anchor].previous, antennas)
}

fn Ranking.remove(edit self, antennas: [Id]) {
  for antenna in antennas { @join(@places[antenna].previous, @places[antenna].next) }
}

fn Ranking.join(edit self, first: Id, second: Id) {
  @places[first].next = second
  @places[second].previous = first
}

fn Ranking.insert_after(edit self, anchor: Id, antennas: [Id]) {
  following = @places[anchor].next
  var last = anchor
  for antenna in antennas {
    @join(last, antenna)
    last = antenna
  }

  @join(last, following)
  @spread(anchor, following, antennas.size + 1)
}

// Spaces out the ranks between two places that are this many steps apart. A crowded stretch is
// first widened, until it has so much room that it won't soon be crowded again.
fn Ranking.spread(edit self, take low: Id, take high: Id, take steps: Int) {
  while @rank(high) - @rank(low) < steps * steps {
    if @rank(low) > 0 { (low, steps) = (@places[low].previous, steps + 1) }
    if @rank(high) < highest_rank { (high, steps) = (@places[high].next, steps + 1) }
  }

  spacing = (@rank(high) - @rank(low)) / steps
  var at = low
  for step in 1..steps {
    at = @places[at].next
    @places[at].rank = @rank(low) + step * spacing
  }
}

pub inline fn Ranking.prefetch(self, antenna: Id) { @places.prefetch(antenna) }
