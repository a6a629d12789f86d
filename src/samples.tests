// Small random networks, and the spec's rules stated plainly. Nothing here calls the planner's
// code.
import random

pub data Mast { name: Text, site: Text, allowed: List<u32>, lock: u32? }
pub data Pair { first: Int, second: Int, gap: Int }
pub data Sample { masts: List<Mast> = [], pairs: List<Pair> = [] }

// The band is narrow, so most samples have antennas that are left out.
pub fn sample(seed: u32) -> Sample {
  var rng = random.new(seed), made = Sample {}
  for _ in 0..1 + rng.below(20) { made.add_antenna(edit rng) }
  made
}

// Adds an antenna and some separations from earlier ones. A pair may be repeated, or have no gap.
pub fn Sample.add_antenna(edit self, edit rng: random.Rng) {
  id = @masts.size
  allowed = List.filled_by(1 + rng.below(7), _ => u32(rng.below(9))).sorted()
  @masts.push(Mast { name: "a{id}", site: "s{rng.below(6)}", allowed, lock: none })
  for _ in 0..if id == 0 { 0 } else { rng.below(5) } {
    other = rng.below(id)
    (first, second) = if rng.chance(0.5) { (id, other) } else { (other, id) }
    @pairs.push(Pair { first, second, gap: [0, 1, 1, 1, 2, 2, 3][rng.below(7)] })
  }

  lock = allowed[rng.below(allowed.size)]
  if rng.chance(0.15) and @fits(@locks(), id, lock) { @masts[id].lock = lock }
}

pub fn Sample.file(self) -> Text {
  var file = ""
  for mast in @masts {
    file.add("antenna {mast.name} {mast.site} {mast.allowed.map(each => "{each}").join(",")}")
    file.add(if mast.lock is some(lock) { " locked {lock}\n" } else { "\n" })
  }

  for pair in @pairs { file.add("apart a{pair.first} a{pair.second} {pair.gap}\n") }
  file
}

pub fn Sample.locks(self) -> List<u32?> { @masts.map(mast => mast.lock) }

// Returns the antennas that are too close to this channel, in order.
pub fn Sample.in_the_way(self, tuned: [u32?], antenna: Int, channel: u32) -> List<Int> {
  var found = List<Int>()
  for pair in @pairs {
    if pair.first != antenna and pair.second != antenna { continue }
    other = pair.first + pair.second - antenna
    if tuned[other] is some(theirs) and (Int(theirs) - Int(channel)).abs() < pair.gap {
      found.push_unique(other)
    }
  }

  found.sorted()
}

pub fn Sample.fits(self, tuned: [u32?], antenna: Int, channel: u32) -> Bool {
  @in_the_way(tuned, antenna, channel).is_empty()
}

pub fn Sample.lowest_free(self, tuned: [u32?], antenna: Int) -> u32? {
  @masts[antenna].allowed.first_where(channel => @fits(tuned, antenna, channel))
}
