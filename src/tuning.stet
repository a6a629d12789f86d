// Every antenna's channel, in a byte each, so that a nation's fit in a core's cache.
import parallel
import ./channels { Channel }
import ./roster { Id }
import ./sieve

// An antenna without a channel is `off` if a plan or the planner has left it so. It's `undecided`
// if nothing has been said of it: a plan doesn't list it, or the planner hasn't come to it yet.
pub type Dial = off | undecided | on(Channel)

pub fn Dial.of(channel: Channel?) -> Dial {
  if channel is some(found) { :on(found) } else { :off }
}

// The codes from `base_code` up count channels from the base. Any other channel is in a list.
pub const off_code: u8 = 0
pub const undecided_code: u8 = 1
pub const base_code: u8 = 2
pub const far_code: u8 = 255

// `far` only reaches as far as it has to, and so is usually empty.
pub type Tuning { pub readonly base: Channel, pub readonly codes: List<u8>, far: List<Channel> }

const chunk_size = 1 << 14

// Most channels should be a little above `base`.
pub inline fn Tuning.filled_by(size: Size, base: Channel, dial_of: pure fn(Id) -> Dial) -> Tuning {
  var codes = List.filled(size, off_code)
  codes.parallel_chunks(chunk_size, (start, edit chunk) => {
    for at in 0..chunk.size { chunk[at] = code_of(dial_of(Id(start + at)), base) }
  })

  far_size = if codes.has(far_code) { size } else { 0 }
  far = parallel.filled_by(far_size, id => if dial_of(Id(id)) is :on(channel) {
    channel
  } else {
    0
  })

  Tuning { base, codes, far }
}

pub fn Tuning.all_undecided(size: Size, base: Channel) -> Tuning {
  claim result.size() == size and every id: Int { result.meaning(id) is none }

  Tuning { base, codes: List.filled(size, undecided_code), far: [] }
}

inline fn code_of(dial: Dial, base: Channel) -> u8 {
  match dial {
    :off => off_code
    :undecided => undecided_code
    :on(channel) => {
      code = Int(channel) - Int(base) + base_code
      if base_code <= code < far_code { u8(code) } else { far_code }
    }
  }
}

pub inline fn Tuning.size(self) -> Size { @codes.size }

// What the codes mean, for claims.
pub spec fn Tuning.meaning(self, id: Int) -> Int? {
  code = @codes.get(id) else return none
  if code < base_code { return none }
  if code < far_code { return Int(@base) + Int(code) - Int(base_code) }

  // `channel` panics sooner than return this 0.
  Int(@far.get(id) else 0)
}

pub inline fn Tuning.channel(self, id: Size) -> Channel? {
  claim @meaning(id) == if result is some(channel) { Int(channel) } else { none }

  code = @codes[id]
  if code < base_code { return none }
  if code == far_code { @far[id] } else { @base + Channel(code - base_code) }
}

pub inline fn Tuning.dial(self, id: Id) -> Dial {
  if @codes[id] == undecided_code { :undecided } else { Dial.of(@channel(id)) }
}

pub inline fn Tuning.set(edit self, id: Id, dial: Dial) {
  claim @size() == (old self).size()
  claim @meaning(id) == if dial is :on(channel) { Int(channel) } else { none }
  claim every other: Int { other == id or @meaning(other) == (old self).meaning(other) }

  code = code_of(dial, @base)
  @codes[id] = code
  if code == far_code and dial is :on(channel) {
    @far.grow_to(@codes.size, 0)
    @far[id] = channel
  }
}

pub inline fn Tuning.push(edit self, dial: Dial) {
  code = code_of(dial, @base)
  @codes.push(code)
  if code == far_code { @set(Id(@codes.size - 1), dial) }
}

// Copies some of another tuning's dials. Returns false if any that they'd replace is decided.
pub fn Tuning.fill_undecided(edit self, first: Id, other: Tuning, from: Size, size: Size) -> Bool {
  require other.base == @base

  edit codes = @codes[first..first + size]
  if codes.count(code => code == undecided_code) < size { return false }
  codes.copy_from(other.codes[from..from + size])
  if not other.far.is_empty() {
    for step in 0..size { @set(Id(first + step), other.dial(Id(from + step))) }
  }

  true
}

pub data Change { antenna: Id, dial: Dial }

// Makes the changes on all cores. List k has those for the `region_size` antennas of region k.
pub fn Tuning.set_by_region(edit self, region_size: Size, changes: [List<Change>]) {
  base = @base
  edit codes = @codes[..]
  var has_far = List.filled(changes.size, false)
  parallel.each_index(changes.size, number => {
    edit own = codes.chunk_up_to(number, region_size)
    for change in changes[number] {
      code = code_of(change.dial, base)
      own[change.antenna - number * region_size] = code
      if code == far_code { has_far[number] = true }
    }
  })

  for number, region in changes {
    if has_far[number] {
      for change in region { @set(change.antenna, change.dial) }
    }
  }
}

pub inline fn Tuning.each_undecided(self, start: Size, end: Size, visit: fn(Id)) {
  sieve.each_where(start, end, id => @codes[id] == undecided_code, visit)
}

pub simd fn Tuning.undecided_count(self) -> Int { @codes.count(code => code == undecided_code) }

// These return antennas in order of id.
pub simd fn Tuning.undecided(self) -> List<Id> {
  sieve.all_where(@size(), id => @codes[id] == undecided_code)
}

pub simd fn Tuning.untuned(self) -> List<Id> {
  claim every id: Id { result.has(id) == (id < @size() and @meaning(id) is none) }

  sieve.all_where(@size(), id => @codes[id] < base_code)
}

pub simd fn Tuning.on_air(self) -> List<Id> {
  claim every id: Id { result.has(id) == (@meaning(id) is not none) }

  sieve.all_where(@size(), id => @codes[id] >= base_code)
}

// Returns the antennas that have a channel in either tuning, and not the same one in both.
pub simd fn Tuning.changed_from(self, other: Tuning) -> List<Id> {
  require other.size() == @size(), other.base == @base
  claim every id: Id { result.has(id) == (@meaning(id) != other.meaning(id)) }

  unsure =
    sieve.all_where(@size(), id => (@codes[id] != other.codes[id]) | (@codes[id] == far_code))
  unsure.filter(id => @channel(id) != other.channel(id))
}
