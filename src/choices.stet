// Where the neighbors of left-out antennas could move to.
import parallel
import ./board { Board }
import ./channels { Channel, Span }
import ./id_set { IdSet, Numbering }
import ./roster { Id }
import ./window

// `movable` has the near antennas that could leave their channels, and `bits` has the channels that
// each could be on. If they don't fit a window, it has `window.outside`, and `sets` has them.
pub type Choices { near: Numbering, movable: IdSet, bits: List<u64>, sets: List<List<Span>> = [] }

// `near` is in rising order.
pub fn Choices.new(board: Board, near: [Id]) -> Choices {
  var members = IdSet.new(board.roster.size())
  for antenna in near { members.add(antenna) }

  var choices = Choices {
    near: Numbering.new(members),
    movable: IdSet.new(board.roster.size()),
    bits: List.filled(near.size, 0),
  }

  choices.update(board, near)
  choices
}

const batch_size = 256

// Works out the choices of these antennas again, if they're among the near ones.
pub simd fn Choices.update(edit self, board: Board, antennas: [Id]) {
  near = antennas.filter(antenna => @near.members.has(antenna))
  var found = List<u64>.filled(near.size, 0)
  found.parallel_chunks(batch_size, (start, edit bits) => {
    find_bits(board, near[start..start + bits.size], edit bits)
  })

  var awkward = List<Id>()
  for at, antenna in near {
    @bits[@near.of(antenna)] = found[at]
    @movable.put(antenna, found[at] != 0)
    if found[at] == window.outside { awkward.push(antenna) }
  }

  for at, set in take parallel.map(awkward, antenna => board.free_channels(antenna)) {
    number = @near.of(awkward[at])
    if channels.count(set) <= 1 { @movable.put(awkward[at], false) }
    @sets.grow_to(@bits.size, [])
    @sets[number] = set
  }
}

simd fn find_bits(board: Board, antennas: [Id], edit bits: [u64]) {
  for at, antenna in antennas {
    board.prefetch_ahead(antennas, at)
    if board.tuned.channel(antenna) is none or board.roster.permit(antenna).lock is not none {
      continue
    }

    bits[at] = if board.free_bits(antenna) is some(free) {
      if free.count_ones() > 1 { free } else { 0 }
    } else {
      window.outside
    }
  }
}

pub inline fn Choices.can_move(self, antenna: Id) -> Bool { @movable.has(antenna) }

// Returns the lowest and the highest channel that an antenna that can move could be on.
pub fn Choices.range(self, antenna: Id, base: Channel) -> Span {
  number = @near.of(antenna)
  bits = @bits[number]
  if bits == window.outside {
    set = @sets[number]
    return Span { low: set[0].low, high: set[set.size - 1].high }
  }

  Span { low: base + Channel(bits.trailing_zeros()), high: base + Channel(bits.bit_width() - 1) }
}

// Returns the lowest channel that the antenna could move to, and that isn't in any of these spans.
pub fn Choices.lowest(self, antenna: Id, base: Channel, edit blocked: [Span]) -> Channel? {
  number = @near.of(antenna)
  if @bits[number] == window.outside {
    return channels.without(@sets[number], edit blocked).first()?.low
  }

  var left = @bits[number]
  for span in blocked { left &= ~window.overlap(span, base) }
  window.lowest(left, base)
}
