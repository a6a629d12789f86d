// How far apart the network says that pairs of antennas have to be.
//
// There are millions of these, so they're kept in packed batches. Lines that are near each other in
// a file usually have similar ids on one side, and then a separation takes four bytes.
import ./channels { Gap }
import ./roster { Id }

part proofs/packing

pub data Separation { first: Id, second: Id, gap: Gap }

pub inline fn Separation.swapped(self) -> Separation {
  Separation { first: @second, second: @first, gap: @gap }
}

pub const batch_size = 256

pub type Count = Int where 0 <= it <= batch_size

type Column = [u32; batch_size]

// A batch that's being filled or read. Only the first `size` rows count.
pub data Rows {
  firsts: Column = [0; batch_size],
  seconds: Column = [0; batch_size],
  gaps: Column = [0; batch_size],
  size: Count = 0,
}

pub inline fn Rows.push(edit self, separation: Separation) {
  require @size < batch_size

  @firsts[@size] = separation.first
  @seconds[@size] = separation.second
  @gaps[@size] = separation.gap
  @size += 1
}

pub inline fn Rows.get(self, row: Int) -> Separation {
  require 0 <= row < @size

  Separation { first: @firsts[row], second: @seconds[row], gap: @gaps[row] }
}

type Shift = u8 where it < 32

// One column of a batch, whose values are from `low` to `high`. Each is kept as its distance from
// `low`, in the bits of a word from `shift` up. The words start at `start`.
pub type Field {
  pub readonly low: u32,
  pub readonly high: u32,
  mask: u32,
  start: u16,
  shift: Shift,
}

pub type Batch {
  pub readonly size: Count,
  pub readonly first: Field,
  pub readonly second: Field,
  pub readonly gap: Field,
  words: List<u32>,
}
  claim @first.has_column(@words, @size)
  claim @second.has_column(@words, @size)
  claim @gap.has_column(@words, @size)

// The graph and the survey trust a column's limits, so that they needn't unpack it.
spec fn Field.has_column(self, words: [u32], size: Int) -> Bool {
  @start + size <= words.size
    and every row in 0..size { @low <= @value(words[@start + row]) <= @high }
}

// The batch has exactly these separations, in this order.
pub spec fn Batch.holds(self, rows: Rows) -> Bool {
  @size == rows.size and every row in 0..@size { @get(row) == rows.get(row) }
}

pub fn Batch.pack(rows: Rows) -> Batch {
  claim result.holds(rows)

  pack_into([], rows)
}

// Replaces the batch's rows, in the same memory if they fit.
pub fn Batch.repack(edit self, rows: Rows) {
  claim @holds(rows)

  self = pack_into(@words.take(), rows)
}

simd fn pack_into(take words: List<u32>, rows: Rows) -> Batch {
  require rows.size > 0
  claim result.holds(rows)

  size = rows.size
  var used_bits = 0
  first = place(rows.firsts[..size], edit used_bits)
  spec first_end = used_bits
  second = place(rows.seconds[..size], edit used_bits)
  spec second_end = used_bits
  gap = place(rows.gaps[..size], edit used_bits)
  proof {
    placed_apart(first, 0, first_end, second, first_end, second_end, size)
    placed_apart(first, 0, first_end, gap, second_end, used_bits, size)
    placed_apart(second, first_end, second_end, gap, second_end, used_bits, size)
  }

  if used_bits <= 32 {
    words.grow_to(size, 0)
    words.truncate(size)
    for row, edit word in words {
      word =
        first.bits(rows.firsts[row]) | second.bits(rows.seconds[row]) | gap.bits(rows.gaps[row])
    }

    prove every row in 0..size {
      first.value(words[row]) == rows.firsts[row]
        and second.value(words[row]) == rows.seconds[row]
        and gap.value(words[row]) == rows.gaps[row]
    } by {
      share_a_word(first, second, gap, rows.firsts[row], rows.seconds[row], rows.gaps[row])
    }
  } else {
    words = List.filled(used_bits.ceil_div(32) * size, 0)
    spec blank = words
    first.pack(rows.firsts[..size], edit words)
    spec with_first = words
    second.pack(rows.seconds[..size], edit words)
    spec with_second = words
    gap.pack(rows.gaps[..size], edit words)

    // Adding a column leaves the other two alone, so all three read back.
    proof {
      others_stay(first, rows.firsts[..size], blank, with_first, second)
      others_stay(first, rows.firsts[..size], blank, with_first, gap)
      others_stay(second, rows.seconds[..size], with_first, with_second, first)
      others_stay(second, rows.seconds[..size], with_first, with_second, gap)
      others_stay(gap, rows.gaps[..size], with_second, words, first)
      others_stay(gap, rows.gaps[..size], with_second, words, second)
      column_reads_back(first, rows.firsts[..size], blank, with_first, words)
      column_reads_back(second, rows.seconds[..size], with_first, with_second, words)
      column_reads_back(gap, rows.gaps[..size], with_second, words, words)
    }
  }

  Batch { size, first, second, gap, words }
}

// Starts loading the rows.
pub inline fn Batch.prefetch(self) {
  for at in 0..batch_size by 16 { @words.prefetch(at) }
}

// Gives a column the next bits of each row, or starts another word if they wouldn't fit in one.
inline fn place(values: [u32], edit used_bits: Int) -> Field {
  proved require 0 <= used_bits <= 64
  claim every value in values { result.can_hold(value) }
  claim result.is_placed(old used_bits, used_bits, values.size)
  claim used_bits <= (old used_bits).round_up(32) + 32

  var low = u32.max_value(), high = u32(0)
  for value in values { (low, high) = (min(low, value), max(high, value)) }

  width = max((high - low).bit_width(), 1)
  from = if used_bits % 32 + width > 32 { used_bits.round_up(32) } else { used_bits }
  used_bits = from + width
  mask = u32.max_value() >> (32 - width)
  Field { low, high, mask, start: u16(from / 32 * values.size), shift: Shift(from % 32) }
}

inline fn Field.pack(self, values: [u32], edit words: [u32]) {
  claim @is_added(values, old words, words)

  edit own = words[@start..Int(@start) + values.size]
  for row, value in values { own[row] |= @bits(value) }
}

// Every value is at least `low`, and its distance from there fits in the mask, so neither wraps.
inline fn Field.bits(self, value: u32) -> u32 { (value -% @low) <<% Int(@shift) }

inline fn Field.value(self, word: u32) -> u32 { @low +% ((word >> Int(@shift)) & @mask) }

inline fn Field.unpack(self, words: [u32], edit values: [u32]) {
  own = words[@start..Int(@start) + values.size]
  for row, word in own { values[row] = @value(word) }
}

// What a batch holds.
pub fn Batch.get(self, row: Int) -> Separation {
  require 0 <= row < @size

  Separation {
    first: @first.value(@words[Int(@first.start) + row]),
    second: @second.value(@words[Int(@second.start) + row]),
    gap: @gap.value(@words[Int(@gap.start) + row]),
  }
}

pub simd fn Batch.unpack(self, edit rows: Rows) {
  claim @holds(rows)

  rows.size = @size
  @first.unpack(@words, edit rows.firsts[..@size])
  @second.unpack(@words, edit rows.seconds[..@size])
  @gap.unpack(@words, edit rows.gaps[..@size])
}

// Collects separations, and packs each batch as it fills.
pub data Packer { batches: List<Batch> = [], rows: Rows = Rows {} }

pub inline fn Packer.push(edit self, separation: Separation) {
  @rows.push(separation)
  if @rows.size == batch_size { @flush() }
}

pub fn Packer.flush(edit self) {
  if @rows.size > 0 { @batches.push(Batch.pack(@rows)) }
  @rows.size = 0
}

pub fn Packer.finish(edit self) -> List<Batch> {
  @flush()
  @batches.take()
}
