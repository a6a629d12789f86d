// Names as numbers, which are quicker to compare and to store than text.

// A name of up to this many bytes is its own number.
pub const short_size = 11

// No short name starts with these three bytes, since they aren't UTF-8.
pub const long_mark: u32 = 0xff_ffff

// A site's antennas usually have names that differ only in this many of their lowest bits.
pub const member_bits = 2
pub const member_count = 1 << member_bits

// A short name is its bytes, read as one big-endian number: the last eight are in `low`. A long one
// has `long_mark`, and `low` holds its last byte below where the rest is in a list of spellings.
// Either way, adding 1 to `low` gives the name that ends in the next letter.
pub data Name { low: u64, high: u32 }

// Where a short name is in a line, worked out so that reading it takes two loads and two shifts.
pub type Place { start: Offset, low_start: Offset, low_shift: Shift, high_shift: Shift }

type Offset = u8 where it < 72
type Shift = u8 where it < 64

pub inline fn Place.new(start: Int, size: Int) -> Place {
  require 0 <= start < 64, 1 <= size <= short_size

  extra = max(size - 8, 0)
  Place {
    start: Offset(start),
    low_start: Offset(start + extra),
    low_shift: Shift(8 * (8 - size + extra)),
    high_shift: Shift(32 - 8 * extra),
  }
}

pub inline fn Place.name_in(self, line: [u8]) -> Name {
  require line.size >= 80

  Name {
    low: line.load_be64(@low_start) >> Int(@low_shift),
    high: u32(u64(line.load_be32(@start)) >> Int(@high_shift)),
  }
}

// Returns none if the word isn't short, or would be taken for a shorter one or a long one.
pub fn Name.short(word: [u8]) -> Name? {
  if word.is_empty() or word.size > short_size or word[0] is 0 | 0xff { return none }
  if word.size <= 8 {
    return Name { low: word.load_le64_padded().swap_bytes() >> (64 - 8 * word.size), high: 0 }
  }

  Name { low: word.load_be64(word.size - 8), high: word.load_be32(0) >> (96 - 8 * word.size) }
}

pub inline fn Name.is_long(self) -> Bool { @high == long_mark }

// Returns how many bytes a short name has.
pub inline fn Name.size(self) -> Int {
  @high.bit_width().ceil_div(8) + @low.bit_width().ceil_div(8)
}

pub inline fn Name.last_byte(self) -> u8 { u8.wrap(@low) }

pub inline fn Name.plus(self, steps: Size) -> Name { Name { low: @low + u64(steps), high: @high } }

pub inline fn Name.with_member(self, member: Int) -> Name {
  Name { low: @low.round_down(member_count) + u64(member), high: @high }
}

// The text of some long names, without their last bytes. Each ends with a newline.
pub type Spellings { text: List<u8> }

pub fn Spellings.new() -> Spellings { Spellings { text: [] } }

// The word mustn't have a newline.
pub fn Spellings.add(edit self, word: [u8]) -> Name {
  require not word.is_empty()

  if Name.short(word) is some(name) { return name }
  start = @text.size
  @text.extend(word[..word.size - 1])
  @text.push('\n')
  Name { low: (u64(start) << 8) | u64(word[word.size - 1]), high: long_mark }
}

// Returns what a name from another list of spellings becomes when that list is appended next.
pub inline fn Spellings.moved(self, name: Name) -> Name {
  if name.is_long() { name.plus(@text.size << 8) } else { name }
}

pub fn Spellings.append(edit self, other: Spellings) { @text.extend(other.text) }

// Returns all but the last byte of a long name.
pub fn Spellings.stem(self, name: Name) -> [u8] {
  claim result == @stem_text(name)

  rest = @text[Int(name.low >> 8)..]
  rest[..rest.find_or_end('\n')]
}

pub fn Spellings.spells(self, name: Name, word: [u8]) -> Bool {
  if not name.is_long() { return Name.short(word) == name }
  word.last() == name.last_byte() and word[..word.size - 1] == @stem(name)
}

// The bytes that a name stands for.
pub spec fn Spellings.spelled(self, name: Name) -> [u8] {
  if name.is_long() {
    @stem_text(name) + [name.last_byte()]
  } else {
    significant_bytes(u64(name.high)) + significant_bytes(name.low)
  }
}

pub spec fn Spellings.stem_text(self, name: Name) -> [u8] {
  rest = @text[min(Int(name.low >> 8), @text.size)..]
  rest[..rest.find_where(byte => byte == '\n') else rest.size]
}

pub spec fn significant_bytes(number: u64) -> [u8] {
  big_endian_bytes(Int(number), number.bit_width().ceil_div(8))
}
