// Most `apart` lines are laid out just like the one before. So the layout of one is learned, and
// the next are tested against it all at once, with no search for where their words end.
import masks
import ./channels { Gap }
import ./names { Place, member_bits, short_size }

// The longest line that can have a shape, counting its newline.
pub const width = 64

// A line this short, with a gap of one digit, is read by a quicker copy of the code.
pub const compact_width = 32

// These bytes can be part of a word, and include all that a usual name has.
const lowest_letter: u8 = '$'
const highest_letter: u8 = 0xf7

// Any number with this many digits fits in a Gap.
const most_digits = 9

type Offset = Int where 0 <= it < width

// A name is the bytes from `start` to `last`, and `bytes` has a bit for each of those.
pub data Word { start: Offset, last: Offset, bytes: u64 }

inline fn Word.new(start: Offset, end: Offset) -> Word {
  Word { start, last: end - 1, bytes: below(end) & ~below(start) }
}

pub inline fn Word.short_place(self) -> Place? {
  size = @last + 1 - @start
  if size <= short_size { Place.new(@start, size) } else { none }
}

// Byte k of a line has to be from lowest[k] to lowest[k] + leeway[k]. `stem_bits` has every bit of
// a line but its names' member bits.
pub type Shape {
  lowest: [u8; width],
  leeway: [u8; width],
  stem_bits: [u8; width],
  pub readonly size: Int where 1 <= it <= width,
  pub readonly first: Word,
  pub readonly second: Word,
  gap_start: Offset,
  gap_end: Offset,
}

// Returns none unless this is an `apart` line with nothing wrong with it.
pub inline fn Shape.of(line: [u8]) -> Shape? {
  require line.size == width

  letters = masks.bitmask_x64(k => lowest_letter <= line[k] <= highest_letter)
  blanks = masks.bitmask_x64(k => (line[k] == ' ') | (line[k] == '\t') | (line[k] == '\r'))
  newline = masks.first_set_bit(masks.bitmask_x64(k => line[k] == '\n'))
  stop = masks.first_set_bit(~(letters | blanks))
  if newline == width or (stop != newline and line[stop] != '#') { return none }

  // There's a bit for where each word starts, and one for where it ends.
  in_words = letters & below(stop)
  var edges = in_words ^ (in_words <<% 1)
  if edges.count_ones() != 8 { return none }
  (keyword_start, keyword_end) = next_word(edit edges)
  (first_start, first_end) = next_word(edit edges)
  (second_start, second_end) = next_word(edit edges)
  (gap_start, gap_end) = next_word(edit edges)

  if line[keyword_start..keyword_end] != "apart" { return none }
  if gap_end - gap_start > most_digits { return none }
  if not line[gap_start..gap_end].all(byte => byte.is_digit()) { return none }

  var lowest = [u8(0); width], leeway = [u8(0); width], stem_bits = [u8(0); width]
  for k in 0..width {
    at = u8(k)
    is_name = is_within(at, first_start, first_end) | is_within(at, second_start, second_end)
    is_gap = is_within(at, gap_start, gap_end)
    is_last = (at + 1 == u8(first_end)) | (at + 1 == u8(second_end))
    stem_bits[k] = if is_last { u8(0xff) <<% member_bits } else { 0xff }
    lowest[k] = if is_name { lowest_letter } else if is_gap { '0' } else { line[k] }
    leeway[k] = if is_name {
      highest_letter - lowest_letter
    } else if is_gap {
      9
    } else if at > u8(newline) {
      0xff
    } else {
      0
    }
  }

  Shape {
    lowest,
    leeway,
    stem_bits,
    size: newline + 1,
    first: Word.new(first_start, first_end),
    second: Word.new(second_start, second_end),
    gap_start,
    gap_end,
  }
}

inline fn below(count: Offset) -> u64 { (u64(1) << count) - 1 }

inline fn is_within(at: u8, start: Offset, end: Offset) -> Bool {
  (u8(start) <= at) & (at < u8(end))
}

inline fn next_word(edit edges: u64) -> (Offset, Offset) {
  start = masks.first_set_bit(edges)
  edges = masks.clear_first_set_bit(edges)
  end = masks.first_set_bit(edges)
  edges = masks.clear_first_set_bit(edges)
  (start, end)
}

pub fn Shape.is_compact(self) -> Bool { @size <= compact_width and @gap_end == @gap_start + 1 }

// The rest look at a line's first n bytes. That's `width`, or for a compact shape, `compact_width`.

pub inline fn Shape.fits<n>(self, line: [u8]) -> Bool {
  // A byte that's too low wraps around, and is then too high.
  others<n>(k => (line[k] -% @lowest[k]) <= @leeway[k]) == 0
}

// Returns a bit for each byte that has changed since the last line, apart from in its member bits.
// No name starts with zeros, so every name differs from those.
pub inline fn Shape.changes_from<n>(self, line: [u8], edit last_stems: [u8; n]) -> u64 {
  var stems = [u8(0); n]
  for k in 0..n { stems[k] = line[k] & @stem_bits[k] }
  changes = others<n>(k => stems[k] == last_stems[k])
  last_stems = stems
  changes
}

// Returns a bit for each of n bytes that fails the test.
inline fn others<n>(test: fn(Int) -> Bool) -> u64 {
  if n == compact_width {
    u64(~masks.bitmask_x32(k => test(k)))
  } else {
    ~masks.bitmask_x64(k => test(k))
  }
}

// Returns the gap of a line that fits.
pub inline fn Shape.gap<n>(self, line: [u8]) -> Gap {
  require line.size >= width

  if n == compact_width { return Gap(line[@gap_start] & 0xf) }
  var gap: Gap = 0
  for digit in line[@gap_start..@gap_end] { gap = 10 * gap + Gap(digit & 0xf) }
  gap
}
