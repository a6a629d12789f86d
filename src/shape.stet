// Most `apart` lines are laid out just like the one before. So the layout of one is learned, and
// the next are tested against it all at once, with no search for where their words end.
import hint
import masks
import ./channels { Gap }
import ./names { Name, Place, short_size }

// The longest line that can have a shape, counting its newline.
pub const width = 64

// These bytes can be part of a word, and include all that a usual name has.
const lowest_letter: u8 = '$'
const highest_letter: u8 = 0xf7

// Any number with this many digits fits in a Gap.
const most_digits = 9

type Offset = Int where 0 <= it < width

// Byte k of a line has to be from lowest[k] to lowest[k] + leeway[k].
pub type Shape {
  lowest: [u8; width],
  leeway: [u8; width],
  pub readonly size: Int where 1 <= it <= width,
  pub readonly first: Place,
  pub readonly second: Place,
  gap_start: Offset,
  gap_end: Offset,
}

// Returns none unless this is an `apart` line with two short names and nothing wrong with it.
pub inline fn Shape.of(line: [u8]) -> Shape? {
  require line.size == width

  letters = masks.bitmask_x64(k => lowest_letter <= line[k] <= highest_letter)
  blanks = masks.bitmask_x64(k => (line[k] == ' ') | (line[k] == '\t') | (line[k] == '\r'))
  newline = masks.first_set_bit(masks.bitmask_x64(k => line[k] == '\n'))
  stop = masks.first_set_bit(~(letters | blanks))
  if newline == width or (stop != newline and line[stop] != '#') { return none }

  // There's a bit for where each word starts, and one for where it ends.
  in_words = letters & below(stop)
  var edges = in_words ^ (in_words <<% 1)
  if edges.count_ones() != 8 { return none }
  (keyword_start, keyword_end) = next_word(edit edges)
  (first_start, first_end) = next_word(edit edges)
  (second_start, second_end) = next_word(edit edges)
  (gap_start, gap_end) = next_word(edit edges)

  if line[keyword_start..keyword_end] != "apart" { return none }
  if max(first_end - first_start, second_end - second_start) > short_size { return none }
  if gap_end - gap_start > most_digits { return none }
  if not line[gap_start..gap_end].all(byte => byte.is_digit()) { return none }

  var lowest = [u8(0); width], leeway = [u8(0); width]
  for k in 0..width {
    at = u8(k)
    is_name = is_within(at, first_start, first_end) | is_within(at, second_start, second_end)
    is_gap = is_within(at, gap_start, gap_end)
    lowest[k] = if is_name { lowest_letter } else if is_gap { '0' } else { line[k] }
    leeway[k] = if is_name {
      highest_letter - lowest_letter
    } else if is_gap {
      9
    } else if at > u8(newline) {
      0xff
    } else {
      0
    }
  }

  Shape {
    lowest,
    leeway,
    size: newline + 1,
    first: Place.new(first_start, first_end - first_start),
    second: Place.new(second_start, second_end - second_start),
    gap_start,
    gap_end,
  }
}

inline fn below(count: Offset) -> u64 { (u64(1) << count) - 1 }

inline fn is_within(at: u8, start: Offset, end: Offset) -> Bool {
  (u8(start) <= at) & (at < u8(end))
}

inline fn next_word(edit edges: u64) -> (Offset, Offset) {
  start = masks.first_set_bit(edges)
  edges = masks.clear_first_set_bit(edges)
  end = masks.first_set_bit(edges)
  edges = masks.clear_first_set_bit(edges)
  (start, end)
}

pub inline fn Shape.fits(self, line: [u8]) -> Bool {
  require line.size >= width

  // A byte that's too low wraps around, and is then too high.
  masks.bitmask_x64(k => (line[k] -% @lowest[k]) <= @leeway[k]) == u64.max_value()
}

// Returns the gap of a line that fits.
pub inline fn Shape.gap(self, line: [u8]) -> Gap {
  require line.size >= width

  var gap = Gap(line[@gap_start] & 0xf), at = @gap_start + 1
  while at < @gap_end {
    hint.cold_path()
    gap = 10 * gap + Gap(line[at] & 0xf)
    at += 1
  }

  gap
}
