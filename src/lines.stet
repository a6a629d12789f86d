// Cuts a file into pieces that threads can read side by side. A line is a list of words, and #
// starts a comment.

// A mistake in an input file. It has no line if no one line is at fault.
pub data Mistake { line: Int? = none, message: Text }

// Some whole lines of a file, which one thread reads.
pub type Piece { file: [u8], start: Size, end: Size }

// The words of one line that haven't been read yet.
pub type Line { rest: Str }

const byte_order_mark: [u8] = [0xef, 0xbb, 0xbf]
const blank = ascii_set(" \t\r")
const word_end = ascii_set(" \t\r#")

// Where the cuts fall depends on the file alone, and never on the number of threads.
pub fn pieces(file: [u8], piece_size: Size = 1 << 20) -> List<Piece> {
  var found = List<Piece>(), start = if file.starts_with(byte_order_mark) { 3 } else { 0 }
  while start < file.size {
    cut = min(start + piece_size, file.size)
    end = min(cut + file[cut..].find_or_end('\n') + 1, file.size)
    found.push(Piece { file, start, end })
    start = end
  }

  found
}

// Passes on each line that isn't empty, with its first word. A mistake gets that line's number.
pub inline fn Piece.each_line(self, handle: fn(Str, edit Line) fails Mistake) {
  var at = @start
  while at < @end {
    end = at + @file[at..@end].find_or_end('\n')
    text = @file[at..end].utf8() else fail @mistake_at(at, "the line isn't UTF-8")
    var line = Line { rest: text }
    if line.next() is some(keyword) {
      handle(keyword, edit line) catch mistake { fail @mistake_at(at, mistake.message) }
    }

    at = end + 1
  }
}

fn Piece.mistake_at(self, at: Size, message: Str) -> Mistake {
  Mistake { line: @file[..at].count(byte => byte == '\n') + 1, message }
}

pub fn Line.next(edit self) -> Str? {
  start = @rest.bytes.skip(0, blank)
  end = start + @rest.bytes[start..].find_in_or_end(word_end)
  if start == end { return none }
  word = @rest[start..end]
  @rest = @rest[end..]
  word
}

pub fn Line.word(edit self, what: Str) -> Str {
  @next() else fail Mistake { message: "expected {what}" }
}

pub fn Line.number(edit self, what: Str) -> u32 { parse_number(@word(what), what) }

pub fn Line.finish(edit self) {
  if @next() is some(word) { fail Mistake { message: "unexpected '{word}'" } }
}

pub fn parse_number(word: Str, what: Str) -> u32 {
  if word.parse_digits(10) is some(number) and u32.of(number) is some(fitting) { return fitting }
  fail Mistake { message: "expected {what} from 0 to {u32.max_value()}, but found '{word}'" }
}
