// Cuts a file into pieces that threads can read side by side. A line is a list of words, and #
// starts a comment.

// A mistake in an input file. It has no line if no one line is at fault.
pub data Mistake { line: Int? = none, message: Text }

// A file has a mistake, and it takes proofreading to say which.
pub data Refused {}

// Reads one piece, which is some whole lines. `file` is the whole file up to the piece's end.
pub type Reader { file: [u8], at: Size, is_in_line: Bool = false }

pub const byte_order_mark: [u8] = [0xef, 0xbb, 0xbf]
const blank = ascii_set(" \t\r")
const word_end = ascii_set(" \t\r\n#")

pub fn Reader.new(file: [u8]) -> Reader { Reader { file, at: 0 } }

// Returns where the first line starts, in a file that begins with these bytes.
pub fn text_start(head: [u8]) -> Size {
  if head.starts_with(byte_order_mark) { byte_order_mark.size } else { 0 }
}

// Where the cuts fall depends on the file alone, and never on the number of threads.
pub fn pieces(file: [u8], piece_size: Size = 1 << 20) -> List<Reader> {
  var found = List<Reader>(), start = text_start(file)
  while start < file.size {
    end = line_after(file, min(start + piece_size, file.size))
    found.push(Reader { file: file[..end], at: start })
    start = end
  }

  found
}

fn line_after(file: [u8], at: Size) -> Size {
  min(at + file[at..].find_or_end('\n') + 1, file.size)
}

// Moves on to the next line that has any words, and returns the first of them.
pub fn Reader.next_line(edit self) -> [u8]? {
  while @at < @file.size {
    if @is_in_line { @at = line_after(@file, @at) }
    @is_in_line = true
    if @next_word() is some(word) { return word }
  }

  none
}

// Returns none at the end of the line.
pub fn Reader.next_word(edit self) -> [u8]? {
  start = @file.skip(@at, blank)
  @at = start + @file[start..].find_in_or_end(word_end)
  if start == @at { none } else { @file[start..@at] }
}

pub fn Reader.rest_of_line(self) -> [u8] { @file[@at..@at + @file[@at..].find_or_end('\n')] }

pub fn Reader.word(edit self, what: Str) -> [u8] {
  @next_word() else fail @mistake("expected {what}")
}

pub fn Reader.number(edit self, what: Str) -> u32 {
  word = @word(what)
  @parse_number(word, what)
}

pub fn Reader.parse_number(self, word: [u8], what: Str) -> u32 {
  if word.parse_digits(10) is some(number) and u32.of(number) is some(fitting) { return fitting }
  fail @unexpected(word, "{what} from 0 to {u32.max_value()}")
}

pub fn Reader.finish_line(edit self) {
  if @next_word() is some(word) { fail @unexpected(word, "the end of the line") }
}

pub fn Reader.unexpected(self, word: [u8], expected: Str) -> Mistake {
  @mistake("expected {expected}, but found '{word.utf8_lossy()}'")
}

// Lines are only counted once there's a mistake, so a piece needn't know where it starts.
pub fn Reader.mistake(self, message: Str) -> Mistake {
  Mistake { line: @file[..@at].count(byte => byte == '\n') + 1, message }
}
