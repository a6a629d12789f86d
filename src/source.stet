// A file that threads read side by side, each through a buffer that stays in its core's cache.
// That takes far less time than finding the memory to hold it all.
import io
import ./lines { Refused, byte_order_mark }

// How far a reader may look past the end of a piece.
pub const padding = 128

// Some whole lines, each with its newline, are text[..end]. What follows them could be anything.
pub data Piece { text: [u8], end: Size } where end + padding <= text.size

// One thread's job: the lines that start in this range of the file.
pub data Part { start: Size, end: Size }

type Contents = on_disk(read io.File) | in_memory([u8])

// The first line is at `start`, after any byte order mark.
pub type Source {
  contents: Contents,
  start: Size,
  pub readonly size: Size,
  part_size: Size,
  piece_size: Size,
}

const usual_part_size = 1 << 21
const usual_piece_size = 1 << 16

pub fn Source.of(
  bytes: [u8],
  part_size: Size = usual_part_size,
  piece_size: Size = usual_piece_size,
) -> Source {
  start = lines.text_start(bytes)
  Source { contents: :in_memory(bytes), start, size: bytes.size, part_size, piece_size }
}

// Returns none if this is a pipe, if `parse` refuses it, or if it changes or can't be read. The
// caller should then read it whole, which gives either its contents or the reason.
pub fn read_in_place<T: Owned>(path: Path, parse: fn(Source) -> T fails Refused) -> T? {
  {
    // Opening a named pipe would use up its writer, and a file in /proc has a size of 0.
    stat = try io.stat(path)
    if stat.kind is not :file or stat.size == 0 { return none }

    file = io.open(path)
    file.fail_if_changed(() => parse(Source {
      contents: :on_disk(file),
      start: lines.text_start(file.read_exact(0, byte_order_mark.size) else []),
      size: file.size(),
      part_size: usual_part_size,
      piece_size: usual_piece_size,
    }))
  } catch _ {
    return none
  }
}

pub fn Source.parts(self) -> List<Part> {
  List.filled_by((@size - @start).ceil_div(@part_size), number => {
    start = @start + number * @part_size
    Part { start, end: min(start + @part_size, @size) }
  })
}

// Passes on each of the part's lines once, in order.
pub fn Source.each_piece(self, part: Part, visit: fn(Piece) fails Refused) {
  var buffer = List.filled(min(@piece_size, @size) + padding + 1, u8(0))
  var at = @first_line(part, edit buffer)
  while at < part.end {
    // The part's last line is usually short, so the first try for it reads only a little more.
    wanted = min(buffer.size - padding - 1, @size - at)
    var size = min(wanted, part.end - at + padding), end = @whole_lines(at, edit buffer, size)
    while end == 0 {
      size = min(2 * size, @size - at)
      buffer.grow_to(size + padding + 1, 0)
      end = @whole_lines(at, edit buffer, size)
    }

    if at + end > part.end {
      last = part.end - at - 1
      end = last + buffer[last..].find_or_end('\n') + 1
    }

    visit(Piece { text: buffer[..end + padding], end })
    at += end
  }
}

// Returns where the part's first line starts, or else the part's end.
fn Source.first_line(self, part: Part, edit buffer: [u8]) -> Size {
  if part.start == @start { return @start }
  var at = part.start - 1
  while at < part.end {
    edit glimpse = buffer.first_items(min(padding + at - part.start, part.end - at))
    @read(at, edit glimpse)
    if glimpse.find('\n') is some(found) { return at + found + 1 }
    at += glimpse.size
  }

  part.end
}

// Reads this many bytes, and returns how many of them are in whole lines. The file's last line is
// given a newline if it has none.
fn Source.whole_lines(self, at: Size, edit buffer: [u8], size: Size) -> Size {
  @read(at, edit buffer[..size])
  if at + size == @size and buffer[size - 1] != '\n' {
    buffer[size] = '\n'
    return size + 1
  }

  if buffer[..size].find_last('\n') is some(last) { last + 1 } else { 0 }
}

fn Source.read(self, at: Size, edit into: [u8]) {
  match @contents {
    :in_memory(bytes) => into.copy_from(bytes[at..at + into.size])
    :on_disk(file) => {
      count = file.read_at(at, edit into) catch _ { fail Refused {} }
      if count < into.size { fail Refused {} }
    }
  }
}

// Returns the line that starts here, with its newline.
pub fn Piece.line(self, start: Size) -> [u8] {
  @text[start..start + @text[start..].find_or_end('\n') + 1]
}
