// The second pass over a network file, which reads the separations, and refuses unknown keywords.
//
// A name's slot in the index is seldom in the cache. So many lines are read, and their slots sent
// for, before any of their names is looked up.
import masks
import ./index { Index }
import ./lines { Refused }
import ./names { Name }
import ./roster { Roster }
import ./separations { Batch, Count, Packer, Rows, Separation, batch_size }
import ./shape { Shape, width }
import ./source { Part, Piece, Source, padding }
import ./statements { Apart }

// How many lines that have no shape are read before their names are looked up.
const lookahead = 32

// A short name, and where its search starts.
data Sought { name: Name = Name { low: 0, high: 0 }, home: Size = 0 }

// Lines that fit a shape. Their gaps are in `rows` already, and the ids go there next.
data Queue {
  firsts: [Sought; batch_size] = [Sought {}; batch_size],
  seconds: [Sought; batch_size] = [Sought {}; batch_size],
  rows: Rows = Rows {},
}

pub fn read(source: Source, part: Part, roster: Roster, index: Index) -> List<Batch> {
  var batches = List<Batch>(), queue = Queue {}, others = Packer {}
  source.each_piece(part, piece => {
    read_piece(piece, roster, index, edit queue, edit batches, edit others)
  })

  if queue.rows.size > 0 { batches.push(queue.resolve(index)) }
  batches.append(others.finish())
  batches
}

simd fn read_piece(
  piece: Piece,
  roster: Roster,
  index: Index,
  edit queue: Queue,
  edit batches: List<Batch>,
  edit others: Packer,
) {
  var at: Size = 0, waiting = List<Apart>()
  while at < piece.end {
    ahead = piece.text[at..at + padding]
    if antenna_line_size(ahead) is some(size) {
      at += size
    } else if Shape.of(ahead[..width]) is some(shape) {
      loop {
        at = queue.add_lines(piece, at, shape, index)
        if queue.rows.size < batch_size { break }
        batches.push(queue.resolve(index))
      }
    } else {
      line = piece.line(at)
      at += line.size
      apart = read_words(line) else continue
      for name in [apart.first, apart.second] { index.prefetch(name) }
      waiting.push(apart)
      if waiting.size == lookahead { resolve_words(edit waiting, roster, index, edit others) }
    }
  }

  resolve_words(edit waiting, roster, index, edit others)
}

// Adds lines until the queue is full or one doesn't fit, and returns where the next one starts.
// Antennas are passed over, so that they don't make the shape be learned again.
simd fn Queue.add_lines(edit self, piece: Piece, from: Size, shape: Shape, index: Index) -> Size {
  var at = from, row = @rows.size
  while at < piece.end and row < batch_size {
    line = piece.text[at..at + padding]
    if shape.fits(line) {
      (first, second) = (shape.first.name_in(line), shape.second.name_in(line))
      @firsts[row] = Sought { name: first, home: index.prepare(first) }
      @seconds[row] = Sought { name: second, home: index.prepare(second) }
      @rows.gaps[row] = shape.gap(line)
      row += 1
      at += shape.size
    } else {
      size = antenna_line_size(line) else break
      at += size
    }
  }

  @rows.size = row
  at
}

// Returns none unless this is plainly an antenna's line, and not a long one.
inline fn antenna_line_size(line: [u8]) -> Size? {
  newlines = masks.bitmask_x64(k => line[k] == '\n')
  if line.starts_with("antenna ") and newlines != 0 {
    masks.first_set_bit(newlines) + 1
  } else {
    none
  }
}

// Looks the names up, and empties the queue.
simd fn Queue.resolve(edit self, index: Index) -> Batch {
  for row in 0..@rows.size {
    first = index.find_short(@firsts[row].name, @firsts[row].home) else fail Refused {}
    second = index.find_short(@seconds[row].name, @seconds[row].home) else fail Refused {}
    if first == second { fail Refused {} }
    @rows.firsts[row] = first
    @rows.seconds[row] = second
  }

  batch = Batch.pack(@rows)
  @rows.size = 0
  batch
}

// Returns none for a blank line or an antenna.
fn read_words(line: [u8]) -> Apart? {
  var reader = lines.Reader.new(line)
  keyword = try reader.next_word()
  if keyword == "antenna" { return none }
  if keyword != "apart" { fail Refused {} }
  statements.read_apart(edit reader) catch _ { fail Refused {} }
}

fn resolve_words(edit waiting: List<Apart>, roster: Roster, index: Index, edit packer: Packer) {
  for apart in waiting {
    first = index.find(apart.first, roster) else fail Refused {}
    second = index.find(apart.second, roster) else fail Refused {}
    if first == second { fail Refused {} }
    packer.push(Separation { first, second, gap: apart.gap })
  }

  waiting.clear()
}
