// Reads one part of a network file.
import masks
import ./antenna_lines { Collector }
import ./draft { Draft, reference }
import ./lines { Reader, Refused }
import ./names { Name, Spellings }
import ./roster { Section }
import ./separations { Batch, Rows, Separation, batch_size }
import ./shape { Shape, Word, width }
import ./source { Part, Piece, Source, padding }
import ./statements

pub fn read(source: Source, part: Part) -> (Section, Draft) {
  var antennas = Collector.new(), drafter = Drafter {}
  source.each_piece(part, piece => {
    read_piece(piece, edit antennas, edit drafter) catch _ { fail Refused {} }
  })

  (antennas.finish(), drafter.finish())
}

// `rows` is the batch that's being filled. The last three say where some of the piece's lines are:
// those that start a run on each side, and those with an antenna.
data Drafter {
  draft: Draft = Draft {},
  rows: Rows = Rows {},
  first_runs: [Size; batch_size] = [0; batch_size],
  second_runs: [Size; batch_size] = [0; batch_size],
  antenna_starts: List<Size> = [],
}

simd fn read_piece(piece: Piece, edit antennas: Collector, edit drafter: Drafter) {
  var at: Size = 0
  while at < piece.end {
    ahead = piece.text[at..at + padding]
    if antenna_line_size(ahead) is some(size) {
      drafter.antenna_starts.push(at)
      at += size
    } else if Shape.of(ahead[..width]) is some(shape) {
      at = if shape.size <= 32 {
        drafter.add_lines<32>(piece, at, shape)
      } else {
        drafter.add_lines<width>(piece, at, shape)
      }
    } else {
      line = piece.line(at)
      drafter.add_any(line, at)
      at += line.size
    }
  }

  antennas.add_lines(piece, drafter.antenna_starts)
  drafter.antenna_starts.clear()
}

// Returns none unless this is plainly an antenna's line, and not a long one.
inline fn antenna_line_size(line: [u8]) -> Size? {
  newlines = masks.bitmask_x64(k => line[k] == '\n')
  is_plain = line.starts_with("antenna ") and newlines != 0
  if is_plain { masks.first_set_bit(newlines) + 1 } else { none }
}

// Adds lines until one doesn't fit the shape, and returns where that starts. Antennas don't count,
// so that they don't make the shape be learned again. A line of this shape has at most n bytes.
simd fn Drafter.add_lines<n>(edit self, piece: Piece, from: Size, shape: Shape) -> Size {
  var at = from
  loop {
    var row = @rows.size, first_count: Size = 0, second_count: Size = 0, last_stems = [u8(0); n]
    while row < batch_size and at < piece.end {
      line = piece.text[at..at + padding]
      if not shape.fits<n>(line) {
        size = antenna_line_size(line) else break
        @antenna_starts.push(at)
        at += size
        continue
      }

      // Every line is noted as if it started a run, and the next overwrites it if it didn't.
      changes = shape.changes_from<n>(line, edit last_stems)
      (@first_runs[first_count], @second_runs[second_count]) = (at, at)
      first_count += Int(changes & shape.first.bytes != 0)
      second_count += Int(changes & shape.second.bytes != 0)
      @rows.firsts[row] = reference(@draft.firsts.size + first_count, line[shape.first.last])
      @rows.seconds[row] = reference(@draft.seconds.size + second_count, line[shape.second.last])
      @rows.gaps[row] = shape.gap(line)
      row += 1
      at += shape.size
    }

    @rows.size = row
    add_names(
      edit @draft.firsts,
      edit @draft.spellings,
      piece,
      @first_runs[..first_count],
      shape.first,
    )
    add_names(
      edit @draft.seconds,
      edit @draft.spellings,
      piece,
      @second_runs[..second_count],
      shape.second,
    )
    if row < batch_size { return at }
    @flush()
  }
}

inline fn add_names(
  edit names: List<Name>,
  edit spellings: Spellings,
  piece: Piece,
  line_starts: [Size],
  word: Word,
) {
  if word.short_place() is some(place) {
    for at in line_starts { names.push(place.name_in(piece.text[at..at + padding])) }
  } else {
    for at in line_starts {
      names.push(spellings.add(piece.text[at + word.start..=at + word.last]))
    }
  }
}

// Takes a line of any layout, which starts at this place in the piece.
fn Drafter.add_any(edit self, line: [u8], at: Size) {
  var reader = Reader.new(line)
  keyword = reader.next_word() else return
  if keyword == "antenna" { return @antenna_starts.push(at) }
  if keyword != "apart" { fail Refused {} }

  apart = statements.read_apart(edit reader)
  (first, second) = (@draft.spellings.add(apart.first), @draft.spellings.add(apart.second))
  @draft.firsts.push(first)
  @draft.seconds.push(second)
  @rows.push(Separation {
    first: reference(@draft.firsts.size, first.last_byte()),
    second: reference(@draft.seconds.size, second.last_byte()),
    gap: apart.gap,
  })

  if @rows.size == batch_size { @flush() }
}

fn Drafter.flush(edit self) {
  if @rows.size > 0 { @draft.batches.push(Batch.pack(@rows)) }
  @rows.size = 0
}

fn Drafter.finish(edit self) -> Draft {
  @flush()
  @draft.firsts.shrink_to_fit()
  @draft.seconds.shrink_to_fit()
  replace(edit @draft, Draft {})
}
