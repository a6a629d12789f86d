// Reads one part of a network file.
import masks
import ./antenna_lines { Collector }
import ./draft { Draft, reference }
import ./lines { Reader, Refused }
import ./names { Name, Spellings }
import ./roster { Section }
import ./separations { Packer, Separation, batch_size }
import ./shape { Shape, Word, compact_width, width }
import ./source { Part, Piece, Source, padding }
import ./statements

// A guess, which only saves the lists from growing.
const bytes_per_run = 64

pub fn read(source: Source, part: Part) -> (Section, Draft) {
  var antennas = Collector.new(), drafter = Drafter {}
  drafter.draft.firsts.reserve((part.end - part.start) / bytes_per_run)
  drafter.draft.seconds.reserve((part.end - part.start) / bytes_per_run)
  source.each_piece(part, piece => {
    read_piece(piece, edit antennas, edit drafter) catch _ { fail Refused {} }
  })

  (antennas.finish(), drafter.finish())
}

// `packer` has the draft's batches until it's done, and `antenna_starts` has where the piece's
// antennas are.
data Drafter {
  draft: Draft = Draft {},
  packer: Packer = Packer {},
  first: Side = Side {},
  second: Side = Side {},
  antenna_starts: List<Size> = [],
}

// Notes on one of the two names in some lines of one shape. They're turned into rows afterward,
// many at a time, so that the loop over the lines has as little to do as it can.
data Side {
  // For each row, its name's last byte, and how many runs have started by then.
  last_bytes: [u8; batch_size] = [0; batch_size],
  run_counts: [u32; batch_size] = [0; batch_size],
  // For each run, where its first line starts.
  run_starts: [Size; batch_size] = [0; batch_size],
}

simd fn read_piece(piece: Piece, edit antennas: Collector, edit drafter: Drafter) {
  var at: Size = 0
  while at < piece.end {
    ahead = piece.text[at..at + padding]
    if antenna_line_size(ahead) is some(size) {
      drafter.antenna_starts.push(at)
      at += size
    } else if Shape.of(ahead[..width]) is some(shape) {
      at = if shape.is_compact() {
        drafter.add_lines<compact_width>(piece, at, shape)
      } else {
        drafter.add_lines<width>(piece, at, shape)
      }
    } else {
      line = piece.line(at)
      drafter.add_any(line, at)
      at += line.size
    }
  }

  antennas.add_lines(piece, drafter.antenna_starts)
  drafter.antenna_starts.clear()
}

// Returns none unless this is plainly an antenna's line, and not a long one.
inline fn antenna_line_size(line: [u8]) -> Size? {
  newlines = masks.bitmask_x64(k => line[k] == '\n')
  is_plain = line.starts_with("antenna ") and newlines != 0
  if is_plain { masks.first_set_bit(newlines) + 1 } else { none }
}

// Adds lines until one doesn't fit the shape, and returns where that starts. Antennas don't count,
// so that they don't make the shape be learned again. A line of this shape has at most n bytes.
fn Drafter.add_lines<n>(edit self, piece: Piece, from: Size, shape: Shape) -> Size {
  var at = from
  loop {
    start = @packer.rows.size
    at = @note_lines<n>(piece, at, shape)
    edit rows = @packer.rows
    edit draft = @draft
    @first.add_to(
      edit draft.firsts,
      edit draft.spellings,
      edit rows.firsts[start..rows.size],
      piece,
      shape.first,
    )
    @second.add_to(
      edit draft.seconds,
      edit draft.spellings,
      edit rows.seconds[start..rows.size],
      piece,
      shape.second,
    )
    if rows.size < batch_size { return at }
    @packer.flush()
  }
}

// Stops early if the batch is full.
simd fn Drafter.note_lines<n>(edit self, piece: Piece, from: Size, shape: Shape) -> Size {
  edit gaps = @packer.rows.gaps[@packer.rows.size..]
  var at = from, row = 0, first_runs = 0, second_runs = 0, last_stems = [u8(0); n]
  while row < gaps.size and at < piece.end {
    invariant 0 <= first_runs <= row and 0 <= second_runs <= row

    piece.text.prefetch(at + 512)
    line = piece.text[at..at + padding]
    if not shape.fits<n>(line) {
      size = antenna_line_size(line) else break
      @antenna_starts.push(at)
      at += size
      continue
    }

    // Every line is noted as if it started a run, and the next overwrites that if it didn't.
    changes = shape.changes_from<n>(line, edit last_stems)
    (@first.run_starts[first_runs], @second.run_starts[second_runs]) = (at, at)
    first_runs += Int(changes & shape.first.bytes != 0)
    second_runs += Int(changes & shape.second.bytes != 0)
    (@first.run_counts[row], @second.run_counts[row]) = (u32(first_runs), u32(second_runs))
    @first.last_bytes[row] = line[shape.first.last]
    @second.last_bytes[row] = line[shape.second.last]
    gaps[row] = shape.gap<n>(line)
    row += 1
    at += shape.size
  }

  @packer.rows.size += row
  at
}

simd fn Side.add_to(
  self,
  edit names: List<Name>,
  edit spellings: Spellings,
  edit references: [u32],
  piece: Piece,
  word: Word,
) {
  if references.is_empty() { return }
  earlier = u32(names.size)
  for row in 0..references.size {
    references[row] = reference(earlier + @run_counts[row] - 1, @last_bytes[row])
  }

  starts = @run_starts[..@run_counts[references.size - 1]]
  if word.short_place() is some(place) {
    for at in starts { names.push(place.name_in(piece.text[at..at + padding])) }
  } else {
    for at in starts {
      names.push(spellings.add(piece.text[at + word.start..=at + word.last]))
    }
  }
}

// Takes a line of any layout, which starts at this place in the piece.
fn Drafter.add_any(edit self, line: [u8], at: Size) {
  var reader = Reader.new(line)
  keyword = reader.next_word() else return
  if keyword == "antenna" { return @antenna_starts.push(at) }
  if keyword != "apart" { fail Refused {} }

  apart = statements.read_apart(edit reader)
  (first, second) = (@draft.spellings.add(apart.first), @draft.spellings.add(apart.second))
  @draft.firsts.push(first)
  @draft.seconds.push(second)
  @packer.push(Separation {
    first: reference(u32(@draft.firsts.size - 1), first.last_byte()),
    second: reference(u32(@draft.seconds.size - 1), second.last_byte()),
    gap: apart.gap,
  })
}

fn Drafter.finish(edit self) -> Draft {
  @draft.batches = @packer.finish()
  @draft.firsts.shrink_to_fit()
  @draft.seconds.shrink_to_fit()
  replace(edit @draft, Draft {})
}
