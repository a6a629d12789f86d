// The first pass over a network file, which reads the antennas.
import masks
import ./lines { Reader, Refused }
import ./names { Place, short_size }
import ./roster { Section }
import ./source { Part, Piece, Source, padding }
import ./statements

const keyword = "antenna "

// A permit's text, up to and including the newline, and then whatever followed it.
data Recent { text: [u8; 32] = [0; 32], permit_number: u32 = 0 }

const recent_bits = 5

// A permit is only parsed the first time that its text comes up. `recent` is a quick way to find
// most of them again.
type Collector {
  section: Section,
  permit_numbers: Map<List<u8>, u32>,
  recent: [Recent; 1 << recent_bits] = [Recent {}; 1 << recent_bits],
}

pub fn read(source: Source, part: Part) -> Section {
  var collector = Collector { section: Section.new(), permit_numbers: Map() }
  source.each_piece(part, piece => collector.read_piece(piece) catch _ { fail Refused {} })
  take collector.section
}

simd fn Collector.read_piece(edit self, piece: Piece) {
  var at: Size = 0
  while at < piece.end {
    ahead = piece.text[at..at + padding]
    if ahead[1] == 'p' {
      at = after_separations(piece, at)
    } else if @add_usual(ahead) is some(size) {
      at += size
    } else {
      line = piece.line(at)
      @add_any(line)
      at += line.size
    }
  }
}

// Returns where the next line starts that doesn't have a p as its second byte, as `apart` does. No
// antenna's line has one there, and the second pass checks the rest.
inline fn after_separations(piece: Piece, from: Size) -> Size {
  var at = from
  while at < piece.end {
    ahead = piece.text[at..at + padding]
    found = masks.bitmask_x64(k => (ahead[k] == '\n') & (ahead[k + 2] != 'p'))
    if found != 0 { return at + masks.first_set_bit(found) + 1 }
    at += 64
  }

  at
}

// Adds a short line's antenna, if its names are short and ASCII, with one space after each. Returns
// the line's size.
inline fn Collector.add_usual(edit self, line: [u8]) -> Size? {
  require line.size == padding

  newline = masks.first_set_bit(masks.bitmask_x64(k => line[k] == '\n'))
  stops = ~masks.bitmask_x64(k => '$' <= line[k] <= '~') & (u64.max_value() <<% keyword.size)
  name_end = masks.first_set_bit(stops)
  site_end = masks.first_set_bit(masks.clear_first_set_bit(stops))
  (name_size, site_size) = (name_end - keyword.size, site_end - name_end - 1)
  is_usual = line.starts_with(keyword)
    and (1 <= name_size <= short_size and line[name_end] == ' ')
    and (1 <= site_size <= short_size and line[site_end] == ' ')
    and site_end < newline < 64
  if not is_usual { return none }

  permit_number = @recent_permit_number(line[site_end + 1..], newline - site_end)
  name = Place.new(keyword.size, name_size).name_in(line)
  site = Place.new(name_end + 1, site_size).name_in(line)
  @section.add_short(name, site, permit_number)
  newline + 1
}

// The permit is the first `size` bytes of the text, counting its newline.
inline fn Collector.recent_permit_number(edit self, text: [u8], size: Int) -> u32 {
  require 1 <= size < 64, text.size >= 64

  opening = text.load_le64(0) <<% (8 * max(8 - size, 0))
  slot = Int(((opening +% u64(size)) *% 0x9e37_79b9_7f4a_7c15) >> (64 - recent_bits))
  same = masks.bitmask_x32(k => text[k] == @recent[slot].text[k])
  if masks.first_set_bit(~u64(same)) < size {
    @recent[slot].permit_number = @permit_number(text[..size])
    @recent[slot].text.copy_from(text[..32])
  }

  @recent[slot].permit_number
}

fn Collector.permit_number(edit self, text: [u8]) -> u32 {
  @permit_numbers.get(text) else {
    var reader = Reader.new(text)
    number = @section.add_permit(statements.read_permit(edit reader, "an antenna"))
    @permit_numbers.put(text, number)
    number
  }
}

fn Collector.add_any(edit self, line: [u8]) {
  var reader = Reader.new(line)
  if reader.next_word() is some(word) and word == "antenna" {
    (name, site) = statements.read_names(edit reader)
    @section.add(name, site, @permit_number(reader.rest_of_line()))
  }
}
