// Reads the antennas in one part of a network file.
import masks
import ./lines { Reader }
import ./names { Place, short_size }
import ./roster { Section }
import ./source { Piece, padding }
import ./statements

const keyword = "antenna "

// A permit's text, up to and including the newline, and then whatever followed it.
data Recent { text: [u8; 32] = [0; 32], permit_number: u32 = 0 }

const recent_bits = 5

// A permit is only parsed the first time that its text comes up. `recent` is a quick way to find
// most of them again.
pub type Collector {
  section: Section,
  permit_numbers: Map<List<u8>, u32>,
  recent: [Recent; 1 << recent_bits] = [Recent {}; 1 << recent_bits],
}

pub fn Collector.new() -> Collector { Collector { section: Section.new(), permit_numbers: Map() } }

pub fn Collector.finish(edit self) -> Section { replace(edit @section, Section.new()) }

// Adds the antennas whose lines start at these places.
pub simd fn Collector.add_lines(edit self, piece: Piece, starts: [Size]) {
  for number, at in starts {
    if starts.get(number + 8) is some(later) {
      piece.text.prefetch(later)
      piece.text.prefetch(later + 63)
    }

    if not @add_usual(piece.text[at..at + padding]) { @add_any(piece.line(at)) }
  }
}

// Returns false unless the line is short, and its names are short and ASCII, with a space after
// each.
inline fn Collector.add_usual(edit self, line: [u8]) -> Bool {
  require line.size == padding

  newline = masks.first_set_bit(masks.bitmask_x64(k => line[k] == '\n'))
  stops = ~masks.bitmask_x64(k => '$' <= line[k] <= '~') & (u64.max_value() <<% keyword.size)
  name_end = masks.first_set_bit(stops)
  site_end = masks.first_set_bit(masks.clear_first_set_bit(stops))
  (name_size, site_size) = (name_end - keyword.size, site_end - name_end - 1)
  is_usual = line.starts_with(keyword)
    and (1 <= name_size <= short_size and line[name_end] == ' ')
    and (1 <= site_size <= short_size and line[site_end] == ' ')
    and site_end < newline < 64
  if not is_usual { return false }

  permit_number = @recent_permit_number(line[site_end + 1..], newline - site_end)
  name = Place.new(keyword.size, name_size).name_in(line)
  site = Place.new(name_end + 1, site_size).name_in(line)
  @section.add_short(name, site, permit_number)
  true
}

// The permit is the first `size` bytes of the text, counting its newline.
inline fn Collector.recent_permit_number(edit self, text: [u8], size: Int) -> u32 {
  require 1 <= size < 64, text.size >= 64

  opening = text.load_le64(0) <<% (8 * max(8 - size, 0))
  slot = Int(((opening +% u64(size)) *% 0x9e37_79b9_7f4a_7c15) >> (64 - recent_bits))
  same = masks.bitmask_x32(k => text[k] == @recent[slot].text[k])
  if masks.first_set_bit(~u64(same)) < size {
    @recent[slot].permit_number = @permit_number(text[..size])
    @recent[slot].text.copy_from(text[..32])
  }

  @recent[slot].permit_number
}

fn Collector.permit_number(edit self, text: [u8]) -> u32 {
  @permit_numbers.get(text) else {
    var reader = Reader.new(text)
    number = @section.add_permit(statements.read_permit(edit reader, "an antenna"))
    @permit_numbers.put(text, number)
    number
  }
}

fn Collector.add_any(edit self, line: [u8]) {
  var reader = Reader.new(line)
  _ = reader.next_word()
  (name, site) = statements.read_names(edit reader)
  @section.add(name, site, @permit_number(reader.rest_of_line()))
}
