// The first pass over a network file, which reads the antennas.
import ./lines { Reader, Refused }
import ./roster { Section }
import ./source { Part, Source }
import ./statements

// `permit_numbers` goes by the text that follows an antenna's site.
type Collector { section: Section, permit_numbers: Map<List<u8>, u32> }

pub fn read(source: Source, part: Part) -> Section {
  var collector = Collector { section: Section.new(), permit_numbers: Map() }
  source.each_piece(part, piece => {
    var reader = Reader.new(piece.text[..piece.end])
    while reader.next_line() is some(keyword) {
      if keyword == "antenna" {
        collector.add(edit reader) catch _ { fail Refused {} }
      }
    }
  })

  take collector.section
}

fn Collector.add(edit self, edit reader: Reader) {
  (name, site) = statements.read_names(edit reader)
  text = reader.rest_of_line()
  permit_number = @permit_numbers.get(text) else {
    number = @section.add_permit(statements.read_permit(edit reader, name))
    @permit_numbers.put(text, number)
    number
  }

  @section.add(name, site, permit_number)
}
