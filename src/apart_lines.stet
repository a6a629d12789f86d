// The second pass over a network file, which reads the separations, and refuses unknown keywords.
import ./index { Index }
import ./lines { Refused }
import ./roster { Roster }
import ./separations { Batch, Packer, Separation }
import ./source { Part, Source }
import ./statements

pub fn read(source: Source, part: Part, roster: Roster, index: Index) -> List<Batch> {
  var packer = Packer {}
  source.each_piece(part, piece => {
    var reader = piece.reader()
    while reader.next_line() is some(keyword) {
      if keyword == "antenna" { continue }
      if keyword != "apart" { fail Refused {} }
      apart = statements.read_apart(edit reader) catch _ { fail Refused {} }
      first = index.find(apart.first, roster) else fail Refused {}
      second = index.find(apart.second, roster) else fail Refused {}
      if first == second { fail Refused {} }
      packer.push(Separation { first, second, gap: apart.gap })
    }
  })

  packer.finish()
}
