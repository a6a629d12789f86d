// The antennas and their separations, as the network file states them.
import parallel
import ./channels { Gap }
import ./index { Index }
import ./lines { Reader }
import ./proofreading
import ./roster { Id, Roster, Section }
import ./statements

pub data Separation { first: Id, second: Id, gap: Gap }

// A pair may have several separations, which all apply.
pub type Network {
  pub readonly roster: Roster,
  pub readonly separations: List<Separation>,
  index: Index,
}

pub fn Network.find(self, name: [u8]) -> Id? { @index.find(name, @roster) }

pub fn Network.parse(file: [u8]) -> Network {
  read_network(file) catch _ {
    proofreading.check_network(file)
    panic("a network was refused, but has no mistake")
  }
}

// Reads the file twice, since a separation may come before the antennas that it names.
fn read_network(file: [u8]) -> Network {
  pieces = lines.pieces(file)
  var roster = Roster.new()
  for section in take parallel.map(pieces, piece => read_antennas(piece)) { roster.append(section) }

  index = Index.new(roster) else fail lines.Refused {}
  separations = parallel.map(pieces, piece => read_separations(piece, roster, index)).flatten()
  Network { roster, separations, index }
}

fn read_antennas(take reader: Reader) -> Section {
  var section = Section.new(), permit_numbers = Map<[u8], u32>()
  while reader.next_line() is some(keyword) {
    if keyword == "apart" { continue }
    if keyword != "antenna" { fail lines.Refused {} }
    (name, site) = statements.read_names(edit reader)
    permit_number = permit_numbers.get_or_insert_by(reader.rest_of_line(), () => {
      section.add_permit(statements.read_permit(edit reader, name))
    })

    section.add(name, site, permit_number)
  }

  section
}

fn read_separations(take reader: Reader, roster: Roster, index: Index) -> List<Separation> {
  var separations = List<Separation>()
  while reader.next_line() is some(keyword) {
    if keyword != "apart" { continue }
    apart = statements.read_apart(edit reader)
    first = index.find(apart.first, roster) else fail lines.Refused {}
    second = index.find(apart.second, roster) else fail lines.Refused {}
    if first == second { fail lines.Refused {} }
    separations.push(Separation { first, second, gap: apart.gap })
  }

  separations
}
