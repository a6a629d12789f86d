// The antennas and their separations, as the network file states them.
import cores
import ./antenna_lines
import ./apart_lines
import ./index { Index }
import ./lines { Refused }
import ./proofreading
import ./roster { Id, Roster }
import ./separations { Batch }
import ./source { Source }

// A pair may have several separations, which all apply.
pub type Network {
  pub readonly roster: Roster,
  pub readonly separations: List<Batch>,
  index: Index,
}

pub fn Network.find(self, name: [u8]) -> Id? { @index.find(name, @roster) }

// Fails with the file's mistake.
pub fn Network.parse(file: [u8]) -> Network {
  Network.read(Source.of(file)) catch _ {
    proofreading.check_network(file)
    panic("a network was refused, but has no mistake")
  }
}

// Reads the file twice, since a separation may come before the antennas that it names.
pub fn Network.read(source: Source) -> Network fails Refused {
  parts = source.parts()
  roster = cores.fold(
    parts,
    :in_order,
    Roster.new(),
    part => antenna_lines.read(source, part),
    (edit all, take section) => all.append(section),
  )

  index = Index.new(roster) else fail Refused {}
  var separations = List<Batch>()
  for batches in take cores.map(parts, part => apart_lines.read(source, part, roster, index)) {
    separations.append(batches)
  }

  Network { roster, separations, index }
}
