// The antennas and their separations, as the network file states them.
import cores
import ./draft { Draft }
import ./index { Index }
import ./lines { Refused }
import ./network_lines
import ./proofreading
import ./roster { Id, Roster }
import ./separations { Batch }
import ./source { Source }

// A pair may have several separations, which all apply.
pub type Network {
  pub readonly roster: Roster,
  pub readonly separations: List<Batch>,
  index: Index?,
}

pub fn Network.find(self, name: [u8]) -> Id? {
  index = @index else panic("the index has been dropped")
  index.find(name, @roster)
}

// Frees the index's memory for the planner, which doesn't look up names.
pub fn Network.drop_index(edit self) { @index = none }

// Fails with the file's mistake.
pub fn Network.parse(file: [u8]) -> Network {
  Network.read(Source.of(file)) catch _ {
    proofreading.check_network(file)
    panic("a network was refused, but has no mistake")
  }
}

data Reading { roster: Roster = Roster.new(), drafts: List<Draft> = [] }

// Names are looked up last, since a separation may come before the antennas that it names.
pub fn Network.read(source: Source) -> Network fails Refused {
  var empty = Reading {}
  empty.roster.reserve(source.size)
  var reading = cores.fold(
    source.parts(),
    :in_order,
    empty,
    part => network_lines.read(source, part),
    (edit all, take found) => {
      (section, draft) = take found
      all.roster.append(section)
      all.drafts.push(draft)
    },
  )

  roster = take reading.roster
  index = Index.new(roster) else fail Refused {}
  reading.drafts.parallel_each((_, edit draft) => draft.resolve(roster, index))

  var separations = List<Batch>()
  separations.reserve(reading.drafts.sum(draft => draft.batches.size))
  for edit draft in reading.drafts { separations.append(draft.batches.take()) }
  Network { roster, separations, index }
}
