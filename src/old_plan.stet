// Reads a plan file back, to repair it.
import parallel
import ./channels { Channel }
import ./lines { Mistake, Reader }
import ./network { Network }
import ./roster { Id }

// What the old plan says of an antenna. One that it doesn't mention has been added since.
pub type Past = added | blocked | on(Channel)

pub fn Past.channel(self) -> Channel? {
  if self is :on(channel) { channel } else { none }
}

// `removed` counts the old plan's antennas that are no longer in the network.
pub data OldPlan { pasts: List<Past>, removed: Int }

type Entry = antenna(Id, Past) | removed | end

pub fn OldPlan.parse(file: [u8], network: Network) -> OldPlan {
  var plan = OldPlan { pasts: List.filled(network.roster.size(), Past.added), removed: 0 }
  var has_ended = false
  for entries in parallel.map(lines.pieces(file), piece => read_entries(piece, network)) {
    for entry in entries {
      if has_ended {
        fail Mistake { message: "the plan goes on after its 'end' line" }
      }

      match entry {
        :antenna(id, past) => if replace(edit plan.pasts[id], past) is not :added {
          fail Mistake { message: "antenna {network.roster.name_text(id)} is listed twice" }
        }
        :removed => plan.removed += 1
        :end => has_ended = true
      }
    }
  }

  // Without this, every antenna after the cut would count as added, and might get a new channel.
  if not has_ended {
    fail Mistake { message: "the plan has no 'end' line, so it may be cut short" }
  }

  plan
}

fn read_entries(take reader: Reader, network: Network) -> List<Entry> {
  var entries = List<Entry>()
  while reader.next_line() is some(keyword) {
    if keyword == "channel" {
      entries.push(read_channel(edit reader, network))
    } else if keyword == "blocked" {
      found = network.find(reader.word("an antenna's name"))
      entries.push(if found is some(id) { :antenna(id, :blocked) } else { :removed })
    } else if keyword == "end" {
      reader.finish_line()
      entries.push(:end)
    } else if keyword != "revisit" {
      fail reader.unexpected(keyword, "'channel', 'blocked', 'revisit' or 'end'")
    }
  }

  entries
}

// channel NAME CHANNEL
fn read_channel(edit reader: Reader, network: Network) -> Entry {
  name = reader.word("an antenna's name")
  channel = reader.number("a channel")
  reader.finish_line()
  id = network.find(name) else return :removed
  if network.roster.permit(id).lock is some(lock) and lock != channel {
    fail reader.mistake("{name.utf8_lossy()} is on channel {channel} here, but is locked to {lock}")
  }

  :antenna(id, :on(channel))
}
