// The rules of NOTES.md, in the words that the claims use. Nothing here runs.
import ./channels { Channel }
import ./roster { Id, Roster }
import ./separations { Batch, Separation }
import ./tuning { Tuning }

// Rules 1 to 3.
pub spec fn is_safe(roster: Roster, separations: [Batch], tuned: Tuning) -> Bool {
  tuned.size() == roster.size()
    and (every id in 0..roster.size() { is_suited(roster, tuned, id) })
    and (every batch in separations { is_all_respected(batch, tuned) })
}

// A locked antenna is on its lock, and no antenna is on a channel that it isn't allowed.
pub spec fn is_suited(roster: Roster, tuned: Tuning, id: Int) -> Bool {
  number = roster.permit_numbers.get(id) else return false
  permit = roster.permits.get(number) else return false
  (if permit.lock is some(lock) { tuned.meaning(id) == Int(lock) })
    and (if tuned.meaning(id) is some(channel) { channels.includes(permit.allowed, channel) })
}

pub spec fn is_all_respected(batch: Batch, tuned: Tuning) -> Bool {
  every row in 0..batch.size { is_respected(batch.get(row), tuned) }
}

pub spec fn is_respected(separation: Separation, tuned: Tuning) -> Bool {
  separation.first < tuned.size()
    and separation.second < tuned.size()
    and if tuned.meaning(separation.first) is some(one)
        and tuned.meaning(separation.second) is some(other) {
          (one - other).abs() >= separation.gap
        }
}

// The network has this separation, with its antennas in either order.
pub spec fn is_stated(separations: [Batch], link: Separation) -> Bool {
  any batch in separations { is_in_batch(batch, link) }
}

pub spec fn is_in_batch(batch: Batch, link: Separation) -> Bool {
  any row in 0..batch.size { batch.get(row) == link or batch.get(row).swapped() == link }
}

pub spec fn is_allowed(roster: Roster, antenna: Id, channel: Int) -> Bool {
  number = roster.permit_numbers.get(antenna) else return false
  permit = roster.permits.get(number) else return false
  channels.includes(permit.allowed, channel)
}

// A stated separation forbids the antenna this channel, while the neighbor is on `theirs`.
pub spec fn forbids(
  separations: [Batch],
  antenna: Id,
  channel: Int,
  neighbor: Id,
  theirs: Int?,
) -> Bool {
  any link: Separation {
    link.first == antenna
      and link.second == neighbor
      and is_stated(separations, link)
      and is_too_close(channel, theirs, link.gap)
  }
}

pub spec fn is_too_close(channel: Int, theirs: Int?, gap: Int) -> Bool {
  theirs is some(other) and (channel - other).abs() < gap
}

pub spec fn is_taken(separations: [Batch], tuned: Tuning, antenna: Id, channel: Int) -> Bool {
  any neighbor: Id {
    forbids(separations, antenna, channel, neighbor, tuned.meaning(neighbor))
  }
}

// Rule 4: an antenna is left without a channel only if every one of its channels is blocked.
pub spec fn is_complete(roster: Roster, separations: [Batch], tuned: Tuning) -> Bool {
  every antenna: Id {
    if antenna < roster.size() and tuned.meaning(antenna) is none {
      has_no_room(roster, separations, tuned, antenna)
    }
  }
}

pub spec fn has_no_room(roster: Roster, separations: [Batch], tuned: Tuning, antenna: Id) -> Bool {
  every channel: Channel {
    if is_allowed(roster, antenna, channel) { is_taken(separations, tuned, antenna, channel) }
  }
}

// A neighbor blocks an antenna if it rules out at least one of that antenna's allowed channels.
pub spec fn blocks(
  roster: Roster,
  separations: [Batch],
  tuned: Tuning,
  neighbor: Id,
  antenna: Id,
) -> Bool {
  any channel: Channel {
    is_allowed(roster, antenna, channel)
      and forbids(separations, antenna, channel, neighbor, tuned.meaning(neighbor))
  }
}
