// The rules of NOTES.md, in the words that the claims use. Nothing here runs.
import ./channels { Channel, Gap }
import ./roster { Id, Roster }
import ./separations { Batch, Separation }
import ./tuning { Tuning }

// Rules 1 to 3.
pub spec fn is_safe(roster: Roster, separations: [Batch], tuned: Tuning) -> Bool {
  tuned.size() == roster.size()
    and (every id in 0..roster.size() { is_suited(roster, tuned, id) })
    and (every batch in separations { is_all_respected(batch, tuned) })
}

// A locked antenna is on its lock, and no antenna is on a channel that it isn't allowed.
pub spec fn is_suited(roster: Roster, tuned: Tuning, id: Int) -> Bool {
  number = roster.permit_numbers.get(id) else return false
  permit = roster.permits.get(number) else return false
  (if permit.lock is some(lock) { tuned.meaning(id) == Int(lock) })
    and (if tuned.meaning(id) is some(channel) { channels.includes(permit.allowed, channel) })
}

pub spec fn is_all_respected(batch: Batch, tuned: Tuning) -> Bool {
  every row in 0..batch.size { is_respected(batch.get(row), tuned) }
}

pub spec fn is_respected(separation: Separation, tuned: Tuning) -> Bool {
  separation.first < tuned.size()
    and separation.second < tuned.size()
    and if tuned.meaning(separation.first) is some(one)
        and tuned.meaning(separation.second) is some(other) {
          (one - other).abs() >= separation.gap
        }
}

// The network has this separation, with its antennas in either order.
pub spec fn is_stated(separations: [Batch], link: Separation) -> Bool {
  any batch in separations { is_in_batch(batch, link) }
}

pub spec fn is_in_batch(batch: Batch, link: Separation) -> Bool {
  any row in 0..batch.size { batch.get(row) == link or batch.get(row).swapped() == link }
}
