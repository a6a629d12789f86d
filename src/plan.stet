// A finished plan, and the check that it has to pass. The check reads the separations as the file
// stated them, and shares no code with the search, so a bug there can't get past it.
import parallel
import ./channels { Channel }
import ./separations { Batch, Rows, Separation, batch_size }
import ./tuning { Tuning, base_code, far_code }
import ./permit { Permit }
import ./roster { Id, Roster }

pub type Plan { pub readonly roster: read Roster, separations: [Batch], pub readonly tuned: Tuning }
  claim is_safe(@roster, @separations, @tuned)

spec fn is_safe(roster: Roster, separations: [Batch], tuned: Tuning) -> Bool {
  tuned.size() == roster.size()
    and (every id in 0..roster.size() { suits(roster.permit(Id(id)), tuned.channel(Id(id))) })
    and (every batch in separations { is_all_respected(batch, tuned) })
}

// A locked antenna is on its lock, and no antenna is on a channel that it isn't allowed.
spec fn suits(permit: Permit, tuned: Channel?) -> Bool {
  (if permit.lock is some(lock) { tuned == lock })
    and (if tuned is some(channel) { channels.includes(permit.allowed, channel) })
}

spec fn is_all_respected(batch: Batch, tuned: Tuning) -> Bool {
  every row in 0..batch.size { is_respected(batch.get(row), tuned) }
}

spec fn is_respected(separation: Separation, tuned: Tuning) -> Bool {
  separation.first < tuned.size()
    and separation.second < tuned.size()
    and if tuned.channel(separation.first) is some(one)
        and tuned.channel(separation.second) is some(other) {
          (Int(one) - Int(other)).abs() >= separation.gap
        }
}

// Returns none if these channels would break a separation, a lock or a list of allowed channels.
pub fn Plan.checked(roster: Roster, separations: [Batch], take tuned: Tuning) -> Plan? {
  tested claim (result is not none) == is_safe(roster, separations, tuned)
  tested claim if result is some(plan) {
    plan.roster == roster and plan.separations == separations and plan.tuned == tuned
  }

  if tuned.size() != roster.size() { return none }
  stretches = List.filled_by(roster.size().ceil_div(stretch_size), number => number * stretch_size)
  if parallel.map(stretches, start => has_mistuned(roster, tuned, start)).has(true) { return none }
  if parallel
      .filled_by(separations.size, at => {
        if separations.get(at + 1) is some(next) { next.prefetch() }
        has_broken(separations[at], tuned)
      })
      .has(true) {
    return none
  }

  Plan { roster, separations, tuned }
}

// How many antennas a thread checks at a time.
const stretch_size = 4096

fn has_mistuned(roster: Roster, tuned: Tuning, start: Size) -> Bool {
  for id in start..min(start + stretch_size, roster.size()) {
    if is_mistuned(roster.permit(Id(id)), tuned.channel(Id(id))) { return true }
  }

  false
}

fn is_mistuned(permit: Permit, tuned: Channel?) -> Bool {
  claim result == not suits(permit, tuned)

  channel = tuned else return permit.lock is not none
  if permit.lock is some(lock) and lock != channel { return true }
  permit.allowed.all(span => channel < span.low or span.high < channel)
}

simd fn has_broken(batch: Batch, tuned: Tuning) -> Bool {
  tested claim result == not is_all_respected(batch, tuned)

  var rows = Rows {}
  batch.unpack(edit rows)
  if are_plainly_apart(rows, tuned.codes) { return false }
  for row in 0..rows.size {
    if is_broken(rows.get(row), tuned) { return true }
  }

  false
}

// Returns true if the codes alone show that every row is respected. They differ as the channels do.
inline fn are_plainly_apart(rows: Rows, codes: [u8]) -> Bool {
  var ones = [u8(0); batch_size], others = [u8(0); batch_size]
  for row in 0..rows.size {
    ones[row] = codes.get(rows.firsts[row]) else return false
    others[row] = codes.get(rows.seconds[row]) else return false
  }

  var doubts: u32 = 0
  for row in 0..rows.size {
    (low, high) = (min(ones[row], others[row]), max(ones[row], others[row]))
    doubts |= u32((low >= base_code) & ((high == far_code) | (u32(high - low) < rows.gaps[row])))
  }

  doubts == 0
}

fn is_broken(separation: Separation, tuned: Tuning) -> Bool {
  claim result == not is_respected(separation, tuned)

  if max(separation.first, separation.second) >= tuned.size() { return true }
  one = tuned.channel(separation.first) else return false
  other = tuned.channel(separation.second) else return false
  max(one, other) - min(one, other) < separation.gap
}

// The harm that separations are for: two antennas that interfere are never on the same channel.
pub proof fn neighbors_never_share_a_channel(plan: Plan) {
  claim every batch in plan.separations {
    every row in 0..batch.size {
      pair = batch.get(row)
      if pair.gap > 0 and plan.tuned.channel(pair.first) is some(channel) {
        plan.tuned.channel(pair.second) != channel
      }
    }
  }
}

// A locked antenna is never taken off the air to make room.
pub proof fn locked_antennas_stay_on_the_air(plan: Plan) {
  claim every id in 0..plan.roster.size() {
    if plan.roster.permit(Id(id)).lock is not none { plan.tuned.channel(Id(id)) is not none }
  }
}
