// A finished plan, and the check that it has to pass. The check reads the separations as the file
// stated them, and uses neither the search's graph nor its windows of bits.
import parallel
import ./channels
import ./roster { Roster }
import ./separations { Batch, Rows, Separation, batch_size }
import ./tuning { Tuning, base_code, far_code }

pub type Plan { pub readonly roster: read Roster, separations: [Batch], pub readonly tuned: Tuning }
  claim is_safe(@roster, @separations, @tuned)

spec fn is_safe(roster: Roster, separations: [Batch], tuned: Tuning) -> Bool {
  tuned.size() == roster.size()
    and (every id in 0..roster.size() { is_suited(roster, tuned, id) })
    and (every batch in separations { is_all_respected(batch, tuned) })
}

// A locked antenna is on its lock, and no antenna is on a channel that it isn't allowed.
spec fn is_suited(roster: Roster, tuned: Tuning, id: Int) -> Bool {
  number = roster.permit_numbers.get(id) else return false
  permit = roster.permits.get(number) else return false
  (if permit.lock is some(lock) { tuned.meaning(id) == Int(lock) })
    and (if tuned.meaning(id) is some(channel) { channels.includes(permit.allowed, channel) })
}

spec fn is_all_respected(batch: Batch, tuned: Tuning) -> Bool {
  every row in 0..batch.size { is_respected(batch.get(row), tuned) }
}

spec fn is_respected(separation: Separation, tuned: Tuning) -> Bool {
  separation.first < tuned.size()
    and separation.second < tuned.size()
    and if tuned.meaning(separation.first) is some(one)
        and tuned.meaning(separation.second) is some(other) {
          (one - other).abs() >= separation.gap
        }
}

// Returns none if these channels would break a separation, a lock or a list of allowed channels.
pub fn Plan.checked(roster: Roster, separations: [Batch], take tuned: Tuning) -> Plan? {
  claim (result is not none) == is_safe(roster, separations, tuned)
  claim if result is some(plan) {
    plan.roster == roster and plan.separations == separations and plan.tuned == tuned
  }

  if tuned.size() != roster.size() { return none }
  if not all_suit(roster, tuned) or not all_respected(separations, tuned) { return none }
  Plan { roster, separations, tuned }
}

// How many antennas a thread checks at a time.
const stretch_size = 4096

fn all_suit(roster: Roster, tuned: Tuning) -> Bool {
  require tuned.size() == roster.size()
  claim result == every id in 0..roster.size() { is_suited(roster, tuned, id) }

  verdicts = parallel.filled_by(roster.size().ceil_div(stretch_size), stretch => {
    has_mistuned(roster, tuned, stretch)
  })

  prove every id in 0..roster.size() { verdicts[id / stretch_size] or is_suited(roster, tuned, id) }

  not verdicts.has(true)
}

fn has_mistuned(roster: Roster, tuned: Tuning, stretch: Size) -> Bool {
  require tuned.size() == roster.size()
  claim result == any id in 0..roster.size() {
    id / stretch_size == stretch and not is_suited(roster, tuned, id)
  }

  start = stretch * stretch_size
  for id in start..min(start + stretch_size, roster.size()) {
    if is_mistuned(roster, tuned, id) { return true }
  }

  false
}

inline fn is_mistuned(roster: Roster, tuned: Tuning, id: Size) -> Bool {
  claim result == not is_suited(roster, tuned, id)

  permit = roster.permit(id)
  channel = tuned.channel(id) else return permit.lock is not none
  if permit.lock is some(lock) and lock != channel { return true }
  permit.allowed.all(span => channel < span.low or span.high < channel)
}

fn all_respected(separations: [Batch], tuned: Tuning) -> Bool {
  claim result == every batch in separations { is_all_respected(batch, tuned) }

  verdicts = parallel.filled_by(separations.size, at => {
    if separations.get(at + 1) is some(next) { next.prefetch() }
    has_broken(separations[at], tuned)
  })

  not verdicts.has(true)
}

simd fn has_broken(batch: Batch, tuned: Tuning) -> Bool {
  claim result == not is_all_respected(batch, tuned)

  var rows = Rows {}
  batch.unpack(edit rows)
  if are_plainly_apart(rows, tuned.codes) { return false }
  for row in 0..rows.size {
    if is_broken(rows.get(row), tuned) { return true }
  }

  false
}

// Returns true if the codes alone show that every row is respected. They differ as the channels do.
inline fn are_plainly_apart(rows: Rows, codes: [u8]) -> Bool {
  var ones = [u8(0); batch_size], others = [u8(0); batch_size]
  for row in 0..rows.size {
    ones[row] = codes.get(rows.firsts[row]) else return false
    others[row] = codes.get(rows.seconds[row]) else return false
  }

  var doubts: u32 = 0
  for row in 0..rows.size {
    (low, high) = (min(ones[row], others[row]), max(ones[row], others[row]))
    doubts |= u32((low >= base_code) & ((high == far_code) | (u32(high - low) < rows.gaps[row])))
  }

  doubts == 0
}

fn is_broken(separation: Separation, tuned: Tuning) -> Bool {
  claim result == not is_respected(separation, tuned)

  if max(separation.first, separation.second) >= tuned.size() { return true }
  one = tuned.channel(separation.first) else return false
  other = tuned.channel(separation.second) else return false
  max(one, other) - min(one, other) < separation.gap
}

// The harm that separations are for: two antennas that interfere are never on the same channel.
pub proof fn neighbors_never_share_a_channel(plan: Plan) {
  claim every batch in plan.separations {
    every row in 0..batch.size {
      pair = batch.get(row)
      if pair.gap > 0 and plan.tuned.meaning(pair.first) is some(channel) {
        plan.tuned.meaning(pair.second) != channel
      }
    }
  }
}

// A locked antenna is never taken off the air to make room.
pub proof fn locked_antennas_stay_on_the_air(plan: Plan) {
  claim every id in 0..plan.roster.size() {
    if plan.roster.permits.get(plan.roster.permit_numbers[id]) is some(permit)
        and permit.lock is not none {
      plan.tuned.meaning(id) is not none
    }
  }
}
