// A finished plan, and the check that it has to pass. The check reads the separations as the file
// stated them, and uses neither the search's graph nor its windows of bits.
import parallel
import ./audit { Audit }
import ./roster { Roster }
import ./rules { is_safe, is_suited }
import ./separations { Batch }
import ./tuning { Tuning }

pub type Plan { pub readonly roster: read Roster, separations: [Batch], pub readonly tuned: Tuning }
  claim is_safe(@roster, @separations, @tuned)

// Returns none if these channels would break a separation, a lock or a list of allowed channels.
pub fn Plan.checked(roster: Roster, separations: [Batch], take tuned: Tuning) -> Plan? {
  claim (result is not none) == is_safe(roster, separations, tuned)
  claim if result is some(plan) {
    plan.roster == roster and plan.separations == separations and plan.tuned == tuned
  }

  if tuned.size() != roster.size() { return none }
  if not all_suit(roster, tuned) or not Audit.new(separations, tuned, []).is_respected {
    return none
  }

  Plan { roster, separations, tuned }
}

// How many antennas a thread checks at a time.
const stretch_size = 4096

fn all_suit(roster: Roster, tuned: Tuning) -> Bool {
  require tuned.size() == roster.size()
  claim result == every id in 0..roster.size() { is_suited(roster, tuned, id) }

  verdicts = parallel.filled_by(roster.size().ceil_div(stretch_size), stretch => {
    has_mistuned(roster, tuned, stretch)
  })

  prove every id in 0..roster.size() { verdicts[id / stretch_size] or is_suited(roster, tuned, id) }

  not verdicts.has(true)
}

fn has_mistuned(roster: Roster, tuned: Tuning, stretch: Size) -> Bool {
  require tuned.size() == roster.size()
  claim result == any id in 0..roster.size() {
    id / stretch_size == stretch and not is_suited(roster, tuned, id)
  }

  start = stretch * stretch_size
  for id in start..min(start + stretch_size, roster.size()) {
    if is_mistuned(roster, tuned, id) { return true }
  }

  false
}

inline fn is_mistuned(roster: Roster, tuned: Tuning, id: Size) -> Bool {
  claim result == not is_suited(roster, tuned, id)

  permit = roster.permit(id)
  channel = tuned.channel(id) else return permit.lock is not none
  if permit.lock is some(lock) and lock != channel { return true }
  permit.allowed.all(span => channel < span.low or span.high < channel)
}

// The harm that separations are for: two antennas that interfere are never on the same channel.
pub proof fn neighbors_never_share_a_channel(plan: Plan) {
  claim every batch in plan.separations {
    every row in 0..batch.size {
      pair = batch.get(row)
      if pair.gap > 0 and plan.tuned.meaning(pair.first) is some(channel) {
        plan.tuned.meaning(pair.second) != channel
      }
    }
  }
}

// A locked antenna is never taken off the air to make room.
pub proof fn locked_antennas_stay_on_the_air(plan: Plan) {
  claim every id in 0..plan.roster.size() {
    if plan.roster.permits.get(plan.roster.permit_numbers[id]) is some(permit)
        and permit.lock is not none {
      plan.tuned.meaning(id) is not none
    }
  }
}
