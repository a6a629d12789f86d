// A finished plan, and the check that it has to pass. The check reads the separations as the file
// stated them, and shares no code with the search, so a bug there can't get past it.
import parallel
import ./channels { Channel }
import ./separations { Batch, Rows, Separation }
import ./permit { Permit }
import ./roster { Id, Roster }

pub type Plan {
  pub readonly roster: read Roster,
  separations: [Batch],
  pub readonly tuned: [Channel?],
}
  claim is_safe(@roster, @separations, @tuned)

spec fn is_safe(roster: Roster, separations: [Batch], tuned: [Channel?]) -> Bool {
  tuned.size == roster.size()
    and (every id in 0..roster.size() { suits(roster.permit(Id(id)), tuned[id]) })
    and (every batch in separations { is_all_respected(batch, tuned) })
}

// A locked antenna is on its lock, and no antenna is on a channel that it isn't allowed.
spec fn suits(permit: Permit, tuned: Channel?) -> Bool {
  (if permit.lock is some(lock) { tuned == lock })
    and (if tuned is some(channel) { channels.includes(permit.allowed, channel) })
}

spec fn is_all_respected(batch: Batch, tuned: [Channel?]) -> Bool {
  every row in 0..batch.size { is_respected(batch.get(row), tuned) }
}

spec fn is_respected(separation: Separation, tuned: [Channel?]) -> Bool {
  separation.first < tuned.size
    and separation.second < tuned.size
    and if tuned[separation.first] is some(one) and tuned[separation.second] is some(other) {
      (Int(one) - Int(other)).abs() >= separation.gap
    }
}

// Returns none if these channels would break a separation, a lock or a list of allowed channels.
pub fn Plan.checked(roster: Roster, separations: [Batch], tuned: [Channel?]) -> Plan? {
  tested claim (result is not none) == is_safe(roster, separations, tuned)
  tested claim if result is some(plan) {
    plan.roster == roster and plan.separations == separations and plan.tuned == tuned
  }

  if tuned.size != roster.size() { return none }
  for id, channel in tuned {
    if is_mistuned(roster.permit(Id(id)), channel) { return none }
  }

  if parallel.find_where(separations, batch => has_broken(batch, tuned)) is not none { return none }
  Plan { roster, separations, tuned }
}

fn is_mistuned(permit: Permit, tuned: Channel?) -> Bool {
  claim result == not suits(permit, tuned)

  channel = tuned else return permit.lock is not none
  if permit.lock is some(lock) and lock != channel { return true }
  permit.allowed.all(span => channel < span.low or span.high < channel)
}

fn has_broken(batch: Batch, tuned: [Channel?]) -> Bool {
  tested claim result == not is_all_respected(batch, tuned)

  var rows = Rows {}
  batch.unpack(edit rows)
  for row in 0..rows.size {
    if is_broken(rows.get(row), tuned) { return true }
  }

  false
}

fn is_broken(separation: Separation, tuned: [Channel?]) -> Bool {
  claim result == not is_respected(separation, tuned)

  if max(separation.first, separation.second) >= tuned.size { return true }
  one = tuned[separation.first] else return false
  other = tuned[separation.second] else return false
  max(one, other) - min(one, other) < separation.gap
}

// The harm that separations are for: two antennas that interfere are never on the same channel.
pub proof fn neighbors_never_share_a_channel(plan: Plan) {
  claim every batch in plan.separations {
    every row in 0..batch.size {
      pair = batch.get(row)
      if pair.gap > 0 and plan.tuned[pair.first] is some(channel) {
        plan.tuned[pair.second] != channel
      }
    }
  }
}

// A locked antenna is never taken off the air to make room.
pub proof fn locked_antennas_stay_on_the_air(plan: Plan) {
  claim every id in 0..plan.roster.size() {
    if plan.roster.permit(Id(id)).lock is not none { plan.tuned[id] is not none }
  }
}
