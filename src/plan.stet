// A finished plan, and the check that it has to pass. The check reads the separations as the file
// stated them, and shares no code with the search, so a bug there can't get past it.
import parallel
import ./channels { Channel }
import ./network { Antenna, Separation }

pub type Plan {
  pub readonly antennas: [Antenna],
  separations: [Separation],
  pub readonly tuned: [Channel?],
}
  claim is_safe(@antennas, @separations, @tuned)

spec fn is_safe(antennas: [Antenna], separations: [Separation], tuned: [Channel?]) -> Bool {
  tuned.size == antennas.size
    and (every id in 0..antennas.size { suits(antennas[id], tuned[id]) })
    and (every separation in separations { is_respected(separation, tuned) })
}

// A locked antenna is on its lock, and no antenna is on a channel that it isn't allowed.
spec fn suits(antenna: Antenna, tuned: Channel?) -> Bool {
  (if antenna.lock is some(lock) { tuned == lock })
    and (if tuned is some(channel) { channels.includes(antenna.allowed, channel) })
}

spec fn is_respected(separation: Separation, tuned: [Channel?]) -> Bool {
  separation.first < tuned.size
    and separation.second < tuned.size
    and if tuned[separation.first] is some(one) and tuned[separation.second] is some(other) {
      (Int(one) - Int(other)).abs() >= separation.gap
    }
}

// Returns none if these channels would break a separation, a lock or a list of allowed channels.
pub fn Plan.checked(antennas: [Antenna], separations: [Separation], tuned: [Channel?]) -> Plan? {
  claim (result is not none) == is_safe(antennas, separations, tuned)
  claim if result is some(plan) {
    plan.antennas == antennas and plan.separations == separations and plan.tuned == tuned
  }

  if tuned.size != antennas.size { return none }
  for id, antenna in antennas {
    if is_mistuned(antenna, tuned[id]) { return none }
  }

  if parallel.find_where(separations, each => is_broken(each, tuned)) is not none { return none }
  Plan { antennas, separations, tuned }
}

fn is_mistuned(antenna: Antenna, tuned: Channel?) -> Bool {
  claim result == not suits(antenna, tuned)

  channel = tuned else return antenna.lock is not none
  if antenna.lock is some(lock) and lock != channel { return true }
  antenna.allowed.all(span => channel < span.low or span.high < channel)
}

fn is_broken(separation: Separation, tuned: [Channel?]) -> Bool {
  claim result == not is_respected(separation, tuned)

  if max(separation.first, separation.second) >= tuned.size { return true }
  one = tuned[separation.first] else return false
  other = tuned[separation.second] else return false
  max(one, other) - min(one, other) < separation.gap
}

// The harm that separations are for: two antennas that interfere are never on the same channel.
pub proof fn neighbors_never_share_a_channel(plan: Plan) {
  claim every pair in plan.separations {
    if pair.gap > 0 and plan.tuned[pair.first] is some(channel) {
      plan.tuned[pair.second] != channel
    }
  }
}

// A locked antenna is never taken off the air to make room.
pub proof fn locked_antennas_stay_on_the_air(plan: Plan) {
  claim every id in 0..plan.antennas.size {
    if plan.antennas[id].lock is not none { plan.tuned[id] is not none }
  }
}
