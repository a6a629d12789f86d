// A finished plan, and the check that it has to pass.
import parallel
import ./audit { Audit }
import ./blocking
import ./channels { Channel }
import ./locality
import ./losses
import ./roster { Id, Roster }
import ./rules { blocks, is_complete, is_suited }
import ./separations { Batch, Separation }
import ./sieve { is_rising }
import ./tuning { Tuning }

// A repair's `pasts` has the old plan's channels.
pub type Plan {
  pub readonly roster: read Roster,
  pub readonly audit: Audit,
  pub readonly pasts: read Tuning?,
  pub readonly tuned: Tuning,
}
  claim rules.are_kept(@roster, @audit.separations, @pasts, @tuned)
  claim every id: Id {
    if id < @roster.size() and @tuned.meaning(id) is none { @audit.watches(id) }
  }

// Returns none if these channels would break a rule.
pub fn Plan.checked(
  roster: Roster,
  separations: [Batch],
  pasts: read Tuning?,
  take tuned: Tuning,
) -> Plan? {
  claim (result is not none) == rules.are_kept(roster, separations, pasts, tuned)
  claim if result is some(plan) {
    plan.roster == roster
      and plan.audit.separations == separations
      and plan.pasts == pasts
      and plan.tuned == tuned
  }

  if tuned.size() != roster.size() or not all_suit(roster, tuned) { return none }
  retuned = if pasts is some(earlier) { locality.retuned(earlier, tuned) } else { List<Id>() }
  audit = Audit.new(separations, tuned, retuned)
  if not audit.is_respected or not all_blocked(roster, audit, tuned) { return none }
  if pasts is some(earlier) {
    if not locality.is_local(roster, audit, earlier, tuned, retuned) { return none }
    if not losses.are_forced(roster, audit, earlier, tuned, retuned) { return none }
  }

  Plan { roster, audit, pasts, tuned }
}

// Returns the neighbors that block an antenna that has no channel.
pub fn Plan.blockers(self, antenna: Id) -> List<Id> {
  proved require antenna < @roster.size() and @tuned.meaning(antenna) is none
  claim is_rising(result)
  claim every neighbor: Id {
    result.has(neighbor) == blocks(@roster, @audit.separations, @tuned, neighbor, antenna)
  }

  blocking.blockers(@roster, @audit, @tuned, antenna)
}

fn all_blocked(roster: Roster, audit: Audit, tuned: Tuning) -> Bool {
  proved require tuned.size() == roster.size()
  proved require every id: Id {
    if id < roster.size() and tuned.meaning(id) is none { audit.watches(id) }
  }

  claim result == is_complete(roster, audit.separations, tuned)

  untuned = tuned.untuned()
  free = parallel.map(untuned, antenna => blocking.lowest_free(roster, audit, tuned, antenna))
  free.all(channel => channel is none)
}

// How many antennas a thread checks at a time.
const stretch_size = 4096

fn all_suit(roster: Roster, tuned: Tuning) -> Bool {
  require tuned.size() == roster.size()
  claim result == every id in 0..roster.size() { is_suited(roster, tuned, id) }

  verdicts = parallel.filled_by(roster.size().ceil_div(stretch_size), stretch => {
    has_mistuned(roster, tuned, stretch)
  })

  prove every id in 0..roster.size() { verdicts[id / stretch_size] or is_suited(roster, tuned, id) }

  not verdicts.has(true)
}

fn has_mistuned(roster: Roster, tuned: Tuning, stretch: Size) -> Bool {
  require tuned.size() == roster.size()
  claim result == any id in 0..roster.size() {
    id / stretch_size == stretch and not is_suited(roster, tuned, id)
  }

  start = stretch * stretch_size
  for id in start..min(start + stretch_size, roster.size()) {
    if is_mistuned(roster, tuned, id) { return true }
  }

  false
}

pub inline fn is_mistuned(roster: Roster, tuned: Tuning, id: Size) -> Bool {
  claim result == not is_suited(roster, tuned, id)

  permit = roster.permit(id)
  channel = tuned.channel(id) else return permit.lock is not none
  if permit.lock is some(lock) and lock != channel { return true }
  permit.allowed.all(span => channel < span.low or span.high < channel)
}

// The harm that separations are for: two antennas that interfere are never on the same channel.
pub proof fn neighbors_never_share_a_channel(plan: Plan) {
  claim every batch in plan.audit.separations {
    every row in 0..batch.size {
      pair = batch.get(row)
      if pair.gap > 0 and plan.tuned.meaning(pair.first) is some(channel) {
        plan.tuned.meaning(pair.second) != channel
      }
    }
  }
}

// A locked antenna is never taken off the air to make room.
pub proof fn locked_antennas_stay_on_the_air(plan: Plan) {
  claim every id in 0..plan.roster.size() {
    if plan.roster.permits.get(plan.roster.permit_numbers[id]) is some(permit)
        and permit.lock is not none {
      plan.tuned.meaning(id) is not none
    }
  }
}

// Adding unlocked antennas to a plan that was sound takes nobody off the air, and only retunes
// their neighbors.
pub proof fn a_new_tower_silences_nobody(plan: Plan, pasts: Tuning, antenna: Id) {
  require plan.pasts == pasts
  require every id: Id {
    if rules.lock_of(plan.roster, id) is some(lock) { pasts.meaning(id) == lock }
  }

  require every id: Id {
    if pasts.meaning(id) is some(was) { rules.is_allowed(plan.roster, id, was) }
  }

  require every batch in plan.audit.separations { rules.is_all_respected(batch, pasts) }
  claim if pasts.meaning(antenna) is not none { plan.tuned.meaning(antenna) is not none }
  claim if rules.is_retuned(pasts, plan.tuned, antenna) {
    any link: Separation {
      link.first == antenna
        and rules.is_added(pasts, link.second)
        and rules.is_stated(plan.audit.separations, link)
    }
  }

  prove every id: Id {
    not rules.is_ruled_out(plan.roster, plan.audit.separations, pasts, id)
  }
}

// However the network has changed, nobody is told to switch an antenna off when all that blocks it
// is new, unlocked antennas.
pub proof fn new_antennas_alone_silence_nobody(
  plan: Plan,
  pasts: Tuning,
  antenna: Id,
  channel: Channel,
) {
  require plan.pasts == pasts and pasts.meaning(antenna) is not none
  require rules.is_allowed(plan.roster, antenna, channel)
  require every neighbor: Id {
    if blocks(plan.roster, plan.audit.separations, plan.tuned, neighbor, antenna) {
      rules.is_added(pasts, neighbor) and rules.lock_of(plan.roster, neighbor) is none
    }
  }

  claim plan.tuned.meaning(antenna) is not none
}
