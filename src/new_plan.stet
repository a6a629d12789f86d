// Checks the plan that a rollout leads to, which may have been edited by hand.
import parallel
import ./audit { is_broken }
import ./lines { Mistake }
import ./network { Network }
import ./plan_file { PlanFile }
import ./plan { is_mistuned }
import ./roster { Id, Roster }
import ./rules
import ./separations { Batch, Separation }
import ./tuning { Tuning }

// Fails with the plan's mistake.
pub fn check(new: PlanFile, network: Network) {
  require new.dials.size() == network.roster.size()
  claim succeeds
    == (new.unknown.is_empty()
      and not new.dials.codes.has(tuning.undecided_code)
      and rules.is_safe(network.roster, network.separations, new.dials))

  (roster, tuned) = (network.roster, new.dials)
  if not new.unknown.is_empty() {
    name = new.unknown.key_at(0).utf8_lossy()
    fail Mistake { message: "the network has no antenna named {name}" }
  }

  if tuned.codes.find(tuning.undecided_code) is some(id) {
    fail Mistake { message: "antenna {roster.name_text(Id(id))} isn't listed" }
  }

  for id in 0..roster.size() {
    if is_mistuned(roster, tuned, id) { fail mistuned(roster, tuned, Id(id)) }
  }

  for found in parallel.map(network.separations, batch => first_broken(batch, tuned)) {
    if found is some(separation) { fail too_close(roster, separation) }
  }
}

fn first_broken(batch: Batch, tuned: Tuning) -> Separation? {
  claim (result is none) == rules.is_all_respected(batch, tuned)

  for row in 0..batch.size {
    if is_broken(batch.get(row), tuned) { return batch.get(row) }
  }

  none
}

fn mistuned(roster: Roster, tuned: Tuning, antenna: Id) -> Mistake {
  name = roster.name_text(antenna)
  state = if tuned.channel(antenna) is some(channel) { "on channel {channel}" } else { "blocked" }
  reason = if roster.permit(antenna).lock is some(lock) {
    "is locked to {lock}"
  } else {
    "isn't allowed it"
  }

  Mistake { message: "{name} is {state} here, but {reason}" }
}

fn too_close(roster: Roster, separation: Separation) -> Mistake {
  names = "{roster.name_text(separation.first)} and {roster.name_text(separation.second)}"
  Mistake { message: "{names} aren't {separation.gap} apart here" }
}
