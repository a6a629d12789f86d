// Checks that a repair took nobody off the air for another antenna's sake.
import ./audit { Audit }
import ./blocking
import ./channels
import ./locality
import ./roster { Id, Roster }
import ./rules { is_retuned, is_senior }
import ./tuning { Tuning }

pub fn are_forced(
  roster: Roster,
  audit: Audit,
  pasts: Tuning,
  tuned: Tuning,
  retuned: [Id],
) -> Bool {
  proved require every id: Id { retuned.has(id) == is_retuned(pasts, tuned, id) }
  proved require every id in retuned { audit.watches(id) }
  claim result == rules.are_losses_forced(roster, audit.separations, pasts, tuned)

  silenced = retuned.filter(id => tuned.channel(id) is none)
  if silenced.is_empty() { return true }

  seniors = only_seniors(roster, pasts, tuned)
  silenced.all(id => {
    is_still_ruled_out(roster, audit, pasts, tuned, id)
      and blocking.lowest_free(roster, audit, seniors, id) is none
  })
}

fn is_still_ruled_out(
  roster: Roster,
  audit: Audit,
  pasts: Tuning,
  tuned: Tuning,
  antenna: Id,
) -> Bool {
  proved require audit.watches(antenna)
  claim result == rules.is_still_ruled_out(roster, audit.separations, pasts, tuned, antenna)

  was = pasts.channel(antenna) else return false
  not channels.has(roster.permit(antenna).allowed, was) or audit.links(antenna).any(link => {
    channels.is_within(was, locality.standing(roster, pasts, link.second), link.gap)
      and channels.is_within(was, tuned.channel(link.second), link.gap)
  })
}

fn only_seniors(roster: Roster, pasts: Tuning, tuned: Tuning) -> Tuning {
  claim every id: Id {
    result.meaning(id) == if is_senior(roster, pasts, id) { tuned.meaning(id) } else { none }
  }

  changed = tuned.changed_from(pasts)
  var seniors = copy tuned
  for at, antenna in changed {
    invariant every id: Id {
      is_dropped = changed[..at].has(id) and not is_senior(roster, pasts, id)
      seniors.meaning(id) == if is_dropped { none } else { tuned.meaning(id) }
    }

    if pasts.channel(antenna) is none and roster.permit(antenna).lock is none {
      seniors.set(antenna, :off)
    }
  }

  seniors
}
