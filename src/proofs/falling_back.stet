// Why the fallback's plan keeps every rule: it only ever gives a free channel to an antenna that
// has none, so a channel that's taken stays taken.
part of fallback

spec fn is_blank(tuned: Tuning) -> Bool {
  every id: Int { tuned.meaning(id) is none }
}

spec fn links_everyone(audit: Audit, size: Int) -> Bool {
  size <= Id.max_value() + 1
    and (every id: Id {
      if id < size { audit.watches(id) }
    })
    and every link: Separation {
      if is_stated(audit.separations, link) {
        link.first != link.second and link.first < size and link.second < size
      }
    }
}

spec fn are_apart(separations: [Batch], tuned: Tuning) -> Bool {
  every link: Separation {
    if is_stated(separations, link) { rules.is_respected(link, tuned) }
  }
}

spec fn is_sound(roster: Roster, separations: [Batch], tuned: Tuning) -> Bool {
  tuned.size() == roster.size()
    and are_apart(separations, tuned)
    and every id in 0..roster.size() { rules.is_suited(roster, tuned, id) }
}

// The only antennas on the air are the locked ones below `end`, and none of those has been retuned.
spec fn has_locks(roster: Roster, pasts: Tuning, tuned: Tuning, end: Int) -> Bool {
  every id: Id {
    if id < end {
      tuned.meaning(id) == lock_of(roster, id)
        and rules.is_suited(roster, tuned, id)
        and (lock_of(roster, id) is none or not rules.is_retuned(pasts, tuned, id))
    } else {
      tuned.meaning(id) is none
    }
  }
}

// Nobody has a new channel, and each antenna below `end` has its old one unless that's taken.
spec fn has_kept(
  roster: Roster,
  separations: [Batch],
  pasts: Tuning,
  tuned: Tuning,
  end: Int,
) -> Bool {
  every id: Id {
    (tuned.meaning(id) is none or tuned.meaning(id) == standing(roster, pasts, id))
      and (lock_of(roster, id) is none or not rules.is_retuned(pasts, tuned, id))
      and if id < end and tuned.meaning(id) is none and standing(roster, pasts, id) is some(was) {
        is_taken(separations, tuned, id, was)
      }
  }
}

spec fn adds_to(before: Tuning, after: Tuning) -> Bool {
  every id: Id {
    before.meaning(id) is none or after.meaning(id) == before.meaning(id)
  }
}

spec fn is_served(roster: Roster, separations: [Batch], tuned: Tuning, antenna: Id) -> Bool {
  tuned.meaning(antenna) is not none or rules.has_no_room(roster, separations, tuned, antenna)
}

proof fn stated_both_ways(separations: [Batch]) {
  claim every link: Separation {
    is_stated(separations, link) == is_stated(separations, link.swapped())
  }
}

proof fn only_the_ruled_out_move(
  roster: Roster,
  separations: [Batch],
  pasts: Tuning,
  kept: Tuning,
  tuned: Tuning,
) {
  require has_kept(roster, separations, pasts, kept, roster.size()) and adds_to(kept, tuned)
  require is_sound(roster, separations, kept)
  claim rules.is_local(roster, separations, pasts, tuned)
}

// `seniors` has the channels once the working antennas have been served, and nobody else has.
proof fn nobody_gives_way(
  roster: Roster,
  separations: [Batch],
  pasts: Tuning,
  kept: Tuning,
  seniors: Tuning,
  tuned: Tuning,
) {
  require has_kept(roster, separations, pasts, kept, roster.size())
  require adds_to(kept, seniors) and adds_to(seniors, tuned)
  require every id: Id {
    seniors.meaning(id) is none or rules.is_senior(roster, pasts, id)
  }

  require every id: Id {
    pasts.meaning(id) is none or is_served(roster, separations, seniors, id)
  }

  claim rules.are_losses_forced(roster, separations, pasts, tuned)
}
