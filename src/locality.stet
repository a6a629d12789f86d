// Checks that a repair had a reason for each retune, from the separations as the file stated them.
import ./audit { Audit }
import ./blocking
import ./channels { Channel }
import ./roster { Id, Roster }
import ./rules { is_retuned, is_stated }
import ./separations { Separation }
import ./tuning { Tuning, undecided_code }

pub fn retuned(pasts: Tuning, tuned: Tuning) -> List<Id> {
  claim every id: Id { result.has(id) == is_retuned(pasts, tuned, id) }

  tuned.changed_from(pasts).filter(id => pasts.channel(id) is not none)
}

pub fn is_local(
  roster: Roster,
  audit: Audit,
  pasts: Tuning,
  tuned: Tuning,
  antennas: [Id],
) -> Bool {
  proved require every id: Id { antennas.has(id) == is_retuned(pasts, tuned, id) }
  proved require every id in antennas { audit.watches(id) }
  claim result == rules.is_local(roster, audit.separations, pasts, tuned)

  // Most have moved for an added neighbor. The rest take another pass over the separations.
  var others = List<Id>()
  for at, id in antennas {
    invariant every other in others { antennas.has(other) }
    invariant every done in antennas[..at] {
      rules.cant_go_back(roster, audit.separations, pasts, tuned, done)
        and (others.has(done) or rules.has_reason(roster, audit.separations, pasts, tuned, done))
    }

    if not cant_go_back(roster, audit, pasts, tuned, id) { return false }
    if not has_moved_for(audit, tuned, id, other => pasts.codes.get(other) == undecided_code) {
      others.push(id)
    }
  }

  others.is_empty() or all_have_reasons(roster, audit, pasts, tuned, others)
}

fn all_have_reasons(
  roster: Roster,
  audit: Audit,
  pasts: Tuning,
  tuned: Tuning,
  antennas: [Id],
) -> Bool {
  proved require every id in antennas { audit.watches(id) }
  claim result == every id in antennas {
    rules.has_reason(roster, audit.separations, pasts, tuned, id)
  }

  ruled_out = ruled_out_near(roster, audit, pasts, tuned, antennas)
  for at, id in antennas {
    invariant every done in antennas[..at] {
      rules.has_reason(roster, audit.separations, pasts, tuned, done)
    }

    is_excused = ruled_out.has(id) or has_moved_for(audit, tuned, id, other => {
      ruled_out.has(other) or pasts.codes.get(other) == undecided_code
    })

    if not is_excused { return false }
  }

  true
}

fn cant_go_back(roster: Roster, audit: Audit, pasts: Tuning, tuned: Tuning, antenna: Id) -> Bool {
  proved require audit.watches(antenna)
  claim result == rules.cant_go_back(roster, audit.separations, pasts, tuned, antenna)

  (permit, some(was)) = (roster.permit(antenna), pasts.channel(antenna)) else return false
  permit.lock is none
    and (not channels.has(permit.allowed, was) or blocking.is_taken(audit, tuned, antenna, was))
}

// Returns true if the antenna is on the air, and has a neighbor that passes the test.
inline fn has_moved_for(audit: Audit, tuned: Tuning, antenna: Id, test: fn(Id) -> Bool) -> Bool {
  proved require audit.watches(antenna)
  claim result
    == (tuned.meaning(antenna) is not none and any link: Separation {
      link.first == antenna
        and link.gap > 0
        and is_stated(audit.separations, link)
        and test(link.second)
    })

  tuned.channel(antenna) is not none
    and audit.links(antenna).any(link => link.gap > 0 and test(link.second))
}

// Returns those of the antennas and their neighbors whose old channels the network rules out.
fn ruled_out_near(
  roster: Roster,
  audit: Audit,
  pasts: Tuning,
  tuned: Tuning,
  antennas: [Id],
) -> Set<Id> {
  proved require every id in antennas { audit.watches(id) }
  claim every id: Id {
    if result.has(id) { rules.is_ruled_out(roster, audit.separations, pasts, id) }
  }

  claim every id: Id {
    if is_near(audit, antennas, id) and rules.is_ruled_out(roster, audit.separations, pasts, id) {
      result.has(id)
    }
  }

  var near = List<Id>()
  for at, antenna in antennas {
    invariant every id: Id {
      if is_near(audit, antennas[..at], id) { near.has(id) }
    }

    near.push(antenna)
    near.append(audit.links(antenna).map(link => link.second))
  }

  near.sort()
  near.dedup()
  wider = Audit.new(audit.separations, tuned, near)
  var found = Set<Id>()
  for at, antenna in near {
    invariant every id: Id {
      found.has(id)
        == (near[..at].has(id) and rules.is_ruled_out(roster, audit.separations, pasts, id))
    }

    if is_ruled_out(roster, wider, pasts, antenna) { found.add(antenna) }
  }

  found
}

spec fn is_near(audit: Audit, antennas: [Id], id: Id) -> Bool {
  antennas.has(id) or any link: Separation {
    antennas.has(link.first) and link.second == id and is_stated(audit.separations, link)
  }
}

fn is_ruled_out(roster: Roster, audit: Audit, pasts: Tuning, antenna: Id) -> Bool {
  proved require audit.watches(antenna)
  claim result == rules.is_ruled_out(roster, audit.separations, pasts, antenna)

  was = pasts.channel(antenna) else return false
  not channels.has(roster.permit(antenna).allowed, was)
    or audit.links(antenna)
      .any(link => channels.is_within(was, standing(roster, pasts, link.second), link.gap))
}

pub fn standing(roster: Roster, pasts: Tuning, antenna: Id) -> Channel? {
  claim rules.standing(roster, pasts, antenna)
    == if result is some(channel) { Int(channel) } else { none }

  permit = roster.permit(antenna)
  if permit.lock is some(lock) { return lock }
  was = try pasts.channel(antenna)
  if channels.has(permit.allowed, was) { was } else { none }
}
