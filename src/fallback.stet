// A plain method on one thread, which is proved to pass the check. It's only used if a bug makes
// the search's plan fail it. It moves nobody to make room, so it may leave more antennas out.
import ./audit { Audit }
import ./blocking
import ./channels { Channel }
import ./locality
import ./plan { Plan }
import ./roster { Id, Roster }
import ./rules { is_stated, is_taken, lock_of, standing }
import ./separations { Batch, Separation }
import ./tuning { Tuning }

part proofs/falling_back

pub fn plan(roster: Roster, separations: [Batch], pasts: read Tuning?) -> Plan? {
  claim if result is none { rules.locks_conflict(roster, separations, pasts) }
  claim if result is some(found) {
    found.roster == roster and found.audit.separations == separations and found.pasts == pasts
  }

  blank = Tuning.all_undecided(roster.size(), pasts?.base else roster.lowest_channel())
  earlier = if pasts is some(given) { given } else { blank }
  audit = link_everyone(separations, blank)
  var tuned = try on_locks(roster, audit, earlier, blank)
  keep_old_channels(roster, audit, earlier, edit tuned)
  spec kept = tuned

  // Antennas that were on the air come before added ones, and those before the already blocked.
  serve(roster, audit, earlier.on_air(), edit tuned)
  spec seniors = tuned
  serve(roster, audit, earlier.undecided(), edit tuned)
  serve(roster, audit, tuned.untuned(), edit tuned)

  prove rules.is_safe(roster, separations, tuned)
  prove rules.is_local(roster, separations, earlier, tuned) by {
    only_the_ruled_out_move(roster, separations, earlier, kept, tuned)
  }

  prove rules.are_losses_forced(roster, separations, earlier, tuned) by {
    nobody_gives_way(roster, separations, earlier, kept, seniors, tuned)
  }

  Plan.checked(roster, separations, pasts, tuned)
}

fn link_everyone(separations: [Batch], blank: Tuning) -> Audit {
  from separations
  proved require is_blank(blank)
  claim result.separations == separations and links_everyone(result, blank.size())

  audit = Audit.new(separations, blank, [])
  if not audit.is_respected { panic("unknown antennas were refused when they were read") }
  for id in 0..blank.size() {
    invariant id <= Id.max_value() + 1
    invariant every link: Separation {
      if link.first < id and is_stated(separations, link) { link.second != link.first }
    }

    antenna = Id(id)
    if audit.links(antenna).any(link => link.second == antenna) {
      panic("an antenna that's apart from itself was refused when it was read")
    }
  }

  audit
}

fn on_locks(roster: Roster, audit: Audit, pasts: Tuning, blank: Tuning) -> Tuning? {
  proved require links_everyone(audit, roster.size())
    and is_blank(blank)
    and blank.size() == roster.size()
  claim if result is some(tuned) {
    are_apart(audit.separations, tuned)
      and tuned.size() == roster.size()
      and has_locks(roster, pasts, tuned, roster.size())
  } else {
    rules.locks_conflict(roster, audit.separations, pasts)
  }

  var tuned = copy blank
  for id in 0..roster.size() {
    antenna = Id(id)
    lock = roster.permit(antenna).lock else continue
    if pasts.channel(antenna) is some(was) and was != lock { return none }
    if blocking.is_taken(audit, tuned, antenna, lock) { return none }
    put(audit, antenna, lock, edit tuned)
  }

  tuned
}

fn keep_old_channels(roster: Roster, audit: Audit, pasts: Tuning, edit tuned: Tuning) {
  proved require links_everyone(audit, roster.size()) and tuned.size() == roster.size()
  proved require are_apart(audit.separations, tuned)
    and has_locks(roster, pasts, tuned, roster.size())
  claim is_sound(roster, audit.separations, tuned)
  claim has_kept(roster, audit.separations, pasts, tuned, roster.size())

  for id in 0..roster.size() {
    antenna = Id(id)
    if tuned.channel(antenna) is not none { continue }
    was = locality.standing(roster, pasts, antenna) else continue
    if not blocking.is_taken(audit, tuned, antenna, was) { put(audit, antenna, was, edit tuned) }
  }
}

// Gives each of these antennas that has no channel its lowest free one.
fn serve(roster: Roster, audit: Audit, antennas: [Id], edit tuned: Tuning) {
  proved require links_everyone(audit, roster.size()) and is_sound(roster, audit.separations, tuned)
  claim is_sound(roster, audit.separations, tuned) and adds_to(old tuned, tuned)
  claim every id in antennas { is_served(roster, audit.separations, tuned, id) }
  claim every id: Id {
    antennas.has(id) or tuned.meaning(id) == (old tuned).meaning(id)
  }

  for antenna in antennas {
    if tuned.channel(antenna) is not none { continue }
    channel = blocking.lowest_free(roster, audit, tuned, antenna) else continue
    put(audit, antenna, channel, edit tuned)
  }
}

fn put(audit: Audit, antenna: Id, channel: Channel, edit tuned: Tuning) {
  proved require links_everyone(audit, tuned.size()) and are_apart(audit.separations, tuned)
  proved require tuned.meaning(antenna) is none
    and not is_taken(audit.separations, tuned, antenna, channel)
  claim are_apart(audit.separations, tuned) and tuned.size() == (old tuned).size()
  claim every id: Int {
    tuned.meaning(id) == if id == antenna { Int(channel) } else { (old tuned).meaning(id) }
  }

  claim every id: Id {
    every each: Channel {
      if is_taken(audit.separations, old tuned, id, each) {
        is_taken(audit.separations, tuned, id, each)
      }
    }
  }

  tuned.set(antenna, :on(channel))
  proof stated_both_ways(audit.separations)
}
