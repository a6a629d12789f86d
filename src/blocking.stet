// What's in an antenna's way, worked out from the separations as the file stated them.
import ./audit { Audit }
import ./channels { Channel, Span }
import ./roster { Id, Roster }
import ./rules { blocks, has_no_room, is_allowed, is_too_close }
import ./separations { Separation }
import ./sieve { is_rising }
import ./tuning { Tuning }

pub fn is_taken(audit: Audit, tuned: Tuning, antenna: Id, channel: Channel) -> Bool {
  proved require audit.watches(antenna)
  claim result == rules.is_taken(audit.separations, tuned, antenna, channel)

  audit.links(antenna)
    .any(link => channels.is_within(channel, tuned.channel(link.second), link.gap))
}

pub fn lowest_free(roster: Roster, audit: Audit, tuned: Tuning, antenna: Id) -> Channel? {
  proved require audit.watches(antenna)
  claim (result is none) == has_no_room(roster, audit.separations, tuned, antenna)
  claim if result is some(channel) {
    is_allowed(roster, antenna, channel)
      and not rules.is_taken(audit.separations, tuned, antenna, channel)
  }

  links = audit.links(antenna)
  var taken = List<Span>()
  taken.reserve(links.size)
  for at, link in links {
    invariant every channel: Channel {
      channels.includes(taken, channel)
        == any done in links[..at] { is_too_close(channel, tuned.meaning(done.second), done.gap) }
    }

    if ruled_out(link, tuned) is some(span) { taken.push(span) }
  }

  prove every channel: Channel {
    channels.includes(taken, channel) == rules.is_taken(audit.separations, tuned, antenna, channel)
  }

  channels.lowest_without(roster.permit(antenna).allowed, edit taken)
}

// Returns the neighbors that block the antenna, once each and in the network's order.
pub fn blockers(roster: Roster, audit: Audit, tuned: Tuning, antenna: Id) -> List<Id> {
  proved require audit.watches(antenna)
  claim is_rising(result)
  claim every neighbor: Id {
    result.has(neighbor) == blocks(roster, audit.separations, tuned, neighbor, antenna)
  }

  (links, allowed) = (audit.links(antenna), roster.permit(antenna).allowed[..])
  var found = List<Id>()
  found.reserve(links.size)
  for at, link in links {
    invariant every neighbor: Id {
      found.has(neighbor) == any done in links[..at] {
        done.second == neighbor and is_in_the_way(done, tuned, allowed)
      }
    }

    if takes_any(link, tuned, allowed) {
      roster.prefetch_name(link.second)
      found.push(link.second)
    }
  }

  found.sort()
  found.dedup()
  found
}

spec fn is_in_the_way(link: Separation, tuned: Tuning, allowed: [Span]) -> Bool {
  any channel: Channel {
    channels.includes(allowed, channel)
      and is_too_close(channel, tuned.meaning(link.second), link.gap)
  }
}

inline fn takes_any(link: Separation, tuned: Tuning, allowed: [Span]) -> Bool {
  proved require channels.is_set(allowed)
  claim result == is_in_the_way(link, tuned, allowed)

  span = ruled_out(link, tuned) else return false
  channels.overlaps(allowed, span)
}

// Returns the channels that the link's second antenna rules out for its first.
inline fn ruled_out(link: Separation, tuned: Tuning) -> Span? {
  claim every channel: Channel {
    (result is some(span) and span.low <= channel <= span.high)
      == is_too_close(channel, tuned.meaning(link.second), link.gap)
  }

  if link.gap == 0 { return none }
  channels.too_close_to(try tuned.channel(link.second), link.gap)
}
