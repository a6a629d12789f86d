// Leaves out of a rollout the sites that crews can't reach.
import parallel
import ./channels { is_within }
import ./graph { Graph }
import ./lines { Mistake }
import ./roster { Id, Roster }
import ./rules
import ./staging
import ./tuning { Dial, Tuning }

// Returns the antennas at these sites. Fails with the first site that has none.
pub fn antennas_at(roster: Roster, sites: [Text]) -> List<Id> {
  claim if succeeds {
    every id: Id { result.has(id) == rules.is_skipped(roster, sites, id) }
  }

  claim if succeeds { result.is_empty() == sites.is_empty() }

  if sites.is_empty() { return [] }
  wanted = Set.of(sites.map(site => copy site.bytes))
  everyone = List.filled_by(roster.size(), id => Id(id))
  found = parallel.filter(everyone, id => wanted.has(roster.site_bytes(id)))

  known = Set.of(found.map(id => roster.site_bytes(id)))
  if sites.first_where(site => not known.has(site.bytes)) is some(site) {
    fail Mistake { message: "the network has no site named {site}" }
  }

  found
}

// Returns as much of the new plan as crews can put on the air. A skipped antenna stays as it was.
// So does each that waits for one that stays, since its job would put the two too close. And so
// does one that would only go off the air to make room for those, if it's fit to stay.
pub fn within_reach(
  roster: Roster,
  neighbors: Graph,
  before: Tuning,
  wanted: Tuning,
  skipped: [Id],
) -> Tuning {
  claim result.size() == wanted.size()
  claim every id in skipped { result.meaning(id) == before.meaning(id) }
  claim rules.is_on_the_way(before, result, wanted, not skipped.is_empty())

  if skipped.is_empty() { return wanted }
  waiters = staging.find_waits(neighbors, before, wanted).reversed()
  var reached = copy wanted

  // allow(slow-guard): it passes over the skipped antennas just once.
  for id in waiters.reachable(skipped.map(id => Int(id))) {
    reached.set(id, Dial.of(before.channel(id)))
  }

  // Keeping these on the air holds up nothing more, since all that waits for them is left already.
  spared = wanted.untuned().filter(id => {
    jobs = waiters.successors(id)
    not jobs.is_empty()
      and jobs.all(other => reached.channel(other) != wanted.channel(other))
      and is_fit_to_stay(roster, neighbors, before, id)
  })

  for id in spared { reached.set(id, Dial.of(before.channel(id))) }
  reached
}

// Returns true if the antenna's old channel is still allowed, and has no clash in the old plan.
fn is_fit_to_stay(roster: Roster, neighbors: Graph, before: Tuning, antenna: Id) -> Bool {
  was = before.channel(antenna) else return false
  channels.has(roster.permit(antenna).allowed, was)
    and not neighbors.links(antenna)
      .any(link => is_within(was, before.channel(link.neighbor), link.gap))
}
