// Leaves out of a rollout the sites that crews can't reach.
import parallel
import ./lines { Mistake }
import ./roster { Id, Roster }
import ./rules

// Returns the antennas at these sites. Fails with the first site that has none.
pub fn antennas_at(roster: Roster, sites: [Text]) -> List<Id> {
  claim if succeeds {
    every id: Id { result.has(id) == rules.is_skipped(roster, sites, id) }
  }

  if sites.is_empty() { return [] }
  wanted = Set.of(sites.map(site => copy site.bytes))
  everyone = List.filled_by(roster.size(), id => Id(id))
  found = parallel.filter(everyone, id => wanted.has(roster.site_bytes(id)))

  known = Set.of(found.map(id => roster.site_bytes(id)))
  if sites.first_where(site => not known.has(site.bytes)) is some(site) {
    fail Mistake { message: "the network has no site named {site}" }
  }

  found
}
