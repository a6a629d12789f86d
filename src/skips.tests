import ./network { Network }
import ./plan_file { PlanFile }
import ./plain_rollout
import ./samples { Change }

const scattered = """
  antenna a-1 hill 1
  antenna a-2 hill 1
  antenna a-3 hill-top 1
  antenna b a-site-with-a-long-name 1
  antenna c hill 1
  antenna d é 1
  """

fn found_at(sites: [Text]) -> Text {
  roster = Network.parse(scattered).roster
  antennas = antennas_at(roster, sites) catch mistake { return mistake.message }
  antennas.map(id => roster.name_text(id)).join(" ")
}

test found_at {
  []                                => ""
  ["hill"]                          => "a-1 a-2 c"
  ["é", "hill-top", "é"]            => "a-3 d"
  ["a-site-with-a-long-name"]       => "b"
  ["hill", "mill", "Hill", "ridge"] => "the network has no site named mill"
  ["hil"]                           => "the network has no site named hil"
  ["a-1"]                           => "the network has no site named a-1"
}

fn reached_in(change: Change, sites: [Text]) -> List<u32?> {
  network = Network.parse(change.sample.file())
  reached = within_reach(
    network.roster,
    Graph.new(network.roster.size(), network.separations),
    PlanFile.parse(change.old_plan_file(), network).dials,
    PlanFile.parse(change.new_plan_file(), network).dials,
    antennas_at(network.roster, sites),
  )

  List.filled_by(reached.size(), id => reached.channel(id))
}

test "the jobs that go ahead are those that the plain method finds" (seed: u32) {
  change = samples.any_change(seed)
  sites = change.any_sites(seed)
  expect reached_in(change, sites) == plain_rollout.going_ahead(change, sites).after
  expect reached_in(change, []) == change.after
}

test "the drawn skips often hold up a job that waits for no skipped antenna itself" {
  var indirect = 0
  for seed in 0..100 {
    change = samples.any_change(u32(seed))
    sites = change.any_sites(u32(seed))
    reached = plain_rollout.going_ahead(change, sites).after
    is_skipped = change.sample.masts.map(mast => sites.has(mast.site))
    for id, others in plain_rollout.waits_in(change) {
      is_near = is_skipped[id] or others.any(other => is_skipped[other])
      indirect += Int(reached[id] != change.after[id] and not is_near)
    }
  }

  expect indirect >= 50
}
