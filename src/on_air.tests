import ./dials { channels_of }
import ./network { Network }
import ./plain_rollout
import ./samples

fn plan_after(network: Network, old_file: Str, new_file: Str, order_file: Str) -> Text {
  (old_plan, wanted) = (PlanFile.parse(old_file, network), PlanFile.parse(new_file, network).dials)
  OnAir.new(network.roster, old_plan, wanted, order_lines.parse(order_file, network)).text()
}

test "what's on the air is what the jobs that went ahead have made" (seed: u32, has_skips: Bool) {
  change = samples.any_change(seed)
  sites = if has_skips { change.any_sites(seed) } else { [] }
  network = Network.parse(change.sample.file())
  (order, _) = plain_rollout.work_order(change, sites)
  plan = plan_after(network, change.old_plan_file(), change.new_plan_file(), order)
  expect channels_of(PlanFile.parse(plan, network).dials)
    == plain_rollout.going_ahead(change, sites).after
}

// a moves, b is left out for good, c is added, and g is retired.
fn outcome_of(order: Str) -> Text {
  plan_after(
    Network.parse("antenna a s 1-3\nantenna b s 1\nantenna c t 1"),
    "channel a 1\nchannel g 1\nblocked \u{1b}\nend",
    "channel a 2\nblocked b by\nchannel c 1\nend",
    "retire \\x1b\n{order}\nend",
  ) catch mistake {
    mistake.message
  }
}

test outcome_of {
  "retire g\nvisit s: a moves from 1 to 2\nvisit t: c gets 1"                 =>
    "channel a 2\nblocked b\nchannel c 1\nend\n"
  "retire g\nlater s: a moves from 1 to 2\nlater t: c gets 1"                 => "channel a 1\nblocked b\nend\n"
  "retire g\nvisit s: a pauses\nlater s: a resumes on 2\nvisit t: c gets 1"   =>
    "blocked a\nblocked b\nchannel c 1\nend\n"
  "visit s: a moves from 1 to 2\nvisit t: c gets 1"                           =>
    "it doesn't retire exactly the old plan's antennas that the network lacks"
  "retire g\nvisit s: a moves from 3 to 2\nvisit t: c gets 1"                 =>
    "it doesn't start from the old plan for a"
  "retire g\nvisit s: a moves from 1 to 2\nvisit t: c pauses, c resumes on 1" =>
    "it doesn't start from the old plan for c"
  "retire g\nvisit s: a moves from 1 to 2"                                    =>
    "it doesn't lead from the old plan to the new one for c"
  "retire g\nvisit s: a moves from 1 to 3\nlater t: c gets 1"                 =>
    "it doesn't lead from the old plan to the new one for a"
}
