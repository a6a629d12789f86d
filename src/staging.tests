import ./network { Network }
import ./plan_file { PlanFile }
import ./plain_rollout
import ./samples

test "each job and each pause is in the stage that the rules give it" (seed: u32) {
  change = samples.any_change(seed)
  network = Network.parse(change.sample.file())
  found = timings(
    Graph.new(network.roster.size(), network.separations),
    PlanFile.parse(change.old_plan_file(), network).dials,
    PlanFile.parse(change.new_plan_file(), network).dials,
  )

  expect found.map(
    timing => (timing.pause.map(each => Int(each)), timing.job.map(each => Int(each)))
  ) == plain_rollout.stages(change)
}

test "the drawn changes often need several pauses, and a paused antenna may wait for another" {
  var several = 0, chained = 0
  for seed in 0..100 {
    waits = plain_rollout.waits_in(samples.any_change(u32(seed)))
    is_paused = plain_rollout.paused(waits)
    several += Int(is_paused.count(each => each) > 1)
    for id, others in waits {
      chained += Int(is_paused[id] and others.any(other => is_paused[other]))
    }
  }

  expect several >= 20 and chained >= 5
}
