import random
import ./graph { Graph }
import ./network { Network }
import ./old_plan { OldPlan }
import ./plain_rollout
import ./samples
import ./staging

fn order_for(network_file: Str, old_file: [u8], new_file: Str) -> (Text, Text) {
  network = Network.parse(network_file)
  old_plan = OldPlan.parse(old_file, network)
  after = OldPlan.parse(new_file, network).pasts
  neighbors = Graph.new(network.roster.size(), network.separations)
  timings = staging.timings(neighbors, old_plan.pasts, after)
  rollout = Rollout.checked(network.separations, old_plan.pasts, after, timings)
    else panic("the stages failed the check")
  written = WorkOrder { roster: network.roster, removed: old_plan.removed, rollout }.written()
  (written.text.utf8_lossy(), copy written.summary)
}

test "a work order is the one that the plain method gives" (seed: u32) {
  change = samples.any_change(seed)
  expect order_for(change.sample.file(), change.old_plan_file(), change.new_plan_file())
    == plain_rollout.work_order(change)
}

// This goes by the text alone, and knows nothing of waits or rings.
test "crews that take each stage's steps in any order cause no clash, and reach the new plan" (
  seed: u32,
) {
  change = samples.any_change(seed)
  (text, _) = order_for(change.sample.file(), change.old_plan_file(), change.new_plan_file())
  var rng = random.new(seed), live = copy change.before, steps = List<Text>()
  for line in text.lines() {
    if line.starts_with("visit ") and line.cut_text(": ") is (_, some(work)) {
      for step in work.split_text(", ") { steps.push(step) }
      continue
    }

    rng.shuffle(edit steps)
    for step in steps {
      words = step.words().list()
      id = change.sample.masts.find_where(mast => mast.name == words[0]) else panic("no such name")
      live[id] = none
      if words[1] == "pauses" or words[1] == "loses" { continue }
      channel = u32(words[words.size - 1].to_int() else panic("not a channel"))
      expect change.sample.fits(live, id, channel)
      live[id] = channel
    }

    steps.clear()
  }

  expect live == change.after
}

test "with nothing to do, a work order is just its end line" {
  plan = each("channel a 1\nend", "blocked a\nend")
  expect order_for("antenna a s 1", plan, plan) == ("end\n", "0 stages, 0 visits, 0 paused")
}

test "a removed antenna is retired once, and its name can't control the terminal" {
  old_file = concat([
    "channel é\\ 1\nblocked \u{1b}[2J\nchannel é\\ 2\nblocked ",
    [0xfe],
    "\nblocked ",
    [0xff],
    "\nend",
  ])

  expect order_for("antenna a s 1", old_file, "blocked a\nend")
    == (
      "retire é\\\nretire \\x1b[2J\nretire \\xfe\nretire \\xff\nend\n",
      "0 stages, 0 visits, 0 paused",
    )
}
