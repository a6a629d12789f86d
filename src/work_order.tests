import random
import ./plain_rollout
import ./samples { Change }

fn order_for(network_file: Str, old_file: [u8], new_file: Str, sites: [Text] = []) -> (Text, Text) {
  network = Network.parse(network_file)
  (old_plan, new) = (PlanFile.parse(old_file, network), PlanFile.parse(new_file, network))
  graph = Graph.new(network.roster.size(), network.separations)
  skipped = skips.antennas_at(network.roster, sites)
  written = WorkOrder.new(network, graph, old_plan, new.dials, skipped).written()
  (written.text.utf8_lossy(), copy written.summary)
}

fn order_of(change: Change, sites: [Text]) -> (Text, Text) {
  order_for(change.sample.file(), change.old_plan_file(), change.new_plan_file(), sites)
}

test "a work order is the one that the plain method gives" (seed: u32) {
  change = samples.any_change(seed)
  expect order_of(change, []) == plain_rollout.work_order(change, [])
  sites = change.any_sites(seed)
  expect order_of(change, sites) == plain_rollout.work_order(change, sites)
}

// Returns what's on the air afterward. This goes by the text alone, and knows nothing of waits or
// rings.
fn carry_out(text: Str, change: Change, seed: u32) -> List<u32?> {
  var rng = random.new(seed), live = copy change.before, steps = List<Text>()
  for line in text.lines() {
    if line.starts_with("visit ") and line.cut_text(": ") is (_, some(work)) {
      for step in work.split_text(", ") { steps.push(step) }
      continue
    }

    rng.shuffle(edit steps)
    for step in steps {
      words = step.words().list()
      id = change.sample.masts.find_where(mast => mast.name == words[0]) else panic("no such name")
      live[id] = none
      if words[1] == "pauses" or words[1] == "loses" { continue }
      channel = u32(words[words.size - 1].to_int() else panic("not a channel"))
      expect change.sample.fits(live, id, channel)
      live[id] = channel
    }

    steps.clear()
  }

  live
}

test "crews that take each stage's steps in any order cause no clash, and reach the new plan" (
  seed: u32,
) {
  change = samples.any_change(seed)
  expect carry_out(order_of(change, []).0, change, seed) == change.after
}

test "crews that skip sites cause no clash, and a second rollout does the rest" (seed: u32) {
  change = samples.any_change(seed)
  sites = change.any_sites(seed)
  (text, _) = order_of(change, sites)
  expect not sites.any(site => text.contains("\nvisit {site}:"))

  live = carry_out(text, change, seed)
  later = text.lines().filter(line => line.starts_with("later "))
  for id, mast in change.sample.masts {
    is_later = later.any(line => line.contains(" {mast.name} "))
    expect live[id] == if is_later { change.before[id] } else { change.after[id] }
  }

  rest = Change { ..change, before: live }
  expect carry_out(order_of(rest, []).0, rest, seed) == change.after
}

test "a skip switches off no sound antenna whose channel only the jobs left for later want" (
  seed: u32,
) {
  change = samples.any_change(seed)
  Change { sample, before, after } = change
  for site in Set.of(sample.masts.map(mast => copy mast.site)) {
    live = carry_out(order_of(change, [site]).0, change, seed)
    for id, mast in sample.masts {
      (some(was), none) = (before[id], live[id]) else continue
      is_sound = mast.allowed.has(was) and sample.fits(before, id, was)

      // If the new plan needs the channel, somebody is already using it.
      if is_sound and not sample.fits(after, id, was) { expect not sample.fits(live, id, was) }
    }
  }
}

test "with nothing to do, a work order is just its end line" {
  plan = each("channel a 1\nend", "blocked a\nend")
  expect order_for("antenna a s 1", plan, plan) == ("end\n", "0 stages, 0 visits, 0 paused")
}

test "a removed antenna is retired once, and its name can't control the terminal" {
  old_file = concat([
    "channel é\\ 1\nblocked \u{1b}[2J\nchannel é\\ 2\nblocked ",
    [0xfe],
    "\nblocked ",
    [0xff],
    "\nend",
  ])

  expect order_for("antenna a s 1", old_file, "blocked a\nend")
    == (
      "retire é\\\nretire \\x1b[2J\nretire \\xfe\nretire \\xff\nend\n",
      "0 stages, 0 visits, 0 paused",
    )
}

test "a loss is left for later if the job that waits for it is held up at an open site" {
  network = """
    antenna town-1 town 1
    antenna town-2 town 7-8
    antenna mill-1 mill 1
    antenna hill-1 hill 1-3
    apart town-1 mill-1 1
    apart mill-1 hill-1 1
    """
  old_file = "channel town-1 1\nchannel town-2 7\nchannel hill-1 1\nend"
  new_file = "blocked town-1 by\nchannel town-2 8\nchannel mill-1 1\nchannel hill-1 2\nend"
  expect order_for(network, old_file, new_file, ["hill"]).0 == """
    stage 1
    visit town: town-2 moves from 7 to 8
    later town: town-1 loses 1
    later mill: mill-1 gets 1
    later hill: hill-1 moves from 1 to 2
    end

    """
}

test "a loss goes ahead if any job that waits for it does" {
  network = """
    antenna town-1 town 1
    antenna pier-1 pier 1
    antenna mill-1 mill 1
    apart town-1 pier-1 1
    apart town-1 mill-1 1
    """
  new_file = "blocked town-1 by\nchannel pier-1 1\nchannel mill-1 1\nend"
  expect order_for(network, "channel town-1 1\nend", new_file, ["pier"]).0 == """
    stage 1
    visit town: town-1 loses 1
    stage 2
    visit mill: mill-1 gets 1
    later pier: pier-1 gets 1
    end

    """
}

test "a loss isn't held up by a skip that has nothing to do with it" {
  network = """
    antenna town-1 town 1
    antenna pier-1 pier 1 locked 1
    antenna hill-1 hill 1-3
    apart town-1 pier-1 1
    """
  old_file = "channel town-1 1\nchannel hill-1 1\nend"
  new_file = "blocked town-1 by\nchannel pier-1 1\nchannel hill-1 2\nend"
  expect order_for(network, old_file, new_file, ["hill"]).0 == """
    stage 1
    visit town: town-1 loses 1
    stage 2
    visit pier: pier-1 gets 1
    later hill: hill-1 moves from 1 to 2
    end

    """
}

test "a loss goes ahead if its channel isn't allowed or clashes, or if nothing waits for it" {
  network = """
    antenna town-1 town 2
    antenna mill-1 mill 1
    antenna mill-2 mill 1
    antenna farm-1 farm 7
    antenna pier-1 pier 1
    apart town-1 pier-1 2
    apart mill-1 pier-1 1
    apart mill-1 mill-2 1
    apart farm-1 pier-1 1
    """
  old_file = "channel town-1 1\nchannel mill-1 1\nchannel mill-2 1\nchannel farm-1 7\nend"
  new_file = "blocked town-1 by\nblocked mill-1 by\nchannel mill-2 1\nblocked farm-1 by\n"
    + "channel pier-1 1\nend"
  expect order_for(network, old_file, new_file, ["pier"]).0 == """
    stage 1
    visit town: town-1 loses 1
    visit mill: mill-1 loses 1
    visit farm: farm-1 loses 7
    later pier: pier-1 gets 1
    end

    """
}
