import random
import ./plain_planner
import ./plain_reader
import ./plans { planned, repaired, revisits, text_of }
import ./samples { Pair, Sample }

test "a plan keeps every rule, and lists exactly the blockers and the sites" (seed: u32) {
  sample = samples.sample(seed)
  file = planned(sample.file())
  tuned = samples.channels_in(file)
  expect sample.is_sound(tuned)
  expect file == sample.plan_file(tuned, tuned)
}

test "repairing a plan for the same network changes nothing" (seed: u32) {
  file = samples.sample(seed).file()
  first = planned(file)
  expect repaired(file, first) == first
}

// Adds a tower. If `is_rough`, a separation and the allowed channels of an old antenna change too.
fn grown(before: Sample, seed: u32, is_rough: Bool) -> Sample {
  var rng = random.stream(seed, 1), after = copy before
  for _ in 0..1 + rng.below(3) { after.add_antenna(edit rng) }
  (first, second) = (rng.below(before.masts.size), rng.below(before.masts.size))
  if is_rough and first != second and before.masts[first].lock is none {
    after.pairs.push(Pair { first, second, gap: 3 })
    if rng.chance(0.5) { after.masts[first].allowed = [2, 9] }
  }

  after
}

test "a repair keeps every rule, stays local and lists every change" (seed: u32, is_rough: Bool) {
  before = samples.sample(seed)
  first = planned(before.file())
  after = grown(before, seed, is_rough)
  var earlier = samples.channels_in(first)
  earlier.grow_to(after.masts.size, none)

  file = repaired(after.file(), first)
  tuned = samples.channels_in(file)
  expect after.is_sound(tuned)
  expect file == after.plan_file(tuned, earlier)

  // The causes are the added antennas, and those whose channels the changed network rules out.
  standing = List.filled_by(tuned.size, id => earlier[id] else after.masts[id].lock)
  is_cause = List.filled_by(tuned.size, id => {
    was = earlier[id] else return id >= before.masts.size
    not after.masts[id].allowed.has(was) or not after.fits(standing, id, was)
  })

  for id, channel in earlier {
    was = channel else continue
    if tuned[id] == was { continue }
    is_next_to_cause = after.pairs.any(pair => {
      (pair.first == id and is_cause[pair.second]) or (pair.second == id and is_cause[pair.first])
    })

    expect is_cause[id] or (tuned[id] is not none and is_next_to_cause)

    // No retune is needless.
    expect not after.masts[id].allowed.has(was) or not after.fits(tuned, id, was)
  }
}

test "a plan and its repair are exactly the plain planner's" (seed: u32, is_rough: Bool) {
  small = samples.sample(seed)
  scale = samples.any_scale(seed)
  (before, after) =
    (small.scaled(scale).renamed(seed), grown(small, seed, is_rough).scaled(scale).renamed(seed))
  first = planned(before.file())
  earlier = plain_planner.plan(before)
  expect first == before.plan_file(earlier, earlier)

  var padded = copy earlier
  padded.grow_to(after.masts.size, none)
  expect repaired(after.file(), first)
    == after.plan_file(plain_planner.repair(after, earlier), padded)
}

// Enough antennas for rounds that use the threads, and a few hubs whose links are a long list.
fn town(seed: u32) -> Sample {
  var rng = random.new(seed), made = Sample {}
  for _ in 0..300 { made.add_antenna(edit rng) }
  for hub in 0..3 {
    made.masts.push(samples.Mast {
      name: "hub{hub}",
      site: "s0",
      allowed: [0, 3, 6, 30, 31],
      lock: none,
    })

    for second in 0..300 {
      if rng.chance(0.6) {
        made.pairs.push(Pair { first: 300 + hub, second, gap: 1 + rng.below(2) })
      }
    }
  }

  made
}

test "a town with hubs is planned and repaired exactly as the plain planner would" {
  set_time_limit(120s)
  seed = u32(each(0..6))
  scale = samples.any_scale(seed)
  small = town(seed)

  // The hubs' highest channels are past those that a scale leaves room for.
  fitting = samples.Scale { ..scale, base: 512, stretch: min(scale.stretch, 100_000) }
  (before, after) = (small.scaled(fitting), grown(small, seed, true).scaled(fitting))

  first = planned(before.file())
  earlier = plain_planner.plan(before)
  expect samples.channels_in(first) == earlier
  expect samples.channels_in(repaired(after.file(), first)) == plain_planner.repair(after, earlier)
}

test "nobody is retuned for an antenna that was already blocked, until its line is deleted" {
  file = "antenna a north 1-2\nantenna b south 1\napart a b 1"
  expect revisits(repaired(file, "channel a 1\nblocked b\nend")) == ["south: b has no channel"]
  expect revisits(repaired(file, "channel a 1\nend"))
    == ["north: a moves from 1 to 2", "south: b gets 1"]
}

test "a blocked antenna takes the channel of a tower that was removed" {
  expect revisits(repaired("antenna b south 1", "channel a 1\nblocked b by a=1\nend"))
    == ["south: b gets 1"]
}

test "a new lock can take an antenna off the air, but a new unlocked antenna can't" {
  old_part = "antenna a north 1\napart a b 1\n"
  expect revisits(repaired(old_part + "antenna b south 1 locked 1", "channel a 1\nend"))
    == ["north: a loses 1", "south: b gets 1"]
  expect revisits(repaired(old_part + "antenna b south 1", "channel a 1\nend"))
    == ["south: b has no channel"]
}

// No plan has this many antennas, so the check refuses it.
fn spoiled(network: Network) -> Tuning { Tuning.all_undecided(network.roster.size() + 1, 0) }

test "if the search's plan fails the check, the fallback's keeps every rule" (
  seed: u32,
  is_rough: Bool,
) {
  (small, scale) = (samples.sample(seed), samples.any_scale(seed))
  (before, after) = (small.scaled(scale), grown(small, seed, is_rough).scaled(scale))
  network = Network.parse(before.file())
  first = text_of(finish(network, spoiled(network), none), :fallback)
  var earlier = samples.channels_in(first)
  expect before.is_sound(earlier) and first == before.plan_file(earlier, earlier)

  changed = Network.parse(after.file())
  old_plan = PlanFile.parse(first, changed)
  file = text_of(finish(changed, spoiled(changed), old_plan), :fallback)
  tuned = samples.channels_in(file)
  earlier.grow_to(after.masts.size, none)
  expect after.is_sound(tuned) and file == after.plan_file(tuned, earlier)
}

test "the fallback serves a working antenna before an added one, and owns up in the summary" {
  network = Network.parse("antenna new s 1\nantenna old s 1\napart new old 1")
  old_plan = PlanFile.parse("channel old 2\nend", network)
  report = finish(network, Tuning.filled_by(2, 1, _ => :on(1)), old_plan)
  expect samples.channels_in(text_of(report, :fallback)) == [none, 1]
  expect report.summary(1).ends_with(
    "1 site to revisit (a bug spoiled the usual search, so this plan is from a simpler one)"
  )
}

test "the fallback refuses locks that clash, even if the search has missed them" {
  network = Network.parse("antenna a s 1 locked 1\nantenna b s 1 locked 1\napart a b 1")
  expect finish(network, Tuning.filled_by(2, 1, _ => :on(1)), none) fails Mistake { .. }
}

fn summary_of(file: Str, plan_file: Str) -> Text {
  network = Network.parse(file)
  report = repair(network, PlanFile.parse(plan_file, network))
  report.summary(report.ending().site_count)
}

test "a removed antenna that the old plan lists twice counts once" {
  old_plan = "channel a 1\nchannel g 1\nchannel g 2\nblocked h by a=1\nend\n"
  expect summary_of("antenna a s 1", old_plan).contains(" 2 removed")
}

test "a repair's summary counts each antenna once, as the two plans list them" (seed: u32) {
  sample = samples.sample(seed).renamed(seed)
  old_plan = sample.stale_plan(seed)
  before = Map.of_pairs(plain_reader.entries(old_plan))
  after = Map.of_pairs(plain_reader.entries(repaired(sample.file(), old_plan)))

  added = after.count((name, _) => not before.has(name))
  removed = before.count((name, _) => not after.has(name))
  changed = after.filter((name, now) => before.get(name) is some(some(was)) and now != was)
  lost = changed.count((_, now) => now is none)
  expect summary_of(sample.file(), old_plan).contains(
    "({added} added, {removed} removed, {changed.size - lost} retuned, {lost} off the air)"
  )
}
