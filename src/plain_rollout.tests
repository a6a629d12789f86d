// A rollout, worked out slowly from its rules. Nothing here calls the real one's code.
import ./samples { Change }

// Returns true if the antenna is in a ring whose other antennas all pass the test.
pub fn is_in_ring(waits: [List<Int>], antenna: Int, may_pass: fn(Int) -> Bool) -> Bool {
  var reached = Set.of([antenna]), next = 0
  while next < reached.size {
    for other in waits[reached.key_at(next)] {
      if other == antenna { return true }
      if may_pass(other) { reached.add(other) }
    }

    next += 1
  }

  false
}

// `waits` has the antennas that each one waits for.
pub fn paused(waits: [List<Int>]) -> List<Bool> {
  var found = List<Bool>()
  for id in 0..waits.size {
    found.push(is_in_ring(waits, id, other => other < id and not found[other]))
  }

  found
}

pub fn waits_in(change: Change) -> List<List<Int>> {
  List.filled_by(change.after.size, id => {
    channel = change.after[id] else return []
    if change.before[id] == channel { return [] }
    change.sample.in_the_way(change.before, id, channel)
  })
}

// Returns the change that's made by the jobs that go ahead. The others are those of the skipped
// sites, any that would end up too close to a neighbor, and the losses that only those wait for.
pub fn going_ahead(change: Change, skipped: [Text]) -> Change {
  var after = copy change.after
  for _ in change.sample.masts {
    for id, mast in change.sample.masts {
      if after[id] == change.before[id] { continue }
      is_held = after[id] is some(channel) and not change.sample.fits(after, id, channel)
      if is_held or skipped.has(mast.site) { after[id] = change.before[id] }
    }
  }

  waits = waits_in(change)
  for id, mast in change.sample.masts {
    (some(was), none) = (change.before[id], change.after[id]) else continue
    waiters = List.filled_by(waits.size, other => other).filter(other => waits[other].has(id))
    is_needless = waiters.size > 0 and waiters.all(other => after[other] == change.before[other])
    if is_needless and mast.allowed.has(was) and change.sample.fits(change.before, id, was) {
      after[id] = was
    }
  }

  Change { ..change, after }
}

// Returns the stages of each antenna's pause and its job.
pub fn stages(change: Change) -> List<(Int?, Int?)> {
  waits = waits_in(change)
  (ids, is_paused) = (List.filled_by(waits.size, id => id), paused(waits))
  var jobs = List<Int?>.filled(waits.size, none)
  for stage in 1..=waits.size + 1 {
    for id in ids {
      if jobs[id] is not none or change.before[id] == change.after[id] { continue }
      is_ready = waits[id].all(other => {
        if is_paused[other] { stage >= 2 } else { jobs[other] is some(done) and done < stage }
      })

      if is_ready { jobs[id] = stage }
    }
  }

  ids.map(id => {
    first_waiter = ids.filter(other => waits[other].has(id)).filter_map(other => jobs[other]).min()
    (if is_paused[id] { first_waiter.map(stage => stage - 1) } else { none }, jobs[id])
  })
}

// Returns the work order and its summary.
pub fn work_order(whole: Change, skipped: [Text]) -> (Text, Text) {
  change = going_ahead(whole, skipped)
  timings = stages(change)
  last_stage = timings.filter_map(((_, job)) => job).max() else 0
  var file = "", visit_count = 0
  for stage in 1..=last_stage {
    var visits = Map<Text, List<Text>>()
    for id, mast in change.sample.masts {
      (pause, job) = timings[id]
      if pause != stage and job != stage { continue }
      action = match (change.before[id], change.after[id]) {
        (_, _) if pause == stage => "pauses"
        (_, some(now)) if pause is not none => "resumes on {now}"
        (was, now) => job_words(was, now)
      }

      visits.get_or_insert(mast.site, []).push("{mast.name} {action}")
    }

    file.add("stage {stage}\n")
    for site, work in visits { file.add("visit {site}: {work.join(", ")}\n") }
    visit_count += visits.size
  }

  var later = Map<Text, List<Text>>(), later_count = 0
  for id, mast in change.sample.masts {
    (was, now) = (whole.before[id], whole.after[id])
    if was == now or timings[id].1 is not none { continue }
    later.get_or_insert(mast.site, []).push("{mast.name} {job_words(was, now)}")
    later_count += 1
  }

  for site, work in later { file.add("later {site}: {work.join(", ")}\n") }

  pause_count = timings.count(((pause, _)) => pause is not none)
  counts = [last_stage.with_noun("stage"), visit_count.with_noun("visit"), "{pause_count} paused"]
  ending = if skipped.is_empty() { "" } else { ", {later_count} left for later" }
  (file + "end\n", counts.join(", ") + ending)
}

fn job_words(before: u32?, after: u32?) -> Text {
  match (before, after) {
    (some(was), some(now)) => "moves from {was} to {now}"
    (none, some(now)) => "gets {now}"
    (some(was), none) => "loses {was}"
    (none, none) => panic("it has no job")
  }
}
