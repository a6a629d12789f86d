// The rules of NOTES.md, in the words that the claims use. Nothing here runs.
import ./channels { Channel }
import ./order_lines { Listing, Task }
import ./roster { Id, Roster }
import ./separations { Batch, Separation }
import ./staging { Timing }
import ./tuning { Tuning, undecided_code }

// Rules 1 to 3.
pub spec fn is_safe(roster: Roster, separations: [Batch], tuned: Tuning) -> Bool {
  tuned.size() == roster.size()
    and (every id in 0..roster.size() { is_suited(roster, tuned, id) })
    and (every batch in separations { is_all_respected(batch, tuned) })
}

// A locked antenna is on its lock, and no antenna is on a channel that it isn't allowed.
pub spec fn is_suited(roster: Roster, tuned: Tuning, id: Int) -> Bool {
  number = roster.permit_numbers.get(id) else return false
  permit = roster.permits.get(number) else return false
  (if permit.lock is some(lock) { tuned.meaning(id) == Int(lock) })
    and (if tuned.meaning(id) is some(channel) { channels.includes(permit.allowed, channel) })
}

pub spec fn is_all_respected(batch: Batch, tuned: Tuning) -> Bool {
  every row in 0..batch.size { is_respected(batch.get(row), tuned) }
}

pub spec fn is_respected(separation: Separation, tuned: Tuning) -> Bool {
  separation.first < tuned.size()
    and separation.second < tuned.size()
    and if tuned.meaning(separation.first) is some(one)
        and tuned.meaning(separation.second) is some(other) {
          (one - other).abs() >= separation.gap
        }
}

// The network has this separation, with its antennas in either order.
pub spec fn is_stated(separations: [Batch], link: Separation) -> Bool {
  any batch in separations { is_in_batch(batch, link) }
}

pub spec fn is_in_batch(batch: Batch, link: Separation) -> Bool {
  any row in 0..batch.size { is_same_pair(batch.get(row), link) }
}

pub spec fn is_same_pair(one: Separation, other: Separation) -> Bool {
  one == other or (one.first == other.second and one.second == other.first and one.gap == other.gap)
}

pub spec fn is_allowed(roster: Roster, antenna: Id, channel: Int) -> Bool {
  number = roster.permit_numbers.get(antenna) else return false
  permit = roster.permits.get(number) else return false
  channels.includes(permit.allowed, channel)
}

// A stated separation forbids the antenna this channel, while the neighbor is on `theirs`.
pub spec fn forbids(
  separations: [Batch],
  antenna: Id,
  channel: Int,
  neighbor: Id,
  theirs: Int?,
) -> Bool {
  any link: Separation {
    link.first == antenna
      and link.second == neighbor
      and is_stated(separations, link)
      and is_too_close(channel, theirs, link.gap)
  }
}

pub spec fn is_too_close(channel: Int, theirs: Int?, gap: Int) -> Bool {
  theirs is some(other) and (channel - other).abs() < gap
}

pub spec fn is_taken(separations: [Batch], tuned: Tuning, antenna: Id, channel: Int) -> Bool {
  any neighbor: Id {
    forbids(separations, antenna, channel, neighbor, tuned.meaning(neighbor))
  }
}

// Rule 4: an antenna is left without a channel only if every one of its channels is blocked.
pub spec fn is_complete(roster: Roster, separations: [Batch], tuned: Tuning) -> Bool {
  every antenna: Id {
    if antenna < roster.size() and tuned.meaning(antenna) is none {
      has_no_room(roster, separations, tuned, antenna)
    }
  }
}

pub spec fn has_no_room(roster: Roster, separations: [Batch], tuned: Tuning, antenna: Id) -> Bool {
  every channel: Channel {
    if is_allowed(roster, antenna, channel) { is_taken(separations, tuned, antenna, channel) }
  }
}

// A neighbor blocks an antenna if it rules out at least one of that antenna's allowed channels.
pub spec fn blocks(
  roster: Roster,
  separations: [Batch],
  tuned: Tuning,
  neighbor: Id,
  antenna: Id,
) -> Bool {
  any channel: Channel {
    is_allowed(roster, antenna, channel)
      and forbids(separations, antenna, channel, neighbor, tuned.meaning(neighbor))
  }
}

// What an antenna would be on if a repair retuned nobody: its lock, or else its old channel, if
// that's still allowed.
pub spec fn standing(roster: Roster, pasts: Tuning, antenna: Id) -> Int? {
  if lock_of(roster, antenna) is some(lock) { return lock }
  was = pasts.meaning(antenna) else return none
  if is_allowed(roster, antenna, was) { was } else { none }
}

pub spec fn lock_of(roster: Roster, antenna: Id) -> Int? {
  number = roster.permit_numbers.get(antenna) else return none
  permit = roster.permits.get(number) else return none
  if permit.lock is some(lock) { Int(lock) } else { none }
}

// The network itself doesn't let a working antenna and its neighbors all stay as they were.
pub spec fn is_ruled_out(roster: Roster, separations: [Batch], pasts: Tuning, antenna: Id) -> Bool {
  opaque
  was = pasts.meaning(antenna) else return false
  not is_allowed(roster, antenna, was) or any neighbor: Id {
    forbids(separations, antenna, was, neighbor, standing(roster, pasts, neighbor))
  }
}

// The old plan doesn't mention the antenna.
pub spec fn is_added(pasts: Tuning, antenna: Id) -> Bool {
  pasts.codes.get(antenna) == undecided_code
}

pub spec fn is_next_to_cause(
  roster: Roster,
  separations: [Batch],
  pasts: Tuning,
  antenna: Id,
) -> Bool {
  any link: Separation {
    link.first == antenna
      and link.gap > 0
      and is_stated(separations, link)
      and (is_added(pasts, link.second) or is_ruled_out(roster, separations, pasts, link.second))
  }
}

// A working antenna is on another channel, or has none.
pub spec fn is_retuned(pasts: Tuning, tuned: Tuning, antenna: Id) -> Bool {
  pasts.meaning(antenna) is not none and tuned.meaning(antenna) != pasts.meaning(antenna)
}

// Rules 3, 6 and 7, for a repair.
pub spec fn is_local(roster: Roster, separations: [Batch], pasts: Tuning, tuned: Tuning) -> Bool {
  every antenna: Id {
    if is_retuned(pasts, tuned, antenna) {
      cant_go_back(roster, separations, pasts, tuned, antenna)
        and has_reason(roster, separations, pasts, tuned, antenna)
    }
  }
}

// The antenna isn't locked, and its old channel doesn't end up free for it.
pub spec fn cant_go_back(
  roster: Roster,
  separations: [Batch],
  pasts: Tuning,
  tuned: Tuning,
  antenna: Id,
) -> Bool {
  opaque
  was = pasts.meaning(antenna) else return false
  lock_of(roster, antenna) is none
    and (not is_allowed(roster, antenna, was) or is_taken(separations, tuned, antenna, was))
}

// An antenna may move for a neighbor, but only the network can take it off the air.
pub spec fn has_reason(
  roster: Roster,
  separations: [Batch],
  pasts: Tuning,
  tuned: Tuning,
  antenna: Id,
) -> Bool {
  is_ruled_out(roster, separations, pasts, antenna)
    or (tuned.meaning(antenna) is not none
      and is_next_to_cause(roster, separations, pasts, antenna))
}

// Rule 7: a working antenna that ends up with no channel hasn't given way to anybody.
pub spec fn are_losses_forced(
  roster: Roster,
  separations: [Batch],
  pasts: Tuning,
  tuned: Tuning,
) -> Bool {
  every antenna: Id {
    if pasts.meaning(antenna) is not none and tuned.meaning(antenna) is none {
      is_still_ruled_out(roster, separations, pasts, tuned, antenna)
        and is_crowded_out(roster, separations, pasts, tuned, antenna)
    }
  }
}

// The antenna's old channel isn't allowed, or a neighbor that ruled it out is still in its way.
pub spec fn is_still_ruled_out(
  roster: Roster,
  separations: [Batch],
  pasts: Tuning,
  tuned: Tuning,
  antenna: Id,
) -> Bool {
  opaque
  was = pasts.meaning(antenna) else return false
  not is_allowed(roster, antenna, was) or any neighbor: Id {
    forbids(separations, antenna, was, neighbor, standing(roster, pasts, neighbor))
      and forbids(separations, antenna, was, neighbor, tuned.meaning(neighbor))
  }
}

// An antenna that's locked, or was on the air, comes before one that's added or was blocked.
pub spec fn is_senior(roster: Roster, pasts: Tuning, antenna: Id) -> Bool {
  lock_of(roster, antenna) is not none or pasts.meaning(antenna) is not none
}

// The antenna would have no room even if only the senior ones were on the air.
pub spec fn is_crowded_out(
  roster: Roster,
  separations: [Batch],
  pasts: Tuning,
  tuned: Tuning,
  antenna: Id,
) -> Bool {
  every channel: Channel {
    if is_allowed(roster, antenna, channel) {
      any neighbor: Id {
        is_senior(roster, pasts, neighbor)
          and forbids(separations, antenna, channel, neighbor, tuned.meaning(neighbor))
      }
    }
  }
}

// All the rules that are about the channels. A first plan has no pasts.
pub spec fn are_kept(
  roster: Roster,
  separations: [Batch],
  pasts: read Tuning?,
  tuned: Tuning,
) -> Bool {
  is_safe(roster, separations, tuned)
    and is_complete(roster, separations, tuned)
    and if pasts is some(earlier) {
      is_local(roster, separations, earlier, tuned)
        and are_losses_forced(roster, separations, earlier, tuned)
    }
}

// A lock is too close to another, or isn't the channel that the old plan has its antenna on.
pub spec fn locks_conflict(roster: Roster, separations: [Batch], pasts: read Tuning?) -> Bool {
  any antenna: Id {
    lock_of(roster, antenna) is some(lock)
      and ((pasts is some(earlier) and earlier.meaning(antenna) is some(was) and was != lock)
        or any neighbor: Id {
          forbids(separations, antenna, lock, neighbor, lock_of(roster, neighbor))
        })
  }
}

// Rules 10 and 11, for stages that lead from `before` to `after`.
pub spec fn is_safe_order(
  separations: [Batch],
  before: Tuning,
  after: Tuning,
  timings: [Timing],
) -> Bool {
  are_well_timed(before, after, timings)
    and every batch in separations { has_safe_order(batch, before, after, timings) }
}

pub spec fn are_well_timed(before: Tuning, after: Tuning, timings: [Timing]) -> Bool {
  timings.size == after.size()
    and every id, timing in timings { is_well_timed(timing, before.meaning(id), after.meaning(id)) }
}

// An antenna has a job exactly if its channel changes. Only one that moves may pause, and earlier.
spec fn is_well_timed(timing: Timing, was: Int?, now: Int?) -> Bool {
  (if timing.job is some(job) { job >= 1 and was != now } else { was == now })
    and if timing.pause is some(pause) {
      was is not none and now is not none and timing.job is some(job) and 1 <= pause < job
    }
}

pub spec fn has_safe_order(batch: Batch, before: Tuning, after: Tuning, timings: [Timing]) -> Bool {
  every row in 0..batch.size {
    Separation { first, second, gap } = batch.get(row)
    is_tuned_clear_of(before, after, timings, first, second, gap)
      and is_tuned_clear_of(before, after, timings, second, first, gap)
  }
}

// The antenna's job is safe whether or not the neighbor has taken its own step in that stage.
pub spec fn is_tuned_clear_of(
  before: Tuning,
  after: Tuning,
  timings: [Timing],
  antenna: Id,
  neighbor: Id,
  gap: Int,
) -> Bool {
  if timings.get(antenna)?.job is some(stage) and after.meaning(antenna) is some(channel) {
    not is_too_close(channel, on_air(before, after, timings, neighbor, stage - 1), gap)
      and not is_too_close(channel, on_air(before, after, timings, neighbor, stage), gap)
  }
}

// What an antenna is on, once it has taken its steps up to and including this stage's.
pub spec fn on_air(
  before: Tuning,
  after: Tuning,
  timings: [Timing],
  antenna: Id,
  stage: Int,
) -> Int? {
  timing = timings.get(antenna) else return before.meaning(antenna)
  if timing.job is some(job) and job <= stage { return after.meaning(antenna) }
  if timing.pause is some(pause) and pause <= stage { none } else { before.meaning(antenna) }
}

// The antenna is at one of the sites that `--skip` names.
pub spec fn is_skipped(roster: Roster, sites: [Text], antenna: Id) -> Bool {
  antenna < roster.size() and any site in sites { site.bytes == roster.spelled_site(antenna) }
}

// Rule 13: no antenna at a skipped site has a pause or a job.
pub spec fn keeps_away(roster: Roster, sites: [Text], timings: [Timing]) -> Bool {
  every antenna: Id {
    if is_skipped(roster, sites, antenna) { timings.get(antenna) == Timing {} }
  }
}

// Rule 11: each antenna ends up as the new plan has it, or with `--skip`, as the old one does.
pub spec fn is_on_the_way(before: Tuning, after: Tuning, wanted: Tuning, has_skips: Bool) -> Bool {
  every antenna: Id {
    after.meaning(antenna) == wanted.meaning(antenna)
      or (has_skips and after.meaning(antenna) == before.meaning(antenna))
  }
}

// Rule 14: the work order starts from the old plan, its visits leave `tuned` on the air, and just
// the jobs that are left for later stand between that and the new plan.
pub spec fn is_on_air(before: Tuning, wanted: Tuning, order: Listing, tuned: Tuning) -> Bool {
  leads_to(before, order.visits, tuned) and leads_to(tuned, order.later, wanted)
}

spec fn leads_to(start: Tuning, tasks: [Task], end: Tuning) -> Bool {
  can_be_done(start, tasks)
    and every antenna: Id { end.meaning(antenna) == after_tasks(start, tasks, antenna) }
}

// Each task finds its antenna as its line says.
pub spec fn can_be_done(start: Tuning, tasks: [Task]) -> Bool {
  every at, task in tasks {
    found = after_tasks(start, tasks[..at], task.antenna)
    if task.is_pause { found is not none } else { found == widened(task.was) }
  }
}

// An antenna is as its last task leaves it.
pub spec fn after_tasks(start: Tuning, tasks: [Task], antenna: Id) -> Int? {
  last = tasks.last() else return start.meaning(antenna)
  if last.antenna == antenna {
    widened(last.now)
  } else {
    after_tasks(start, tasks[..tasks.size - 1], antenna)
  }
}

spec fn widened(channel: Channel?) -> Int? {
  if channel is some(number) { Int(number) } else { none }
}
