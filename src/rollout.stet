// The order in which a new plan is put on the air, and the check that it has to pass.
import parallel
import ./channels { Channel, Gap, is_within }
import ./roster { Id }
import ./rules { are_well_timed, is_stated, is_too_close, on_air }
import ./separations { Batch, Separation }
import ./staging { Stage, Timing }
import ./tuning { Tuning }

// `after` is the new plan, or as much of it as can be reached if sites are skipped.
pub type Rollout {
  pub readonly separations: [Batch],
  pub readonly before: read Tuning,
  pub readonly after: Tuning,
  pub readonly timings: List<Timing>,
}
  claim rules.is_safe_order(@separations, @before, @after, @timings)

// Returns none if these timings would break a rule.
pub fn Rollout.checked(
  separations: [Batch],
  before: Tuning,
  take after: Tuning,
  take timings: List<Timing>,
) -> Rollout? {
  claim (result is not none) == rules.is_safe_order(separations, before, after, timings)
  claim if result is some(rollout) {
    rollout.separations == separations
      and rollout.before == before
      and rollout.after == after
      and rollout.timings == timings
  }

  if timings.size != after.size() { return none }
  for id, timing in timings {
    if not is_well_timed(timing, before.channel(id), after.channel(id)) { return none }
  }

  verdicts = parallel.map(separations, batch => has_safe_order(batch, before, after, timings))
  if verdicts.has(false) { return none }
  Rollout { separations, before, after, timings }
}

fn is_well_timed(timing: Timing, was: Channel?, now: Channel?) -> Bool {
  match (timing.pause, timing.job) {
    (none, none) => was == now
    (none, some(job)) => was != now and job >= 1
    (some(pause), some(job)) =>
      was != now and was is not none and now is not none and 1 <= pause < job
    (some(_), none) => false
  }
}

fn has_safe_order(batch: Batch, before: Tuning, after: Tuning, timings: [Timing]) -> Bool {
  proved require are_well_timed(before, after, timings)
  claim result == rules.has_safe_order(batch, before, after, timings)

  for row in 0..batch.size {
    Separation { first, second, gap } = batch.get(row)
    if not is_tuned_clear_of(before, after, timings, first, second, gap) { return false }
    if not is_tuned_clear_of(before, after, timings, second, first, gap) { return false }
  }

  true
}

inline fn is_tuned_clear_of(
  before: Tuning,
  after: Tuning,
  timings: [Timing],
  antenna: Id,
  neighbor: Id,
  gap: Gap,
) -> Bool {
  proved require are_well_timed(before, after, timings)
  claim result == rules.is_tuned_clear_of(before, after, timings, antenna, neighbor, gap)

  channel = after.channel(antenna) else return true
  if is_within(channel, before.channel(neighbor), gap) and timings[antenna].job is some(stage) {
    leaves = timings[neighbor].pause else timings[neighbor].job else return false
    if leaves >= stage { return false }
  }

  if is_within(channel, after.channel(neighbor), gap) and timings[antenna].job is some(stage) {
    if timings[neighbor].job is some(arrives) and arrives <= stage { return false }
  }

  true
}

pub fn Rollout.pause_count(self) -> Int { @timings.count(timing => timing.pause is not none) }

// One thing for a crew to do: an antenna's pause, or else its job.
pub data Step { stage: Stage, antenna: Id, is_pause: Bool }

// They're in order of their stages, and then in the network's order.
pub fn Rollout.steps(self) -> List<Step> {
  claim every step: Step { result.has(step) == @has_step(step) }
  claim every at in 1..result.size { result[at - 1].stage <= result[at].stage }

  var steps = List<Step>()
  for id, timing in @timings {
    antenna = Id(id)
    if timing.pause is some(stage) { steps.push(Step { stage, antenna, is_pause: true }) }
    if timing.job is some(stage) { steps.push(Step { stage, antenna, is_pause: false }) }
  }

  steps.sort_by_int(step => Int(step.stage))
  steps
}

spec fn Rollout.has_step(self, step: Step) -> Bool {
  timing = @timings.get(step.antenna) else return false
  step.stage == if step.is_pause { timing.pause } else { timing.job }
}

// The harm that stages are for. At any moment of a stage, each antenna has taken its step there or
// hasn't. If two neighbors are then too close, no crew has touched either of them.
pub proof fn crews_never_cause_a_clash(rollout: Rollout, link: Separation, own: Int, theirs: Int) {
  require is_stated(rollout.separations, link) and (own - theirs).abs() <= 1
  claim if rollout.on_air(link.first, own) is some(channel)
      and is_too_close(channel, rollout.on_air(link.second, theirs), link.gap) {
    every step: Step {
      if rollout.has_step(step) {
        (step.antenna != link.first or step.stage > own)
          and (step.antenna != link.second or step.stage > theirs)
      }
    }
  }
}

// The work starts from the old plan, and once no step is left, exactly `after` is on the air.
pub proof fn no_work_is_left_over(rollout: Rollout, antenna: Id, last_stage: Int) {
  require antenna < rollout.after.size()
  require every step: Step {
    if rollout.has_step(step) { step.stage <= last_stage }
  }

  claim rollout.on_air(antenna, 0) == rollout.before.meaning(antenna)
  claim rollout.on_air(antenna, last_stage) == rollout.after.meaning(antenna)

  if rollout.timings[antenna].job is some(stage) {
    prove rollout.has_step(Step { stage, antenna, is_pause: false })
  }
}

spec fn Rollout.on_air(self, antenna: Id, stage: Int) -> Int? {
  on_air(@before, @after, @timings, antenna, stage)
}
