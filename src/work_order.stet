// Works out a work order, and writes it: the antennas to retire, each stage's visits, the jobs that
// are left for later, and then `end`.
import parallel
import ./graph { Graph }
import ./network { Network }
import ./plan_file { PlanFile }
import ./rollout { Rollout, Step }
import ./roster { Id, Roster }
import ./rules
import ./skips
import ./staging { Timing }
import ./tuning { Tuning }
import ./wording

// `wanted` is the new plan. The rollout may stop short of it if sites are skipped.
pub data WorkOrder {
  roster: read Roster,
  removed: read Set<List<u8>>,
  rollout: Rollout,
  wanted: read Tuning,
  has_skips: Bool,
}

// `graph` has the network's links, `wanted` has to be a safe plan, and `skipped` has the antennas
// that crews can't reach.
pub fn WorkOrder.new(
  network: Network,
  graph: Graph,
  old_plan: PlanFile,
  wanted: Tuning,
  skipped: [Id],
) -> WorkOrder {
  claim result.roster == network.roster and result.rollout.separations == network.separations
  claim result.rollout.before == old_plan.dials and result.removed == old_plan.unknown
  claim result.wanted == wanted and result.has_skips == not skipped.is_empty()
  claim rules.is_on_the_way(old_plan.dials, result.rollout.after, wanted, result.has_skips)
  claim every id in skipped {
    if id < wanted.size() { result.rollout.timings.get(id) == Timing {} }
  }

  (roster, before) = (network.roster, old_plan.dials)
  after = skips.within_reach(roster, graph, before, wanted, skipped)
  timings = staging.timings(graph, before, after)
  rollout = Rollout.checked(network.separations, before, after, timings)
    else panic("a bug made the stages unsafe")
  WorkOrder {
    roster,
    removed: old_plan.unknown,
    rollout,
    wanted,
    has_skips: not skipped.is_empty(),
  }
}

// `summary` is one line, for whoever ran the command.
pub data Written { text: List<u8>, summary: Text }

pub fn WorkOrder.written(self) -> Written uses nothing {
  var text = List<u8>()
  for name in @removed { text.extend("retire {wording.retired_name(name)}\n") }

  steps = @rollout.steps()
  stages = parallel.map(steps.chunks_by(step => step.stage), stage => @stage_lines(stage))
  for stage in stages { text.extend(stage.text) }

  later = @left_for_later()
  _ = @add_site_lines(edit text, "later ", later, id => id, id => @undone_job(id))
  text.extend("end\n")

  visit_count = stages.sum(stage => stage.visit_count)
  summary = "{stages.size.with_noun("stage")}, {visit_count.with_noun("visit")}, "
    + "{@rollout.pause_count().with_commas()} paused"
    + if @has_skips { ", {later.size.with_commas()} left for later" } else { "" }
  Written { text, summary }
}

// They're in the network's order.
fn WorkOrder.left_for_later(self) -> List<Id> {
  claim every id: Id {
    result.has(id) == (@rollout.after.meaning(id) != @wanted.meaning(id))
  }

  @rollout.after.changed_from(@wanted)
}

data StageLines { text: List<u8>, visit_count: Int }

fn WorkOrder.stage_lines(self, steps: [Step]) -> StageLines {
  var text = "stage {steps[0].stage}\n".into_bytes()
  visit_count =
    @add_site_lines(edit text, "visit ", steps, step => step.antenna, step => @action(step))
  StageLines { text, visit_count }
}

// Adds a line for each site that has any of this work, and returns how many that is.
fn WorkOrder.add_site_lines<T: Copy>(
  self,
  edit text: List<u8>,
  opening: Str,
  work: [T],
  antenna_of: fn(T) -> Id,
  action_of: fn(T) -> Text,
) -> Int {
  sites = work.group_by(item => @roster.site_bytes(antenna_of(item)))
  for site, items in sites {
    text.extend(opening)
    text.extend(site)
    for at, item in items {
      text.extend(if at == 0 { ": " } else { ", " })
      text.extend(@roster.name_text(antenna_of(item)))
      text.extend(action_of(item))
    }

    text.push('\n')
  }

  sites.size
}

fn WorkOrder.action(self, step: Step) -> Text {
  if step.is_pause { return " pauses" }
  now = @rollout.after.channel(step.antenna)
  if @rollout.timings[step.antenna].pause is not none and now is some(channel) {
    return " resumes on {channel}"
  }

  wording.job(@rollout.before.channel(step.antenna), now)
}

fn WorkOrder.undone_job(self, antenna: Id) -> Text {
  wording.job(@rollout.before.channel(antenna), @wanted.channel(antenna))
}
