// Writes a work order: the antennas to retire, each stage's visits, and then `end`.
import codec
import parallel
import ./revisits
import ./rollout { Rollout, Step }
import ./roster { Roster }

pub data WorkOrder { roster: read Roster, removed: read Set<List<u8>>, rollout: Rollout }

// `summary` is one line, for whoever ran the command.
pub data Written { text: List<u8>, summary: Text }

pub fn WorkOrder.written(self) -> Written uses nothing {
  var text = List<u8>()
  for name in @removed { text.extend("retire {printable(name)}\n") }

  steps = @rollout.steps()
  stages = parallel.map(steps.chunks_by(step => step.stage), stage => @stage_lines(stage))
  for stage in stages { text.extend(stage.text) }
  text.extend("end\n")

  visit_count = stages.sum(stage => stage.visit_count)
  summary = "{stages.size.with_noun("stage")}, {visit_count.with_noun("visit")}, "
    + "{@rollout.pause_count().with_commas()} paused"
  Written { text, summary }
}

// A removed antenna's name comes from the old plan alone, where any bytes are accepted.
fn printable(name: [u8]) -> Text {
  if name.utf8() is some(text) and not text.char_list().any(char => char.is_unsafe_to_print()) {
    return text
  }

  codec.escape_bytes(name)
}

data StageLines { text: List<u8>, visit_count: Int }

fn WorkOrder.stage_lines(self, steps: [Step]) -> StageLines {
  visits = steps.group_by(step => @roster.site_bytes(step.antenna))
  var text = "stage {steps[0].stage}\n".into_bytes()
  for site, work in visits {
    text.extend("visit ")
    text.extend(site)
    for at, step in work {
      text.extend(if at == 0 { ": " } else { ", " })
      text.extend(@roster.name_text(step.antenna))
      text.extend(@action(step))
    }

    text.push('\n')
  }

  StageLines { text, visit_count: visits.size }
}

fn WorkOrder.action(self, step: Step) -> Text {
  if step.is_pause { return " pauses" }
  now = @rollout.after.channel(step.antenna)
  if @rollout.timings[step.antenna].pause is not none and now is some(channel) {
    return " resumes on {channel}"
  }

  revisits.change(@rollout.before.channel(step.antenna), now)
}
