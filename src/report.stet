// Writes a plan file: a line for each antenna, a line for each site to revisit, and then `end`.
import parallel
import ./channels { Channel }
import ./graph { Graph }
import ./roster { Id }
import ./old_plan { OldPlan }
import ./plan { Plan }

const antennas_per_piece = 8192

// The file is its pieces, one after another. The summary is one line, for whoever ran the command.
pub data Report { pieces: List<Text>, summary: Text }

pub fn Report.new(plan: Plan, graph: Graph, old_plan: read OldPlan?) -> Report {
  count = plan.roster.size()
  var pieces = parallel.filled_by(count.ceil_div(antennas_per_piece), piece => {
    start = piece * antennas_per_piece
    var text = ""
    for id in start..min(start + antennas_per_piece, count) {
      add_antenna(edit text, plan, graph, Id(id))
    }

    text
  })

  jobs = jobs_by_site(plan, old_plan)
  var ending = ""
  for site, work in jobs { ending.add("revisit {site}: {work}\n") }
  ending.add("end\n")
  pieces.push(ending)

  blocked = plan.tuned.untuned().size
  changes = if old_plan is some(earlier) { " ({changes_since(earlier, plan)})" } else { "" }
  summary =
    "{count.with_noun("antenna", "antennas")}{changes}, {blocked.with_commas()} without a channel, "
      + "{jobs.size.with_noun("site", "sites")} to revisit"
  Report { pieces, summary }
}

fn changes_since(old_plan: OldPlan, plan: Plan) -> Text {
  added = old_plan.pasts.waiting().size
  were_on = plan.tuned.changed_from(old_plan.pasts).filter(id => old_plan.pasts.dial(id) is :on(_))
  lost = were_on.count(id => plan.tuned.channel(id) is none)
  retuned = were_on.size - lost
  "{added.with_commas()} added, {old_plan.removed.with_commas()} removed, "
    + "{retuned.with_commas()} retuned, {lost.with_commas()} off the air"
}

// A neighbor blocks an antenna if it rules out any of that antenna's allowed channels.
fn add_antenna(edit text: Text, plan: Plan, graph: Graph, id: Id) {
  name = plan.roster.name_text(id)
  if plan.tuned.channel(id) is some(channel) {
    text.add("channel {name} {channel}\n")
    return
  }

  text.add("blocked {name} by")
  for link in graph.links(id).sorted() {
    channel = plan.tuned.channel(link.neighbor) else continue
    if channels.overlaps(plan.roster.permit(id).allowed, channels.too_close_to(channel, link.gap)) {
      text.add(" {plan.roster.name_text(link.neighbor)}={channel}")
    }
  }

  text.add("\n")
}

// Returns what needs attention at each site, in the order of the antennas.
fn jobs_by_site(plan: Plan, old_plan: read OldPlan?) -> Map<Text, Text> {
  var jobs = Map<Text, Text>()
  for id, now in plan.tuned.channels() {
    // A first plan has nothing to differ from.
    was = if old_plan is some(earlier) { earlier.pasts.channel(Id(id)) } else { now }
    change = job(was, now) else continue
    edit work = jobs.get_or_insert(plan.roster.site_text(Id(id)), "")
    work.add("{if work.is_empty() { "" } else { ", " }}{plan.roster.name_text(Id(id))} {change}")
  }

  jobs
}

fn job(was: Channel?, now: Channel?) -> Text? {
  // A site is passed over only for an antenna that stays on the channel that it had.
  claim (result is none) == (now is not none and now == was)

  match (was, now) {
    (none, none) => "has no channel"
    (none, some(after)) => "gets {after}"
    (some(before), none) => "loses {before}"
    (some(before), some(after)) if before != after => "moves from {before} to {after}"
    (some(_), some(_)) => none
  }
}
