// Writes a plan file: a line for each antenna, a line for each site to revisit, and then `end`.
import parallel
import ./channels
import ./graph { Graph }
import ./network { Id }
import ./plan { Plan }

const antennas_per_piece = 8192

// The file is its pieces, one after another. The summary is one line, for whoever ran the command.
pub data Report { pieces: List<Text>, summary: Text }

pub fn Report.new(plan: Plan, graph: Graph) -> Report {
  count = plan.antennas.size
  var pieces = parallel.filled_by(count.ceil_div(antennas_per_piece), piece => {
    start = piece * antennas_per_piece
    var text = ""
    for id in start..min(start + antennas_per_piece, count) {
      add_antenna(edit text, plan, graph, Id(id))
    }

    text
  })

  jobs = jobs_by_site(plan)
  var ending = ""
  for site, work in jobs { ending.add("revisit {site}: {work}\n") }
  ending.add("end\n")
  pieces.push(ending)

  blocked = plan.tuned.count(channel => channel is none)
  summary = "{count.with_noun("antenna", "antennas")}, {blocked} without a channel, "
    + "{jobs.size.with_noun("site", "sites")} to revisit"
  Report { pieces, summary }
}

// A neighbor blocks an antenna if it rules out any of that antenna's allowed channels.
fn add_antenna(edit text: Text, plan: Plan, graph: Graph, id: Id) {
  antenna = plan.antennas[id]
  if plan.tuned[id] is some(channel) {
    text.add("channel {antenna.name} {channel}\n")
    return
  }

  text.add("blocked {antenna.name} by")
  for link in graph.links(id) {
    channel = plan.tuned[link.neighbor] else continue
    if channels.overlaps(antenna.allowed, channels.too_close_to(channel, link.gap)) {
      text.add(" {plan.antennas[link.neighbor].name}={channel}")
    }
  }

  text.add("\n")
}

// Returns what needs attention at each site, in the order of the antennas.
fn jobs_by_site(plan: Plan) -> Map<Str, Text> {
  var jobs = Map<Str, Text>()
  for id, antenna in plan.antennas {
    if plan.tuned[id] is not none { continue }
    edit work = jobs.get_or_insert(antenna.site, "")
    work.add("{if work.is_empty() { "" } else { ", " }}{antenna.name} has no channel")
  }

  jobs
}
