// Puts each job and each pause of a rollout in its stage.
import graph as digraph
import ./channels
import ./graph { Graph }
import ./rings
import ./roster { Id }
import ./tuning { Tuning }

// Stages count from 1.
pub type Stage = u32

// When an antenna is paused, and when its job is done.
pub data Timing { pause: Stage? = none, job: Stage? = none }

// Returns each antenna's timing. Two neighbors may only be too close in `after` if neither changes.
pub fn timings(neighbors: Graph, before: Tuning, after: Tuning) -> List<Timing> uses nothing {
  waits = find_waits(neighbors, before, after)
  is_paused = rings.find_paused(waits)
  order = waits.filter_edges((_, edge) => not is_paused[edge.target]).reverse_toposort() catch _ {
    panic("the pauses have broken every ring")
  }

  var found = List.filled(after.size(), Timing {})
  for antenna in order {
    if before.channel(antenna) == after.channel(antenna) { continue }
    var stage: Stage = 1
    for other in waits.successors(antenna) {
      cleared = if is_paused[other] { 1 } else { found[other].job else panic("it has no job yet") }
      stage = max(stage, cleared + 1)
    }

    found[antenna].job = stage
    for other in waits.successors(antenna) {
      if is_paused[other] {
        found[other].pause = min(found[other].pause else stage, stage - 1)
      }
    }
  }

  found
}

// An edge leads from each job to each neighbor whose old channel is too close to its new one. That
// neighbor has a job too, since it isn't too close afterward.
pub fn find_waits(neighbors: Graph, before: Tuning, after: Tuning) -> digraph.Graph {
  digraph.Graph.parallel_filled_by(after.size(), (edit waited_for, id) => {
    channel = after.channel(id) else return
    if before.channel(id) == channel { return }
    neighbors.links(Id(id)).each(link => {
      if channels.is_within(channel, before.channel(link.neighbor), link.gap) {
        waited_for.push(link.neighbor)
      }
    })
  })
}
