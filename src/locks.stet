// Refuses a network whose locked antennas are too close to each other.
import ./channels { is_within }
import ./graph { Graph }
import ./lines { Mistake }
import ./roster { Id, Roster }
import ./tuning { Tuning }

// Has the locked antennas on their locks, and the rest undecided.
pub fn alone(roster: Roster) -> Tuning {
  Tuning.filled_by(roster.size(), roster.lowest_channel(), id => {
    if roster.permit(id).lock is some(lock) { :on(lock) } else { :undecided }
  })
}

// Fails with the first two locks that clash.
pub fn check(roster: Roster, graph: Graph) {
  locked = alone(roster)
  check_among(locked.on_air(), roster, graph, locked)
}

// Only looks at the locks of these antennas, which are in order. `tuned` has every locked antenna
// on its lock. It's quicker to read than the permits are, and rules out nearly every clash.
pub fn check_among(antennas: [Id], roster: Roster, graph: Graph, tuned: Tuning) {
  for at, antenna in antennas {
    graph.prefetch_ahead(antennas, at, later => roster.permit_numbers.prefetch(later))
    lock = roster.permit(antenna).lock else continue
    links = graph.links(antenna)
    if not links.any(link => is_within(lock, tuned.channel(link.neighbor), link.gap)) { continue }
    for link in links.sorted() {
      if not is_within(lock, roster.permit(link.neighbor).lock, link.gap) { continue }
      names = "{roster.name_text(antenna)} and {roster.name_text(link.neighbor)}"
      fail Mistake { message: "{names} are both locked, but aren't {link.gap} apart" }
    }
  }
}
