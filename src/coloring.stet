// Jones-Plassmann coloring. Each round decides every antenna whose higher-priority neighbors are
// all decided. No two of those are neighbors, so threads can choose their channels at the same
// time, and the result is that of taking the antennas one by one in order of priority.
import parallel
import ./board { Board }
import ./channels { Channel }
import ./roster { Id }

const batch_size = 256

// What one thread decided for a batch of antennas, and the neighbors that were waiting for them.
data Decisions { chosen: List<Channel?>, followers: List<Id> }

// Gives each of these untuned antennas its lowest free channel, if it has one when its turn comes.
// Returns the number of rounds.
pub fn color(edit board: Board, antennas: [Id]) -> ignorable Int {
  var takes_part = List.filled(board.roster.size(), false)
  for antenna in antennas { takes_part[antenna] = true }

  // How many higher-priority neighbors each antenna is still waiting for.
  var waits = List<u32>.filled(board.roster.size(), 0), ready = List<Id>()
  for at, count in parallel.map(antennas, antenna => leader_count(board, takes_part, antenna)) {
    waits[antennas[at]] = count
    if count == 0 { ready.push(antennas[at]) }
  }

  var rounds = 0
  while not ready.is_empty() {
    batches = ready.chunks(batch_size).list()
    var next = List<Id>()
    for number, decisions in parallel.map(batches, batch => decide(board, takes_part, batch)) {
      for at, antenna in batches[number] { board.tune(antenna, decisions.chosen[at]) }
      for follower in decisions.followers {
        waits[follower] -= 1
        if waits[follower] == 0 { next.push(follower) }
      }
    }

    ready = next
    rounds += 1
  }

  rounds
}

fn leader_count(board: Board, takes_part: [Bool], antenna: Id) -> u32 {
  own = board.priorities[antenna]
  var count: u32 = 0
  board.graph.links(antenna).each(link => {
    count += u32(takes_part[link.neighbor] & (board.priorities[link.neighbor] > own))
  })

  count
}

fn decide(board: Board, takes_part: [Bool], batch: [Id]) -> Decisions {
  var followers = List<Id>()
  for antenna in batch {
    own = board.priorities[antenna]
    board.graph.links(antenna).each(link => {
      if takes_part[link.neighbor] & (board.priorities[link.neighbor] < own) {
        followers.push(link.neighbor)
      }
    })
  }

  Decisions { chosen: batch.map(antenna => board.lowest_free_channel(antenna)), followers }
}
