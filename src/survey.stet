// What a repair needs to know of the graph. It only looks at the antennas that have no channel, and
// at those that it may retune, so it only builds their links.
import masks
import parallel
import ./channels { is_within }
import ./graph { Graph, stretches_of }
import ./id_set { IdSet }
import ./mail { Mail, Sorter }
import ./roster { Id }
import ./separations { Batch, Field, Rows, batch_size }
import ./tuning { Tuning, base_code, far_code, off_code }

// `clashing` has the antennas that are too close to another, in order. The graph has the links of
// those, of the undecided antennas, of the neighbors of both, and of the antennas that are off.
pub data Survey { graph: Graph, clashing: List<Id> }

pub fn Survey.new(separations: [Batch], tuned: Tuning) -> Survey {
  // There's seldom a clash, so this first hopes for none.
  undecided = tuned.undecided()
  first_try = around(undecided, separations, tuned)
  if first_try.clashing.is_empty() { return first_try }
  around((undecided + first_try.clashing).sorted(), separations, tuned)
}

// *Marks* are a copy of a tuning's codes, with this in place of each that's near a cause. It's
// below every channel's code, as `off_code` is, so one comparison finds all whose links are wanted.
const near_mark: u8 = base_code - 1

fn around(causes: [Id], separations: [Batch], tuned: Tuning) -> Survey {
  var marks = copy tuned.codes
  for antenna in with_neighbors(causes, separations, tuned.size()) { marks[antenna] = near_mark }

  var sent = List<Mail>(), clashing = IdSet.new(tuned.size())
  stretches = stretches_of(separations)
  for (mail, clashes) in take parallel.map(stretches, stretch => scan(stretch, tuned, marks)) {
    sent.push(mail)
    for antenna in clashes { clashing.add(antenna) }
  }

  Survey { graph: Graph.from_mail(tuned.size(), sent, []), clashing: clashing.list() }
}

// Added antennas are usually together in the file, and then most batches needn't be unpacked.
fn with_neighbors(antennas: [Id], separations: [Batch], antenna_count: Size) -> List<Id> {
  var given = IdSet.new(antenna_count)
  for antenna in antennas { given.add(antenna) }

  stretches = stretches_of(separations)
  parallel
    .fold(
      stretches.size,
      4,
      given,
      (edit found, number) => {
        var rows = Rows {}
        for batch in stretches[number] {
          if not may_have(batch.first, antennas) and not may_have(batch.second, antennas) {
            continue
          }

          batch.unpack(edit rows)
          for row in 0..rows.size {
            if given.has(rows.firsts[row]) { found.add(rows.seconds[row]) }
            if given.has(rows.seconds[row]) { found.add(rows.firsts[row]) }
          }
        }
      },
      (edit found, take more) => found.add_all(more),
    )
    .list()
}

fn may_have(column: Field, antennas: [Id]) -> Bool {
  antennas.get(antennas.partition_point(id => id < column.low)) is some(next)
    and next <= column.high
}

// Posts the links of the antennas that are near or off, and returns the antennas that clash.
simd fn scan(batches: [Batch], tuned: Tuning, marks: [u8]) -> (Mail, List<Id>) {
  var sorter = Sorter.new(tuned.size()), clashing = List<Id>(), rows = Rows {}
  var ones = [u8(0); batch_size], others = [u8(0); batch_size], gaps = [u8(0); batch_size]
  for number, batch in batches {
    if batches.get(number + 1) is some(next) { next.prefetch() }
    batch.unpack(edit rows)
    for row in 0..rows.size {
      (ones[row], others[row]) = (marks[rows.firsts[row]], marks[rows.seconds[row]])
    }

    // No two codes are as far apart as the widest gap that a byte holds.
    for row in 0..batch_size { gaps[row] = u8(min(rows.gaps[row], 255)) }
    for from in 0..rows.size by 64 {
      var doubts =
        masks.bitmask_x64(k => is_doubtful(ones[from + k], others[from + k], gaps[from + k]))
      while doubts != 0 {
        row = from + masks.first_set_bit(doubts)
        if row >= rows.size { break }
        doubts = masks.clear_first_set_bit(doubts)

        (first, second, gap) = (rows.firsts[row], rows.seconds[row], rows.gaps[row])
        if ones[row] < base_code { sorter.post(first, second, gap) }
        if others[row] < base_code { sorter.post(second, first, gap) }
        if ones[row] == off_code or others[row] == off_code { continue }
        one = tuned.channel(first) else continue
        if is_within(one, tuned.channel(second), gap) { clashing.extend([first, second]) }
      }
    }
  }

  (sorter.finish(), clashing)
}

// Returns false only if neither antenna is near or off, and they're far enough apart.
inline fn is_doubtful(one: u8, other: u8, gap: u8) -> Bool {
  (low, high) = (min(one, other), max(one, other))
  (low < base_code) | (high == far_code) | (high - low < gap)
}
