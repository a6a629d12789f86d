// Reads a plan file back, to repair it.
import cores
import masks
import ./channels { Channel }
import ./lines { Reader, Refused }
import ./names { Place, short_size }
import ./network { Network }
import ./proofreading
import ./roster { Id }
import ./source { Part, Piece, Source, padding }
import ./statements
import ./tuning { Dial, Tuning }

// In `pasts`, an antenna that was blocked is off, and one that the old plan doesn't mention, and so
// has been added since, is waiting. `removed` counts those that are no longer in the network.
pub data OldPlan { pasts: Tuning, removed: Int }

// Fails with the file's mistake.
pub fn OldPlan.parse(file: [u8], network: Network) -> OldPlan {
  OldPlan.read(Source.of(file), network) catch _ {
    proofreading.check_plan(file, network)
    panic("a plan was refused, but has no mistake")
  }
}

data Progress { plan: OldPlan, has_ended: Bool = false }

pub fn OldPlan.read(source: Source, network: Network) -> OldPlan fails Refused {
  base = network.roster.lowest_channel()
  progress = cores.fold(
    source.parts(),
    :in_order,
    Progress {
      plan: OldPlan { pasts: Tuning.all_waiting(network.roster.size(), base), removed: 0 },
    },
    part => read_part(source, part, network, base),
    (edit progress, take entries) => progress.add(entries),
  )

  if not progress.has_ended { fail Refused {} }
  take progress.plan
}

// Antennas that the plan lists one after another, as the network does.
data Run { first: Id, size: Size }

// What one part of the file says. `dials` has each run's in turn, and `next` would extend the last.
data Entries {
  runs: List<Run> = [],
  dials: Tuning,
  next: Size = 0,
  removed: Int = 0,
  has_ended: Bool = false,
}

fn Progress.add(edit self, entries: Entries) {
  has_entries = not entries.runs.is_empty() or entries.removed > 0 or entries.has_ended
  if @has_ended and has_entries { fail Refused {} }

  var from = 0
  for run in entries.runs {
    if not @plan.pasts.fill_waiting(run.first, entries.dials, from, run.size) { fail Refused {} }
    from += run.size
  }

  @plan.removed += entries.removed
  @has_ended = @has_ended or entries.has_ended
}

fn read_part(source: Source, part: Part, network: Network, base: Channel) -> Entries {
  var entries = Entries { dials: Tuning.all_waiting(0, base) }
  source.each_piece(part, piece => entries.read_piece(piece, network) catch _ { fail Refused {} })
  entries
}

simd fn Entries.read_piece(edit self, piece: Piece, network: Network) {
  var at: Size = 0
  while at < piece.end {
    if @add_usual(piece.text[at..at + padding], network) is some(size) {
      at += size
    } else {
      line = piece.line(at)
      @add_any(line, network)
      at += line.size
    }
  }
}

const keyword = "channel "

// Adds a line as the planner writes it, if it gives the next antenna a channel, and that antenna's
// name is short. Returns the line's size.
inline fn Entries.add_usual(edit self, line: [u8], network: Network) -> Size? {
  require line.size == padding

  stops = u64(~masks.bitmask_x32(k => line[k] >= '$')) & (u64.max_value() <<% keyword.size)
  name_end = masks.first_set_bit(stops)
  newline = masks.first_set_bit(masks.clear_first_set_bit(stops))
  name_size = name_end - keyword.size
  is_usual = line.starts_with(keyword)
    and (1 <= name_size <= short_size and line[name_end] == ' ')
    and (name_end + 1 < newline < 32 and line[newline] == '\n')
    and @next < network.roster.size()
  if not is_usual { return none }

  id = Id(@next)
  name = network.roster.name(id)
  if name != Place.new(keyword.size, name_size).name_in(line) or name.is_long() { return none }
  channel = try Channel.of(try line[name_end + 1..newline].parse_digits(10))
  @add(id, :on(channel), network)
  newline + 1
}

fn Entries.add_any(edit self, line: [u8], network: Network) {
  var reader = Reader.new(line)
  first_word = reader.next_word() else return
  entry = statements.read_entry(first_word, edit reader) else return
  if @has_ended { fail Refused {} }
  match entry {
    :antenna(name, channel) => if network.find(name) is some(id) {
      @add(id, Dial.of(channel), network)
    } else {
      @removed += 1
    }
    :end => @has_ended = true
  }
}

inline fn Entries.add(edit self, id: Id, dial: Dial, network: Network) {
  is_off_lock =
    network.roster.permit(id).lock is some(lock) and dial is :on(channel) and channel != lock
  if is_off_lock or @has_ended { fail Refused {} }

  if id != @next or @runs.is_empty() { @runs.push(Run { first: id, size: 0 }) }
  @runs[@runs.size - 1].size += 1
  @dials.push(dial)
  @next = Size(id) + 1
}
