// Reads a plan file back, whether it's the plan on the air or a rollout's new one.
import cores
import ./channels { Channel }
import ./lines { Reader, Refused }
import ./names { Place }
import ./network { Network }
import ./proofreading
import ./roster { Id, Roster }
import ./source { Part, Piece, Source, padding }
import ./statements
import ./tuning { Dial, Tuning }

// In `dials`, a blocked antenna is off, and one that the file doesn't list is undecided. `unknown`
// names the file's antennas that the network lacks, in the file's order. So in an old plan, those
// are the added antennas and the removed ones.
pub data PlanFile { dials: Tuning, unknown: Set<List<u8>> = Set() }

// Fails with the file's mistake.
pub fn PlanFile.parse(file: [u8], network: Network) -> PlanFile {
  PlanFile.read(Source.of(file), network) catch _ {
    proofreading.check_plan(file, network)
    panic("a plan was refused, but has no mistake")
  }
}

data Progress { plan: PlanFile, has_ended: Bool = false }

pub fn PlanFile.read(source: Source, network: Network) -> PlanFile fails Refused {
  base = network.roster.lowest_channel()
  progress = cores.fold(
    source.parts(),
    :in_order,
    Progress { plan: PlanFile { dials: Tuning.all_undecided(network.roster.size(), base) } },
    part => read_part(source, part, network, base),
    (edit progress, take entries) => progress.add(entries),
  )

  if not progress.has_ended { fail Refused {} }
  take progress.plan
}

// Antennas that the plan lists one after another, as the network does. Their dials are from `start`
// up to the next run's.
data Run { first: Id, start: Size }

// What one part of the file says. `dials` has each run's in turn, and `next` would extend the last.
data Entries {
  runs: List<Run> = [],
  dials: Tuning,
  next: Size = 0,
  unknown: List<List<u8>> = [],
  has_ended: Bool = false,
}

fn Progress.add(edit self, take entries: Entries) {
  has_entries = not entries.runs.is_empty() or not entries.unknown.is_empty() or entries.has_ended
  if @has_ended and has_entries { fail Refused {} }

  for number, run in entries.runs {
    size = (entries.runs.get(number + 1)?.start else entries.dials.size()) - run.start
    if not @plan.dials.fill_undecided(run.first, entries.dials, run.start, size) { fail Refused {} }
  }

  for name in take entries.unknown { @plan.unknown.put(name) }
  @has_ended = @has_ended or entries.has_ended
}

fn read_part(source: Source, part: Part, network: Network, base: Channel) -> Entries {
  var entries = Entries { dials: Tuning.all_undecided(0, base) }
  source.each_piece(part, piece => entries.read_piece(piece, network) catch _ { fail Refused {} })
  entries
}

simd fn Entries.read_piece(edit self, piece: Piece, network: Network) {
  var at: Size = 0
  while at < piece.end {
    if not @has_ended and @next < network.roster.size() and not @runs.is_empty() {
      at = @extend_run(piece, at, network.roster)
      if at == piece.end { return }
    }

    line = piece.line(at)
    @add_any(line, network)
    at += line.size
  }
}

// Adds lines for as long as they give the next antenna a channel, and are as the planner writes
// them. Returns where the next line starts.
inline fn Entries.extend_run(edit self, piece: Piece, from: Size, roster: Roster) -> Size {
  var at = from
  for family in roster.families[roster.family_number(Id(@next))..] {
    if family.name.is_long() { return at }
    name_size = family.name.size()
    place = Place.new(keyword.size, name_size)
    for member in @next - family.first..family.size {
      if at == piece.end { return at }
      line = piece.text[at..at + padding]
      rest = line[keyword.size + name_size..]
      is_named = line.starts_with(keyword) and place.name_in(line) == family.name.plus(member)
      if not is_named or rest[0] != ' ' { return at }

      (channel, digit_count) = short_number(rest.load_le64(1))
      if digit_count == 0 or rest[1 + digit_count] != '\n' { return at }
      if roster.permit(Id(@next)).lock is some(lock) and lock != channel { return at }
      @dials.push(:on(channel))
      @next += 1
      at += keyword.size + name_size + digit_count + 2
    }
  }

  at
}

const keyword = "channel "

// Returns the number that these eight bytes start with, and how many digits it has.
inline fn short_number(bytes: u64) -> (Channel, Int) {
  // Digits become 0 to 9, and any other byte gets its top bit set in `others`.
  values = bytes ^ 0x3030_3030_3030_3030
  others =
    (((values & 0x7f7f_7f7f_7f7f_7f7f) + 0x7676_7676_7676_7676) | values) & 0x8080_8080_8080_8080
  count = others.trailing_zeros() / 8
  if count == 0 { return (0, 0) }

  // The digits are joined in pairs, then in fours, and then all together.
  digits = values <<% (64 - 8 * count)
  pairs = ((digits *% (10 * 256 + 1)) >> 8) & 0x00ff_00ff_00ff_00ff
  fours = ((pairs *% (100 * 65_536 + 1)) >> 16) & 0x0000_ffff_0000_ffff
  (Channel((fours *% (10_000 * 4_294_967_296 + 1)) >> 32), count)
}

fn Entries.add_any(edit self, line: [u8], network: Network) {
  var reader = Reader.new(line)
  first_word = reader.next_word() else return
  entry = statements.read_entry(first_word, edit reader) else return
  if @has_ended { fail Refused {} }
  match entry {
    :antenna(name, channel) => if network.find(name) is some(id) {
      @add(id, Dial.of(channel), network)
    } else {
      @unknown.push(name)
    }
    :end => @has_ended = true
  }
}

fn Entries.add(edit self, id: Id, dial: Dial, network: Network) {
  is_off_lock =
    network.roster.permit(id).lock is some(lock) and dial is :on(channel) and channel != lock
  if is_off_lock { fail Refused {} }

  if id != @next or @runs.is_empty() { @runs.push(Run { first: id, start: @dials.size() }) }
  @dials.push(dial)
  @next = Size(id) + 1
}
