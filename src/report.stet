// Writes a plan file: a line for each antenna, a line for each site to revisit, and then `end`.
import ./channels { Channel }
import ./locality
import ./pen { Pen, Stamp }
import ./plan { Plan }
import ./plan_text
import ./revisits
import ./roster { Id }
import ./tuning { Tuning, base_code, far_code }

const piece_size = 12_288

// What chose the channels, and what the summary says about that.
pub table Method | warning: Str {
  search         | ""
  fallback       | " (a bug spoiled the usual search, so this plan is from a simpler one)"
}

// `removed` counts the antennas that a repair dropped. The last two have what follows an antenna's
// name, for each code.
pub type Report {
  pub readonly plan: Plan,
  removed: Int,
  pub readonly method: Method,
  line_endings: List<Stamp>,
  blocker_endings: List<Stamp>,
}
  claim are_endings(@line_endings, @plan.tuned.base, " ", "\n")
  claim are_endings(@blocker_endings, @plan.tuned.base, "=", "")

spec fn are_endings(stamps: [Stamp], base: Int, before: [u8], after: [u8]) -> Bool {
  stamps.size == 256 and stamps[far_code].text() == before and every code in 0..Int(far_code) {
    stamps[code].text() == before + signed_decimal(base + code - base_code) + after
  }
}

pub fn Report.new(take plan: Plan, removed: Int, method: Method) -> Report {
  claim result.plan == old plan

  line_endings = endings(plan.tuned.base, " ", "\n")
  blocker_endings = endings(plan.tuned.base, "=", "")
  Report { plan, removed, method, line_endings, blocker_endings }
}

fn endings(base: Channel, before: Str, after: Str) -> List<Stamp> {
  claim are_endings(result, base, before, after)

  List.filled_by(256, code => {
    Stamp.of(
      if code == far_code { before } else { "{before}{Int(base) + code - base_code}{after}" }
    )
  })
}

// The file is its pieces, one after another, and then its ending.
pub fn Report.piece_count(self) -> Size {
  claim @pieces_text(result) == plan_text.lines(@plan, 0, @plan.roster.size())
  claim result == 0 or @piece_start(result - 1) < @plan.roster.size()

  count = @plan.roster.size().ceil_div(piece_size)
  proof pieces_join(self, count)
  count
}

spec fn Report.piece_start(self, number: Int) -> Int {
  min(number * piece_size, @plan.roster.size())
}

pub spec fn Report.piece_text(self, number: Int) -> [u8] {
  plan_text.lines(@plan, @piece_start(number), @piece_start(number + 1))
}

pub spec fn Report.pieces_text(self, count: Int) -> [u8] {
  if count <= 0 { [] } else { @pieces_text(count - 1) + @piece_text(count - 1) }
}

proof fn pieces_join(report: Report, count: Int) {
  require count >= 0
  claim report.pieces_text(count) == plan_text.lines(report.plan, 0, report.piece_start(count))

  if count > 0 {
    pieces_join(report, count - 1)
    plan_text.lines_join(report.plan, report.piece_start(count - 1), report.piece_start(count))
  }
}

// One line, for whoever ran the command.
pub fn Report.summary(self, site_count: Int) -> Text {
  count = @plan.roster.size()
  blocked = @plan.tuned.untuned().size
  changes = if @plan.pasts is some(pasts) { " ({@changes_since(pasts)})" } else { "" }
  "{count.with_noun("antenna", "antennas")}{changes}, {blocked.with_commas()} without a channel, "
    + "{site_count.with_noun("site", "sites")} to revisit{@method.warning}"
}

fn Report.changes_since(self, pasts: Tuning) -> Text {
  added = pasts.undecided().size
  were_on = locality.retuned(pasts, @plan.tuned)
  lost = were_on.count(id => @plan.tuned.channel(id) is none)
  retuned = were_on.size - lost
  "{added.with_commas()} added, {@removed.with_commas()} removed, "
    + "{retuned.with_commas()} retuned, {lost.with_commas()} off the air"
}

const channel_keyword = Stamp.of("channel ")
const blocked_keyword = Stamp.of("blocked ")
const by_keyword = Stamp.of(" by")
const space = Stamp.of(" ")

// About what an antenna takes, with its share of the lists of blockers.
const usual_line_size = 30

pub simd fn Report.piece(self, number: Size) -> List<u8> uses nothing {
  claim result == @piece_text(number)

  start = number * piece_size
  end = min(start + piece_size, @plan.roster.size())
  var pen = Pen.new(usual_line_size * (end - start))
  for id in start..end { @add_line(edit pen, Id(id)) }

  pen.finish()
}

inline fn Report.add_line(self, edit pen: Pen, id: Id) {
  claim pen.written() == (old pen).written() + plan_text.line(@plan, id)

  (roster, code) = (@plan.roster, @plan.tuned.codes[id])
  if code < base_code { return @add_blocked(edit pen, id) }
  pen.add_between(channel_keyword, roster.name(id), roster.spellings, @line_endings[code])
  if code == far_code { @add_far(edit pen, id, "\n") }
}

// Writes a channel that its code doesn't give.
fn Report.add_far(self, edit pen: Pen, id: Id, after: Str) {
  claim if @plan.tuned.meaning(id) is some(channel) {
    pen.written() == (old pen).written() + signed_decimal(channel) + after.bytes
  }

  if @plan.tuned.channel(id) is some(channel) { pen.add("{channel}{after}") }
}

simd fn Report.add_blocked(self, edit pen: Pen, id: Id) {
  proved require id < @plan.roster.size() and @plan.tuned.meaning(id) is none
  claim pen.written() == (old pen).written() + plan_text.line(@plan, id)

  (roster, blockers) = (@plan.roster, @plan.blockers(id))
  pen.add_between(blocked_keyword, roster.name(id), roster.spellings, by_keyword)
  spec opening = pen.written()
  spec ids = blockers.map(blocker => Int(blocker))
  for at, blocker in blockers {
    invariant pen.written() == opening + plan_text.mentions(@plan, ids[..at])

    @add_mention(edit pen, blocker)
  }

  proof plan_text.are_the_blockers(@plan, id, blockers)
  pen.add("\n")
}

inline fn Report.add_mention(self, edit pen: Pen, blocker: Id) {
  proved require @plan.tuned.meaning(blocker) is not none
  claim pen.written() == (old pen).written() + plan_text.mention(@plan, blocker)

  (roster, code) = (@plan.roster, @plan.tuned.codes[blocker])
  pen.add_between(space, roster.name(blocker), roster.spellings, @blocker_endings[code])
  if code == far_code { @add_far(edit pen, blocker, "") }
}

pub data Ending { text: List<u8>, site_count: Int }

pub fn Report.ending(self) -> Ending uses nothing {
  claim result.text == revisits.ending(@plan, revisits.by_site(@plan))
  claim result.site_count == revisits.by_site(@plan).size

  visits = revisits.by_site(@plan)
  Ending { text: revisits.ending(@plan, visits), site_count: visits.size }
}
