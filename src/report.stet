// Writes a plan file: a line for each antenna, a line for each site to revisit, and then `end`.
import ./channels { Channel }
import ./graph { Graph }
import ./old_plan { OldPlan }
import ./pen { Pen, Stamp }
import ./plan { Plan }
import ./roster { Id }
import ./tuning { base_code, far_code }

const families_per_piece = 4096

// The graph has the links of the antennas that have no channel. `numbers` has the channel that each
// code stands for, as text.
pub type Report { plan: Plan, graph: Graph, old_plan: read OldPlan?, numbers: List<Stamp> }

pub fn Report.new(take plan: Plan, take graph: Graph, old_plan: read OldPlan?) -> Report {
  numbers = List.filled_by(256, code => Stamp.of("{Int(plan.tuned.base) + code - base_code}"))
  Report { plan, graph, old_plan, numbers }
}

// Some of the file, and how many sites to revisit it lists.
pub data Piece { text: List<u8>, site_count: Int = 0 }

// The file is its pieces, one after another.
pub fn Report.piece_count(self) -> Size {
  @plan.roster.families.size.ceil_div(families_per_piece) + 1
}

pub fn Report.piece(self, number: Size) -> Piece {
  if number + 1 == @piece_count() { @ending() } else { Piece { text: @antenna_lines(number) } }
}

// One line, for whoever ran the command.
pub fn Report.summary(self, site_count: Int) -> Text {
  count = @plan.roster.size()
  blocked = @plan.tuned.untuned().size
  changes = if @old_plan is some(earlier) { " ({changes_since(earlier, @plan)})" } else { "" }
  "{count.with_noun("antenna", "antennas")}{changes}, {blocked.with_commas()} without a channel, "
    + "{site_count.with_noun("site", "sites")} to revisit"
}

fn changes_since(old_plan: OldPlan, plan: Plan) -> Text {
  added = old_plan.pasts.waiting().size
  were_on = plan.tuned.changed_from(old_plan.pasts).filter(id => old_plan.pasts.dial(id) is :on(_))
  lost = were_on.count(id => plan.tuned.channel(id) is none)
  retuned = were_on.size - lost
  "{added.with_commas()} added, {old_plan.removed.with_commas()} removed, "
    + "{retuned.with_commas()} retuned, {lost.with_commas()} off the air"
}

const channel_keyword = Stamp.of("channel ")
const space = Stamp.of(" ")
const equals = Stamp.of("=")
const newline = Stamp.of("\n")

// About what an antenna takes, with its share of the lists of blockers.
const usual_line_size = 30

simd fn Report.antenna_lines(self, number: Size) -> List<u8> {
  roster = @plan.roster
  families = roster.families.chunk_up_to(number, families_per_piece)
  var pen = Pen.new(usual_line_size * families.sum(family => Int(family.size)))
  for family in families {
    for member in 0..family.size {
      id = family.first + Id(member)
      if @plan.tuned.codes[id] < base_code {
        @add_blocked(edit pen, id)
        continue
      }

      pen.stamp(channel_keyword)
      pen.add_name(family.name.plus(member), roster.spellings)
      pen.stamp(space)
      @add_channel(edit pen, id)
      pen.stamp(newline)
    }
  }

  pen.finish()
}

inline fn Report.add_channel(self, edit pen: Pen, id: Id) {
  code = @plan.tuned.codes[id]
  if code != far_code {
    pen.stamp(@numbers[code])
  } else if @plan.tuned.channel(id) is some(channel) {
    pen.add("{channel}")
  }
}

// A neighbor blocks an antenna if it rules out any of that antenna's allowed channels.
simd fn Report.add_blocked(self, edit pen: Pen, id: Id) {
  roster = @plan.roster
  allowed = roster.permit(id).allowed[..]
  var blockers = List<Id>()
  blockers.reserve(@graph.links(id).size())
  @graph.links(id).each(link => {
    channel = @plan.tuned.channel(link.neighbor) else return
    if channels.overlaps(allowed, channels.too_close_to(channel, link.gap)) {
      roster.families.prefetch(roster.family_number(link.neighbor))
      blockers.push(link.neighbor)
    }
  })

  blockers.sort()
  pen.add("blocked ")
  pen.add_name(roster.name(id), roster.spellings)
  pen.add(" by")
  for blocker in blockers {
    pen.stamp(space)
    pen.add_name(roster.name(blocker), roster.spellings)
    pen.stamp(equals)
    @add_channel(edit pen, blocker)
  }

  pen.stamp(newline)
}

fn Report.ending(self) -> Piece {
  jobs = jobs_by_site(@plan, @old_plan)
  var text = ""
  for site, work in jobs { text.add("revisit {site}: {work}\n") }
  text.add("end\n")
  Piece { text: text.into_bytes(), site_count: jobs.size }
}

// Returns what needs attention at each site, in the order of the antennas.
fn jobs_by_site(plan: Plan, old_plan: read OldPlan?) -> Map<Text, Text> {
  // A first plan has nothing to differ from.
  pasts = if old_plan is some(earlier) { earlier.pasts } else { plan.tuned }
  var antennas = (plan.tuned.untuned() + plan.tuned.changed_from(pasts)).sorted()
  antennas.dedup()

  var jobs = Map<Text, Text>()
  for id in antennas {
    change = job(pasts.channel(id), plan.tuned.channel(id)) else continue
    edit work = jobs.get_or_insert(plan.roster.site_text(id), "")
    work.add("{if work.is_empty() { "" } else { ", " }}{plan.roster.name_text(id)} {change}")
  }

  jobs
}

fn job(was: Channel?, now: Channel?) -> Text? {
  // A site is passed over only for an antenna that stays on the channel that it had.
  claim (result is none) == (now is not none and now == was)

  match (was, now) {
    (none, none) => "has no channel"
    (none, some(after)) => "gets {after}"
    (some(before), none) => "loses {before}"
    (some(before), some(after)) if before != after => "moves from {before} to {after}"
    (some(_), some(_)) => none
  }
}
