// The text of a plan file, in the words that the claims use. Nothing here runs.
import ./plan { Plan }
import ./roster { Id }
import ./rules
import ./sieve { is_rising }

// The lines of the antennas from `start` up to `end`.
pub spec fn lines(plan: Plan, start: Int, end: Int) -> [u8] {
  decreases end - start

  if end <= start { [] } else { lines(plan, start, end - 1) + line(plan, end - 1) }
}

pub proof fn lines_join(plan: Plan, middle: Int, end: Int) {
  require 0 <= middle <= end
  decreases end
  claim lines(plan, 0, middle) + lines(plan, middle, end) == lines(plan, 0, end)

  if middle < end { lines_join(plan, middle, end - 1) }
}

pub spec fn line(plan: Plan, antenna: Int) -> [u8] {
  opaque
  name = plan.roster.spelled_name(antenna)
  if plan.tuned.meaning(antenna) is some(channel) {
    "channel ".bytes + name + " ".bytes + signed_decimal(channel) + "\n".bytes
  } else {
    "blocked ".bytes + name + " by".bytes + mentions(plan, blockers(plan, antenna)) + "\n".bytes
  }
}

pub spec fn blockers(plan: Plan, antenna: Int) -> [Int] {
  range_list(0, plan.roster.size()).filter(neighbor => blocks(plan, neighbor, antenna))
}

pub spec fn blocks(plan: Plan, neighbor: Int, antenna: Int) -> Bool {
  0 <= neighbor <= Id.max_value()
    and 0 <= antenna <= Id.max_value()
    and rules.blocks(plan.roster, plan.audit.separations, plan.tuned, Id(neighbor), Id(antenna))
}

pub spec fn mentions(plan: Plan, neighbors: [Int]) -> [u8] {
  neighbors.flat_map(neighbor => mention(plan, neighbor))
}

pub spec fn mention(plan: Plan, neighbor: Int) -> [u8] {
  channel = plan.tuned.meaning(neighbor) else return []
  " ".bytes + plan.roster.spelled_name(neighbor) + "=".bytes + signed_decimal(channel)
}

pub proof fn are_the_blockers(plan: Plan, antenna: Id, found: [Id]) {
  require is_rising(found)
  require every neighbor: Id { found.has(neighbor) == blocks(plan, neighbor, antenna) }
  claim found.map(neighbor => Int(neighbor)) == blockers(plan, antenna)

  ids = found.map(neighbor => Int(neighbor))
  prove every id in found { id < plan.roster.size() }
  prove every id in ids {
    range_list(0, plan.roster.size())[id] == id and blocks(plan, id, antenna)
  }

  prove every id in ids { blockers(plan, antenna).has(id) }
  prove every id in blockers(plan, antenna) { found.has(Id(id)) }
  prove every id in blockers(plan, antenna) { ids.has(id) }
  same_members_sorted(ids, blockers(plan, antenna), (a, b) => a < b)
}

// What an antenna was on before this plan. A first plan has nothing to differ from.
pub spec fn earlier(plan: Plan, antenna: Id) -> Int? {
  if plan.pasts is some(pasts) { pasts.meaning(antenna) } else { plan.tuned.meaning(antenna) }
}

// An antenna is only passed over if it stays on the channel that it had.
pub spec fn needs_visit(plan: Plan, antenna: Id) -> Bool {
  antenna < plan.roster.size()
    and (plan.tuned.meaning(antenna) is none
      or plan.tuned.meaning(antenna) != earlier(plan, antenna))
}

pub spec fn job(plan: Plan, antenna: Id) -> [u8] {
  opaque
  plan.roster.spelled_name(antenna) + change(earlier(plan, antenna), plan.tuned.meaning(antenna))
}

pub spec fn change(was: Int?, now: Int?) -> [u8] {
  match (was, now) {
    (none, none) => " has no channel".bytes
    (none, some(after)) => " gets ".bytes + signed_decimal(after)
    (some(before), none) => " loses ".bytes + signed_decimal(before)
    (some(before), some(after)) =>
      " moves from ".bytes + signed_decimal(before) + " to ".bytes + signed_decimal(after)
  }
}

pub spec fn visit_line(plan: Plan, site: [u8], antennas: [Id]) -> [u8] {
  "revisit ".bytes + site + ":".bytes + jobs(plan, antennas) + "\n".bytes
}

pub spec fn jobs(plan: Plan, antennas: [Id]) -> [u8] {
  last = antennas.last() else return []
  jobs(plan, antennas[..antennas.size - 1])
    + (if antennas.size == 1 { " ".bytes } else { ", ".bytes })
    + job(plan, last)
}
