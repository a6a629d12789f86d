// The sites that an engineer has to revisit, and the lines that end a plan file.
import parallel
import ./pen { Pen, Stamp }
import ./plan { Plan }
import ./plan_text { needs_visit }
import ./roster { Id }
import ./wording

// Returns each site's antennas that have no channel, or not their old one.
pub fn by_site(plan: Plan) -> Map<List<u8>, List<Id>> {
  claim every id: Id {
    if needs_visit(plan, id) {
      any site, antennas in result { site == plan.roster.spelled_site(id) and antennas.has(id) }
    }
  }

  claim every site, antennas in result { is_visit(plan, site, antennas) }

  antennas = to_visit(plan)
  sites = parallel.map(antennas, id => plan.roster.site_bytes(id))
  var visits = Map<List<u8>, List<Id>>()
  for at, id in antennas {
    invariant every done in 0..at {
      visits.get(sites[done]) is some(listed) and listed.has(antennas[done])
    }

    invariant every site, listed in visits { is_visit(plan, site, listed) }

    visits.get_or_insert(sites[at], []).push(id)
  }

  visits
}

spec fn is_visit(plan: Plan, site: [u8], antennas: [Id]) -> Bool {
  antennas.size > 0 and every id in antennas {
    needs_visit(plan, id) and plan.roster.spelled_site(id) == site
  }
}

// They're in the network's order.
fn to_visit(plan: Plan) -> List<Id> {
  claim every id: Id { result.has(id) == needs_visit(plan, id) }

  var antennas = plan.tuned.untuned()
  if plan.pasts is some(pasts) { antennas.append(plan.tuned.changed_from(pasts)) }
  antennas.sort()
  antennas.dedup()
  antennas
}

pub fn ending(plan: Plan, visits: Map<List<u8>, List<Id>>) -> List<u8> {
  claim result
    == visits.entry_list().flat_map(visit => plan_text.visit_line(plan, visit.key, visit.value))
      + "end\n".bytes

  entries = visits.entry_list()
  lines = parallel.map(entries, visit => line(plan, visit.key, visit.value))
  proof flat_map_same(
    lines,
    each => each,
    entries,
    visit => plan_text.visit_line(plan, visit.key, visit.value),
  )
  var text = lines.flatten()
  text.extend("end\n")
  text
}

const no_text = Stamp.of("")

fn line(plan: Plan, site: [u8], antennas: [Id]) -> List<u8> {
  claim result == plan_text.visit_line(plan, site, antennas)

  var pen = Pen.new(128)
  pen.add("revisit ")
  pen.add(site)
  pen.add(":")
  spec opening = pen.written()
  for at, id in antennas {
    invariant pen.written() == opening + plan_text.jobs(plan, antennas[..at])

    pen.add(if at == 0 { " " } else { ", " })
    add_job(edit pen, plan, id)
  }

  pen.add("\n")
  pen.finish()
}

fn add_job(edit pen: Pen, plan: Plan, antenna: Id) {
  claim pen.written() == (old pen).written() + plan_text.job(plan, antenna)

  now = plan.tuned.channel(antenna)
  was = if plan.pasts is some(pasts) { pasts.channel(antenna) } else { now }
  pen.add_between(no_text, plan.roster.name(antenna), plan.roster.spellings, no_text)
  pen.add(wording.job(was, now))
}
