// towers plan NETWORK [-o FILE] [-j N]
// towers repair NETWORK PLAN [--drop N] [-o FILE] [-j N]
// towers rollout NETWORK OLD NEW [--drop N] [--pause N] [--skip SITE]... [-o FILE] [-j N]
// towers on-air NETWORK OLD NEW ORDER [-o FILE] [-j N]
import cli
import cores
import io
import system
import ./failure { blame, unwritten }
import ./graph { Graph }
import ./input { check_not_overwritten, read_network, read_order, read_plan }
import ./lines { Mistake }
import ./locks
import ./network { Network }
import ./new_plan
import ./plan_file { PlanFile }
import ./on_air { OnAir }
import ./output
import ./planner
import ./report { Report }
import ./roster { Id }
import ./rules
import ./skips
import ./work_order { WorkOrder }

// Assigns radio channels to antennas, keeping each interfering pair far enough apart.
data Options {
  out: cli.File?,         // write the plan or work order to this file, and not to standard output
  threads: ThreadCount?,  // use at most this many threads (the plan is the same for any number)
  command: Command,
}

type Command =
  // assign channels to a whole network
  | plan(network: cli.File)
  // update a plan for a network that has changed
  | repair(network: cli.File, plan: cli.File, RepairOptions)
  // list the work that takes crews safely from the plan that's on the air to a new one
  | rollout(network: cli.File, old: cli.File, new: cli.File, RolloutOptions)
  // give the plan that's on the air once crews have done a rollout's work order
  | on_air(network: cli.File, old: cli.File, new: cli.File, order: cli.File)

data RepairOptions {
  drop: Limit = Limit { count: 0 },  // let at most this many antennas leave the plan
}

data RolloutOptions {
  drop: Limit = Limit { count: 0 },  // let at most this many antennas be retired
  pause: Limit = Limit { count: 0 },  // let at most this many antennas go off the air for a while
  skip: List<Text>,  // leave this site's jobs, and those that wait for them, for later
}

type ThreadCount = Int where it >= 1, "must be at least 1"

Options is cli.Cli {
  out as "-o --out FILE", threads as "-j --threads N", command as "COMMAND"
}

RepairOptions is cli.Cli { drop as "--drop N" }

RolloutOptions is cli.Cli {
  drop as "--drop N", pause as "--pause N", skip as "--skip SITE"
}

// Any whole number will do. One that's too large for a Size allows as much as the largest does.
data Limit { count: Size }

Limit is Shown {
  fn text(self) -> Text { "{@count}" }
}

Limit is FromText {
  misfit = "must be a whole number, 0 or more"
  fn read(text: Str) -> Limit? { Limit { count: try text.bytes.parse_size_clamped() } }
}

// A plan is never empty, and a repair never drops more antennas than the command line allows.
claim before output.write(report, _) {
  report.plan.roster.size() > 0 and any cli.read<Options>(_, _, _, _, _) returned options {
    match options.command {
      :plan(_) => true
      :repair(_, _, given) => any read_plan(_, _) returned old_plan {
        report.plan.pasts == old_plan.dials and old_plan.unknown.size <= given.drop.count
      }
      :rollout(_, _, _, _) | :on_air(_, _, _, _) => false
    }
  }
}

// A work order is between the plans that were read, the new one is safe, and no more antennas are
// retired or paused than the command line allows. No step is at a skipped site, and the stages only
// stop short of the new plan if one is skipped.
claim before output.write_order(order, _) {
  any cli.read<Options>(_, _, _, _, _) returned options {
    options.command is :rollout(_, old_file, new_file, given)
      and order.removed.size <= given.drop.count
      and order.rollout.pause_count() <= given.pause.count
      and (any read_plan(file, network) returned old_plan {
        file == old_file
          and order.roster == network.roster
          and order.rollout.separations == network.separations
          and order.rollout.before == old_plan.dials
          and order.removed == old_plan.unknown
      })
      and (any read_plan(file, _) returned new { file == new_file and order.wanted == new.dials })
      and rules.is_safe(order.roster, order.rollout.separations, order.wanted)
      and rules.keeps_away(order.roster, given.skip, order.rollout.timings)
      and order.has_skips == not given.skip.is_empty()
      and rules.is_on_the_way(
        order.rollout.before, order.rollout.after, order.wanted, order.has_skips,
      )
  }
}

// The plan on the air is what the work order that was read makes of the plans that were read.
claim before output.write_on_air(live, _) {
  any cli.read<Options>(_, _, _, _, _) returned options {
    options.command is :on_air(_, old_file, new_file, order_file)
      and (any read_plan(file, _) returned new { file == new_file and live.wanted == new.dials })
      and any read_plan(file, network) returned old_plan {
        file == old_file
          and live.roster == network.roster
          and any read_order(other, _) returned order {
            other == order_file and rules.is_on_air(old_plan.dials, live.wanted, order, live.tuned)
          }
      }
  }
}

claim never uses files except [files.read, output.write, output.write_order, output.write_on_air]

fn main() -> u8 {
  // A refused command writes no plan or work order, so it leaves a saved one as it was.
  claim if result is 1 | 2 {
    output.write never called
      and output.write_order never called
      and output.write_on_air never called
  }

  options = cli.read<Options>("towers") catch e { return cli.report(e) }
  if options.threads is some(count) { cores.at_most(count) }
  cores.use_huge_pages()
  summary = run(options) catch e {
    return io.report(e.trouble.exit_code, "towers: {system.unquoted_line(e.message)}")
  }

  io.report(0, "towers: {system.unquoted_line(summary)}")
}

// A command stops at its first mistake, so its lines give the order in which those are reported.
fn run(options: Options) -> Text {
  match options.command {
    :plan(network) => plan(network, options.out)
    :repair(network, old_plan, given) => repair(network, old_plan, given.drop, options.out)
    :rollout(network, from, to, given) => roll_out(network, from, to, given, options.out)
    :on_air(network, from, to, order) => tell_on_air(network, from, to, order, options.out)
  }
}

fn plan(network_file: cli.File, out: cli.File?) -> Text {
  check_not_overwritten(network_file, out, "the network")
  var network = read_network(network_file)
  network.drop_index()
  report = blame(network_file, () => planner.plan_all(network))
  blame(network_file, () => check_has_antennas(network))
  publish(report, out)
}

fn repair(network_file: cli.File, old_file: cli.File, limit: Limit, out: cli.File?) -> Text {
  check_not_overwritten(network_file, out, "the network")
  var network = read_network(network_file)
  old_plan = read_plan(old_file, network)
  network.drop_index()
  report = blame(network_file, () => planner.repair(network, old_plan))

  // These come after planning, so that locks that clash are reported first.
  blame(network_file, () => check_has_antennas(network))
  blame(network_file, () => check_drops(old_plan, limit))
  publish(report, out)
}

fn roll_out(
  network_file: cli.File,
  old_file: cli.File,
  new_file: cli.File,
  given: RolloutOptions,
  out: cli.File?,
) -> Text {
  check_not_overwritten(old_file, out, "the old plan")
  check_not_overwritten(new_file, out, "the new plan")
  check_not_overwritten(network_file, out, "the network")
  network = read_network(network_file)
  old_plan = read_plan(old_file, network)
  graph = Graph.new(network.roster.size(), network.separations)
  blame(network_file, () => locks.check(network.roster, graph))
  blame(network_file, () => check_has_antennas(network))
  new = read_plan(new_file, network)
  blame(new_file, () => new_plan.check(new, network))
  skipped = blame(network_file, () => skips.antennas_at(network.roster, given.skip))
  blame(network_file, () => check_drops(old_plan, given.drop))
  order = WorkOrder.new(network, graph, old_plan, new.dials, skipped)
  blame(new_file, () => check_pauses(order, given.pause))
  output.write_order(order, out?.path()) catch e { fail unwritten("the work order", e) }
}

// `out` may be the old plan, which this one takes the place of.
fn tell_on_air(
  network_file: cli.File,
  old_file: cli.File,
  new_file: cli.File,
  order_file: cli.File,
  out: cli.File?,
) -> Text {
  check_not_overwritten(new_file, out, "the new plan")
  check_not_overwritten(order_file, out, "the work order")
  check_not_overwritten(network_file, out, "the network")
  network = read_network(network_file)
  old_plan = read_plan(old_file, network)
  blame(network_file, () => check_has_antennas(network))
  new = read_plan(new_file, network)
  order = read_order(order_file, network)
  live = blame(order_file, () => OnAir.new(network.roster, old_plan, new.dials, order))
  output.write_on_air(live, out?.path()) catch e { fail unwritten("the plan", e) }
  live.summary()
}

fn check_has_antennas(network: Network) {
  if network.roster.size() == 0 { fail Mistake { message: "the network has no antennas" } }
}

// A network has no `end` line, so the antennas that it lacks are the only sign that it's cut short.
fn check_drops(old_plan: PlanFile, limit: Limit) {
  count = old_plan.unknown.size
  if count <= limit.count { return }
  first = old_plan.unknown.key_at(0).utf8_lossy()
  fail Mistake {
    message: "the network lacks {count.with_noun("antenna")} of the old plan, starting with {first}. "
      + "If that's on purpose, use --drop {count}",
  }
}

fn check_pauses(order: WorkOrder, limit: Limit) {
  count = order.rollout.pause_count()
  if count <= limit.count { return }
  first = order.rollout.timings.find_where(timing => timing.pause is not none)
    else panic("a pause was counted")
  fail Mistake {
    message: "the rollout has to pause {count.with_noun("antenna")}, "
      + "starting with {order.roster.name_text(Id(first))}. To allow that, use --pause {count}",
  }
}

// Returns the summary.
fn publish(report: Report, out: cli.File?) -> Text {
  site_count = output.write(report, out?.path()) catch e { fail unwritten("the plan", e) }
  report.summary(site_count)
}
