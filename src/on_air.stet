// Works out the plan that's on the air once crews have done a work order.
import ./lines { Mistake }
import ./plan_file { PlanFile }
import ./order_lines { Listing, Task }
import ./roster { Id, Roster }
import ./rules
import ./tuning { Dial, Tuning }
import ./wording

// `wanted` is the new plan.
pub data OnAir { roster: read Roster, tuned: Tuning, wanted: read Tuning }

// Fails unless the work order is for these two plans, since otherwise one of the three is wrong.
pub fn OnAir.new(roster: Roster, old_plan: PlanFile, wanted: Tuning, order: Listing) -> OnAir {
  claim if succeeds {
    result.roster == roster and rules.is_on_air(old_plan.dials, wanted, order, result.tuned)
  }

  removed = old_plan.unknown.map(name => wording.retired_name(name).into_bytes())
  if order.retired.sorted() != removed.sorted() {
    fail Mistake {
      message: "it doesn't retire exactly the old plan's antennas that the network lacks",
    }
  }

  tuned = carry_out(roster, old_plan.dials, order.visits)
  if carry_out(roster, tuned, order.later).changed_from(wanted).first() is some(antenna) {
    fail Mistake {
      message: "it doesn't lead from the old plan to the new one for {roster.name_text(antenna)}",
    }
  }

  OnAir { roster, tuned, wanted }
}

fn carry_out(roster: Roster, start: Tuning, tasks: [Task]) -> Tuning {
  claim succeeds == rules.can_be_done(start, tasks)
  claim if succeeds {
    every antenna: Id {
      result.meaning(antenna) == rules.after_tasks(start, tasks, antenna)
    }
  }

  var tuned = copy start
  for task in tasks {
    was = tuned.channel(task.antenna)
    is_as_expected = if task.is_pause { was is not none } else { was == task.was }
    if not is_as_expected {
      fail Mistake {
        message: "it doesn't start from the old plan for {roster.name_text(task.antenna)}",
      }
    }

    tuned.set(task.antenna, Dial.of(task.now))
  }

  tuned
}

pub fn OnAir.text(self) -> Text {
  var text = ""
  for id in 0..@roster.size() {
    name = @roster.name_text(Id(id))
    match @tuned.dial(Id(id)) {
      :on(channel) => text.add("channel {name} {channel}\n")
      :off => text.add("blocked {name}\n")
      // An added antenna that is left for later has no line, so a repair still makes room for it.
      :undecided => if @wanted.dial(Id(id)) is :off { text.add("blocked {name}\n") }
    }
  }

  text + "end\n"
}

// One line, for whoever ran the command.
pub fn OnAir.summary(self) -> Text {
  "{@tuned.on_air().size.with_noun("antenna")} on the air, "
    + "{@tuned.changed_from(@wanted).size.with_commas()} left for later"
}
