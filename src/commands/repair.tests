// `towers repair`
import random
import server/scenarios { CommandResult, read_file, run_command, write_file }
import ../main { first_network, first_plan, refusal, with_tool }
import ../plain_reader
import ../samples

const added_tower =
  "\nantenna pier-1 pier 9\napart pier-1 far 1\nantenna pier-2 pier 6\napart pier-2 mill-1 1\n"

test "a plan is repaired in place when a tower is added" with scenarios {
  with_tool(() => {
    write_file("net", first_network.replace("1-2,6", "1-2,6-7") + added_tower)
    write_file("plan", first_plan)
    expect run_command("repair net plan -o plan") == CommandResult {
      stderr: "towers: 6 antennas (2 added, 0 removed, 1 retuned, 0 off the air), "
        + "2 without a channel, 3 sites to revisit\n",
    }

    expect read_file("plan") == """
      channel hill-1 2
      blocked hill-2 by hill-1=2
      channel mill-1 7
      channel far 9
      blocked pier-1 by far=9
      channel pier-2 6
      revisit hill: hill-2 has no channel
      revisit mill: mill-1 moves from 6 to 7
      revisit pier: pier-1 has no channel, pier-2 gets 6
      end

      """
  })
}

test "a repair refuses an old plan that's missing or that disagrees with a lock" with scenarios {
  with_tool(() => {
    expect run_command("repair net plan") == refusal(2, "plan: no such file or folder")
    write_file("plan", "channel hill-1 3\nend\n")
    expect run_command("repair net plan")
      == refusal(1, "plan:1: hill-1 is on channel 3 here, but is locked to 2")
  })
}

test "a repair blames the network for the network's mistakes" with scenarios {
  with_tool(() => {
    write_file("plan", first_plan)
    write_file("net", "antenna a s")
    expect run_command("repair net plan")
      == refusal(1, "net:1: expected the allowed channels, such as 1-8,12")
    write_file("net", "antenna a s 1 locked 1\nantenna b s 1 locked 1\napart a b 1\n")
    expect run_command("repair net plan")
      == refusal(1, "net: a and b are both locked, but aren't 1 apart")
  })
}

const live_plan = """
  channel hill-1 1
  channel town-1 4
  blocked farm-1 by hill-1=1
  revisit farm: farm-1 has no channel
  end

  """

test "a network without antennas is refused, whatever may be dropped" with scenarios {
  with_tool(() => {
    write_file("net", each("", "# exported on Monday\n\n", "# CRs alone\rantenna a s 1\r"))
    write_file("live", live_plan)
    command = each("plan net", "repair net live", "repair net live --drop 100")
    expect run_command(command + each("", " -o live", " -o new"))
      == refusal(1, "net: the network has no antennas")
    expect read_file("live") == live_plan and read_file("new") is none
  })
}

test "a network that's cut short is refused, unless --drop covers what it lost" with scenarios {
  with_tool(() => {
    write_file("net", "antenna hill-1 hill 1-3\n")
    write_file("live", live_plan)
    command = "repair net live" + each("", " --drop 0", " --drop 1")
    expect run_command(command + each("", " -o live", " -o new")) == refusal(
      1,
      "net: the network lacks 2 antennas of the old plan, starting with town-1. "
        + "If that's on purpose, use --drop 2",
    )
    expect read_file("live") == live_plan and read_file("new") is none

    expect run_command("repair net live --drop 2") == CommandResult {
      stdout: "channel hill-1 1\nend\n",
      stderr: "towers: 1 antenna (0 added, 2 removed, 0 retuned, 0 off the air), "
        + "0 without a channel, 0 sites to revisit\n",
    }
  })
}

fn names_in(plan_file: Str) -> Set<Text> {
  Set.of(plain_reader.entries(plan_file).map(((name, _)) => name))
}

test "wherever a network is cut, a repair drops no more than allowed, or changes nothing" (
  seed: u32,
) with scenarios {
  set_time_limit(120s)
  sample = samples.sample(seed)
  (whole, old_plan) = (sample.file().lines(), sample.stale_plan(seed))
  var rng = random.new(seed)
  with_tool(() => {
    for _ in 0..6 {
      kept = whole.first_items(rng.below(sample.masts.size + 3)).join("\n")
      declared = Set.of(plain_reader.antennas(kept).map(antenna => antenna.name))
      removed = names_in(old_plan).difference(declared)
      limit = [0, max(removed.size - 1, 0), removed.size, removed.size + 1][rng.below(4)]
      write_file("net", kept)
      write_file("live", old_plan)

      outcome =
        run_command("repair net live -o live" + if limit > 0 { " --drop {limit}" } else { "" })
      saved = read_file("live") else panic("the plan is gone")
      if declared.is_empty() or removed.size > limit {
        expect (outcome.exit_code, outcome.stdout) == (1, "") and saved == old_plan
      } else {
        expect outcome.exit_code == 0 and names_in(saved) == declared
      }
    }
  })
}

test "only an antenna's own line in the old plan counts toward --drop, and once" with scenarios {
  with_tool(() => {
    write_file("net", "antenna a s 1\n")
    write_file("live", "channel a 1\nchannel g 1\nchannel g 2\nblocked h by a=1\nend\n")
    within_limit = run_command("repair net live --drop 2")
    expect (within_limit.exit_code, within_limit.stdout) == (0, "channel a 1\nend\n")
    expect within_limit.stderr.contains(" 2 removed")

    write_file("net", "antenna a s 1\nantenna b t 2\n")
    write_file(
      "live",
      "channel a 1\nblocked b by ghost=2\nrevisit t: b has no channel\nrevisit u: ghost gets 2\nend\n",
    )
    mentioned = run_command("repair net live")
    expect (mentioned.exit_code, mentioned.stdout)
      == (0, "channel a 1\nchannel b 2\nrevisit t: b gets 2\nend\n")
  })
}

test "a renamed antenna's old name is removed, though the plan is no shorter" with scenarios {
  with_tool(() => {
    write_file("live", first_plan)
    write_file("net", first_network.replace("mill-1", "mill-A"))
    expect run_command("repair net live").stderr
      .contains("lacks 1 antenna of the old plan, starting with mill-1.")
  })
}

test "an old plan of just its end line has every antenna added" with scenarios {
  with_tool(() => {
    write_file("live", "end\n")
    expect run_command("repair net live").stderr
      .starts_with("towers: 4 antennas (4 added, 0 removed")
  })
}

test "any other mistake is reported ahead of missing antennas" with scenarios {
  with_tool(() => {
    write_file("live", live_plan)
    write_file("net", "antenna a s 1 locked 1\nantenna b s 1 locked 1\napart a b 1\n")
    expect run_command("repair net live")
      == refusal(1, "net: a and b are both locked, but aren't 1 apart")
    write_file("net", "antenna farm-1 farm 1\nantenna town-1 town 1-4 locked 2")
    expect run_command("repair net live")
      == refusal(1, "live:2: town-1 is on channel 4 here, but is locked to 2")
    write_file("net", "apart a b 1")
    expect run_command("repair net live") == refusal(1, "net:1: there's no antenna named a")

    write_file("net", each("", "antenna hill-1 hill 1-3"))
    write_file("live", live_plan.trim_suffix("end\n"))
    expect run_command("repair net live")
      == refusal(1, "live: the plan has no 'end' line, so it may be cut short")
    expect run_command("repair net x") == refusal(2, "x: no such file or folder")
  })
}

test "--drop takes any whole number and nothing else, and `plan` doesn't take it" with scenarios {
  with_tool(() => {
    write_file("net", "antenna hill-1 hill 1-3\n")
    write_file("live", live_plan)
    for wrong in ["--drop -1", "--drop 2.5", "--drop all", "--drop ''", "--drop"] {
      expect run_command("repair net live -o live {wrong}").exit_code == 2
    }

    for count in 0..2 {
      outcome = run_command("plan net --drop {count}")
      expect (outcome.exit_code, outcome.stdout) == (2, "")
    }

    expect read_file("live") == live_plan
    expect run_command("repair net live --drop {"9".repeat(40)}").exit_code == 0
  })
}

test "a removed antenna's name can't control the terminal" with scenarios {
  with_tool(() => {
    write_file("live", concat(["channel \u{1b}[2J", [0xff], " 1\nend"]))
    outcome = run_command("repair net live")
    expect outcome.exit_code == 1 and outcome.stderr.contains("[2J")
    expect not outcome.stderr.contains("\u{1b}")
  })
}

test "a lock is changed by unlocking the antenna, rolling the move out and locking it again"
    with scenarios {
  rest = "\nantenna b town 1-3\napart a b 2\n"
  with_tool(() => {
    write_file("old", "channel a 1\nchannel b 3\nend\n")
    write_file("locked", "antenna a hill 1-3 locked 3" + rest)
    expect run_command("repair locked old")
      == refusal(1, "old:1: a is on channel 1 here, but is locked to 3")

    write_file("unlocked", "antenna a hill 3" + rest)
    expect run_command("repair unlocked old -o new").exit_code == 0
    expect run_command("rollout unlocked old new --pause 1").stdout == """
      stage 1
      visit town: b pauses
      stage 2
      visit hill: a moves from 1 to 3
      stage 3
      visit town: b resumes on 1
      end

      """
    expect run_command("repair locked new").stdout == "channel a 3\nchannel b 1\nend\n"
  })
}
