// These tests run the real main on a simulated machine.
import random
import server/scenarios { CommandResult, check_all_or_nothing, read_file, run_command, write_file }
import ./plain_reader
import ./samples

const first_network = """
  # far is a neighbor of hill-2, but doesn't block it.
  antenna hill-1 hill 1-4 locked 2
  antenna hill-2 hill 1-3
  antenna mill-1 mill 1-2,6
  antenna far far 9
  apart hill-1 hill-2 2
  apart hill-1 mill-1 3
  apart hill-2 far 1
  """

const first_plan = """
  channel hill-1 2
  blocked hill-2 by hill-1=2
  channel mill-1 6
  channel far 9
  revisit hill: hill-2 has no channel
  end

  """

const first_summary = "towers: 4 antennas, 1 without a channel, 1 site to revisit\n"

fn with_tool(scene: fn()) {
  scenarios.run(main, autostart: false, files: [("net", first_network)], scene)
}

fn refusal(exit_code: u8, message: Str) -> CommandResult {
  CommandResult { exit_code, stderr: "towers: {message}\n" }
}

test "a plan is printed or saved" with scenarios {
  with_tool(() => {
    expect run_command("plan net") == CommandResult { stdout: first_plan, stderr: first_summary }
    expect run_command("plan net -j 1 -o out") == CommandResult { stderr: first_summary }
    expect read_file("out") == first_plan
  })
}

test "files from an editor that adds a byte order mark and CRs are read the same" with scenarios {
  with_tool(() => {
    write_file("net", "\u{feff}" + first_network.replace("\n", "\r\n"))
    write_file("plan", "\u{feff}" + first_plan.replace("\n", "\r\n"))
    expect run_command("plan net").stdout == first_plan
    expect run_command("repair net plan").stdout == first_plan
  })
}

test "a bad network is refused, and the plan that was there is kept" with scenarios {
  with_tool(() => {
    write_file("out", first_plan)
    write_file("net", "antenna a s 1\napart a b 1\n")
    expect run_command("plan net -o out") == refusal(1, "net:2: there's no antenna named b")
    write_file("net", "antenna a s 1 locked 1\nantenna b s 1 locked 1\napart a b 1\n")
    expect run_command("plan net -o out")
      == refusal(1, "net: a and b are both locked, but aren't 1 apart")
    expect read_file("out") == first_plan
  })
}

test "a wrong command line or file name is reported" with scenarios {
  with_tool(() => {
    expect run_command("plan x") == refusal(2, "x: no such file or folder")
    expect run_command("plan net -o ./net") == refusal(2, "--out would overwrite the network")
    expect run_command("plan net -o x/out")
      == refusal(3, "the plan wasn't written: x/out: no such file or folder")
    expect run_command("plan net -j 0").exit_code == 2
    expect run_command("--help").stdout.contains("usage")
  })
}

test "whatever fails, the saved plan is the old one or the new one" with scenarios {
  with_tool(() => {
    write_file("out", "end\n")
    check_all_or_nothing("plan net -o out")
  })
}

const added_tower =
  "\nantenna pier-1 pier 9\napart pier-1 far 1\nantenna pier-2 pier 6\napart pier-2 mill-1 1\n"

test "a plan is repaired in place when a tower is added" with scenarios {
  with_tool(() => {
    write_file("net", first_network.replace("1-2,6", "1-2,6-7") + added_tower)
    write_file("plan", first_plan)
    expect run_command("repair net plan -o plan") == CommandResult {
      stderr: "towers: 6 antennas (2 added, 0 removed, 1 retuned, 0 off the air), "
        + "2 without a channel, 3 sites to revisit\n",
    }

    expect read_file("plan") == """
      channel hill-1 2
      blocked hill-2 by hill-1=2
      channel mill-1 7
      channel far 9
      blocked pier-1 by far=9
      channel pier-2 6
      revisit hill: hill-2 has no channel
      revisit mill: mill-1 moves from 6 to 7
      revisit pier: pier-1 has no channel, pier-2 gets 6
      end

      """
  })
}

test "a repair refuses an old plan that's missing or that disagrees with a lock" with scenarios {
  with_tool(() => {
    expect run_command("repair net plan") == refusal(2, "plan: no such file or folder")
    write_file("plan", "channel hill-1 3\nend\n")
    expect run_command("repair net plan")
      == refusal(1, "plan:1: hill-1 is on channel 3 here, but is locked to 2")
  })
}

test "a repair blames the network for the network's mistakes" with scenarios {
  with_tool(() => {
    write_file("plan", first_plan)
    write_file("net", "antenna a s")
    expect run_command("repair net plan")
      == refusal(1, "net:1: expected the allowed channels, such as 1-8,12")
    write_file("net", "antenna a s 1 locked 1\nantenna b s 1 locked 1\napart a b 1\n")
    expect run_command("repair net plan")
      == refusal(1, "net: a and b are both locked, but aren't 1 apart")
  })
}

const live_plan = """
  channel hill-1 1
  channel town-1 4
  blocked farm-1 by hill-1=1
  revisit farm: farm-1 has no channel
  end

  """

test "a network without antennas is refused, whatever may be dropped" with scenarios {
  with_tool(() => {
    write_file("net", each("", "# exported on Monday\n\n", "# CRs alone\rantenna a s 1\r"))
    write_file("live", live_plan)
    command = each("plan net", "repair net live", "repair net live --drop 100")
    expect run_command(command + each("", " -o live", " -o new"))
      == refusal(1, "net: the network has no antennas")
    expect read_file("live") == live_plan and read_file("new") is none
  })
}

test "a network that's cut short is refused, unless --drop covers what it lost" with scenarios {
  with_tool(() => {
    write_file("net", "antenna hill-1 hill 1-3\n")
    write_file("live", live_plan)
    command = "repair net live" + each("", " --drop 0", " --drop 1")
    expect run_command(command + each("", " -o live", " -o new")) == refusal(
      1,
      "net: the network lacks 2 antennas of the old plan, starting with town-1. "
        + "If that's on purpose, use --drop 2",
    )
    expect read_file("live") == live_plan and read_file("new") is none

    expect run_command("repair net live --drop 2") == CommandResult {
      stdout: "channel hill-1 1\nend\n",
      stderr: "towers: 1 antenna (0 added, 2 removed, 0 retuned, 0 off the air), "
        + "0 without a channel, 0 sites to revisit\n",
    }
  })
}

fn names_in(plan_file: Str) -> Set<Text> {
  Set.of(plain_reader.entries(plan_file).map(((name, _)) => name))
}

test "wherever a network is cut, a repair drops no more than allowed, or changes nothing" (
  seed: u32,
) with scenarios {
  set_time_limit(120s)
  sample = samples.sample(seed)
  (whole, old_plan) = (sample.file().lines(), sample.stale_plan(seed))
  var rng = random.new(seed)
  with_tool(() => {
    for _ in 0..6 {
      kept = whole.first_items(rng.below(sample.masts.size + 3)).join("\n")
      declared = Set.of(plain_reader.antennas(kept).map(antenna => antenna.name))
      removed = names_in(old_plan).difference(declared)
      limit = [0, max(removed.size - 1, 0), removed.size, removed.size + 1][rng.below(4)]
      write_file("net", kept)
      write_file("live", old_plan)

      outcome =
        run_command("repair net live -o live" + if limit > 0 { " --drop {limit}" } else { "" })
      saved = read_file("live") else panic("the plan is gone")
      if declared.is_empty() or removed.size > limit {
        expect (outcome.exit_code, outcome.stdout) == (1, "") and saved == old_plan
      } else {
        expect outcome.exit_code == 0 and names_in(saved) == declared
      }
    }
  })
}

test "only an antenna's own line in the old plan counts toward --drop, and once" with scenarios {
  with_tool(() => {
    write_file("net", "antenna a s 1\n")
    write_file("live", "channel a 1\nchannel g 1\nchannel g 2\nblocked h by a=1\nend\n")
    within_limit = run_command("repair net live --drop 2")
    expect (within_limit.exit_code, within_limit.stdout) == (0, "channel a 1\nend\n")
    expect within_limit.stderr.contains(" 2 removed")

    write_file("net", "antenna a s 1\nantenna b t 2\n")
    write_file(
      "live",
      "channel a 1\nblocked b by ghost=2\nrevisit t: b has no channel\nrevisit u: ghost gets 2\nend\n",
    )
    mentioned = run_command("repair net live")
    expect (mentioned.exit_code, mentioned.stdout)
      == (0, "channel a 1\nchannel b 2\nrevisit t: b gets 2\nend\n")
  })
}

test "a renamed antenna's old name is removed, though the plan is no shorter" with scenarios {
  with_tool(() => {
    write_file("live", first_plan)
    write_file("net", first_network.replace("mill-1", "mill-A"))
    expect run_command("repair net live").stderr
      .contains("lacks 1 antenna of the old plan, starting with mill-1.")
  })
}

test "an old plan of just its end line has every antenna added" with scenarios {
  with_tool(() => {
    write_file("live", "end\n")
    expect run_command("repair net live").stderr
      .starts_with("towers: 4 antennas (4 added, 0 removed")
  })
}

test "any other mistake is reported ahead of missing antennas" with scenarios {
  with_tool(() => {
    write_file("live", live_plan)
    write_file("net", "antenna a s 1 locked 1\nantenna b s 1 locked 1\napart a b 1\n")
    expect run_command("repair net live")
      == refusal(1, "net: a and b are both locked, but aren't 1 apart")
    write_file("net", "antenna farm-1 farm 1\nantenna town-1 town 1-4 locked 2")
    expect run_command("repair net live")
      == refusal(1, "live:2: town-1 is on channel 4 here, but is locked to 2")
    write_file("net", "apart a b 1")
    expect run_command("repair net live") == refusal(1, "net:1: there's no antenna named a")

    write_file("net", each("", "antenna hill-1 hill 1-3"))
    write_file("live", live_plan.trim_suffix("end\n"))
    expect run_command("repair net live")
      == refusal(1, "live: the plan has no 'end' line, so it may be cut short")
    expect run_command("repair net x") == refusal(2, "x: no such file or folder")
  })
}

test "--drop takes any whole number and nothing else, and only in a repair" with scenarios {
  with_tool(() => {
    write_file("net", "antenna hill-1 hill 1-3\n")
    write_file("live", live_plan)
    for wrong in ["--drop -1", "--drop 2.5", "--drop all", "--drop ''", "--drop"] {
      expect run_command("repair net live -o live {wrong}").exit_code == 2
    }

    for count in 0..2 {
      outcome = run_command("plan net --drop {count}")
      expect (outcome.exit_code, outcome.stdout) == (2, "")
    }

    expect read_file("live") == live_plan
    expect run_command("repair net live --drop {"9".repeat(40)}").exit_code == 0
  })
}

test "a removed antenna's name can't control the terminal" with scenarios {
  with_tool(() => {
    write_file("live", concat(["channel \u{1b}[2J", [0xff], " 1\nend"]))
    outcome = run_command("repair net live")
    expect outcome.exit_code == 1 and outcome.stderr.contains("[2J")
    expect not outcome.stderr.contains("\u{1b}")
  })
}

test "a rollout moves a working antenna before the added one that waits for it" with scenarios {
  with_tool(() => {
    write_file(
      "net",
      """
        antenna pier-1 pier 1-2
        antenna town-1 town 1-3,8
        antenna airport-1 airport 1-8 locked 4
        antenna farm-1 farm 3-5
        apart pier-1 town-1 2
        apart airport-1 farm-1 2

        """,
    )
    write_file(
      "old",
      """
        channel town-1 1
        channel airport-1 4
        blocked farm-1 by airport-1=4
        revisit farm: farm-1 has no channel
        end

        """,
    )
    write_file(
      "new",
      """
        channel pier-1 1
        channel town-1 8
        channel airport-1 4
        blocked farm-1 by airport-1=4
        revisit pier: pier-1 gets 1
        revisit town: town-1 moves from 1 to 8
        revisit farm: farm-1 has no channel
        end

        """,
    )
    expect run_command("rollout net old new") == CommandResult {
      stdout: """
        stage 1
        visit town: town-1 moves from 1 to 8
        stage 2
        visit pier: pier-1 gets 1
        end

        """,
      stderr: "towers: 2 stages, 2 visits, 0 paused\n",
    }
  })
}

test "a rollout starts from a plan with a clash, and visits each site once a stage" with scenarios {
  with_tool(() => {
    write_file(
      "net",
      """
        antenna a hill 1-9
        antenna b town 1-9
        antenna d farm 1-9
        antenna c hill 1-9
        antenna e town 1-9
        antenna f pier 1-9 locked 9
        antenna g farm 1-9
        apart a b 2
        apart b c 3
        apart d e 1
        apart c f 1

        """,
    )
    write_file(
      "old",
      """
        channel a 1
        channel b 4
        channel c 6
        channel d 2
        blocked e by d=2
        blocked g by
        end

        """,
    )
    write_file(
      "new",
      """
        blocked g by
        channel f 9
        channel e 2
        blocked d by e=2
        channel c 8
        channel b 5
        channel a 3
        end

        """,
    )
    expect run_command("rollout net old new") == CommandResult {
      stdout: """
        stage 1
        visit farm: d loses 2
        visit hill: c moves from 6 to 8
        visit pier: f gets 9
        stage 2
        visit town: b moves from 4 to 5, e gets 2
        stage 3
        visit hill: a moves from 1 to 3
        end

        """,
      stderr: "towers: 3 stages, 5 visits, 0 paused\n",
    }
  })
}

test "a ring is refused, unless --pause allows its last antenna to pause" with scenarios {
  with_tool(() => {
    write_file(
      "net",
      """
        antenna hill-1 hill 1-3
        antenna town-1 town 1-3
        antenna farm-1 farm 1-3
        apart hill-1 town-1 1
        apart town-1 farm-1 1
        apart farm-1 hill-1 1

        """,
    )
    write_file("old", "channel hill-1 1\nchannel town-1 2\nchannel farm-1 3\nend\n")
    write_file("new", "channel hill-1 2\nchannel town-1 3\nchannel farm-1 1\nend\n")
    expect run_command("rollout net old new") == refusal(
      1,
      "new: the rollout has to pause 1 antenna, starting with farm-1. To allow that, use --pause 1",
    )
    expect run_command("rollout net old new --pause 1") == CommandResult {
      stdout: """
        stage 1
        visit farm: farm-1 pauses
        stage 2
        visit town: town-1 moves from 2 to 3
        stage 3
        visit hill: hill-1 moves from 1 to 2
        stage 4
        visit farm: farm-1 resumes on 1
        end

        """,
      stderr: "towers: 4 stages, 4 visits, 1 paused\n",
    }
  })
}

test "one pause serves two rings, and starts no sooner than it has to" with scenarios {
  with_tool(() => {
    write_file(
      "net",
      """
        antenna a north 1-8
        antenna b mid 1-8
        antenna c south 1-8
        antenna d mid 1-8
        antenna e east 1-8
        apart a b 1
        apart b c 1
        apart a d 2
        apart c d 2
        apart d e 1

        """,
    )
    write_file("old", "channel a 1\nchannel b 3\nchannel c 1\nchannel d 4\nchannel e 6\nend\n")
    write_file("new", "channel a 3\nchannel b 1\nchannel c 3\nchannel d 6\nchannel e 8\nend\n")
    expect run_command("rollout net old new --pause 5") == CommandResult {
      stdout: """
        stage 1
        visit east: e moves from 6 to 8
        stage 2
        visit mid: b pauses, d moves from 4 to 6
        stage 3
        visit north: a moves from 1 to 3
        visit south: c moves from 1 to 3
        stage 4
        visit mid: b resumes on 1
        end

        """,
      stderr: "towers: 4 stages, 5 visits, 1 paused\n",
    }
  })
}

test "removed antennas are retired first, in the old plan's order" with scenarios {
  with_tool(() => {
    write_file(
      "net",
      """
        antenna a s 2-3

        """,
    )
    write_file("old", "channel z 2\nchannel a 1\nblocked y by a=1\nend\n")
    write_file("new", "channel a 2\nend\n")
    expect run_command("rollout net old new --drop 2") == CommandResult {
      stdout: """
        retire z
        retire y
        stage 1
        visit s: a moves from 1 to 2
        end

        """,
      stderr: "towers: 1 stage, 1 visit, 0 paused\n",
    }
  })
}

test "a new plan that breaks a separation is refused" with scenarios {
  with_tool(() => {
    write_file(
      "net",
      """
        antenna town-1 town 1-8
        antenna town-2 town 1-8
        apart town-1 town-2 3

        """,
    )
    write_file("old", "channel town-1 1\nchannel town-2 5\nend\n")
    write_file("new", "channel town-1 3\nchannel town-2 5\nend\n")
    expect run_command("rollout net old new")
      == refusal(1, "new: town-1 and town-2 aren't 3 apart here")
  })
}

const two_swaps =
  "antenna a s 1-2\nantenna b s 1-2\nantenna c t 1-2\nantenna d t 1-2\napart d c 1\napart a b 1\n"

const unswapped = "channel d 2\nchannel c 1\nchannel b 2\nchannel a 1\nchannel gone 1\nend\n"
const swapped = "channel a 2\nchannel b 1\nchannel c 2\nchannel d 1\nend\n"

// `rollout net old new` needs `--drop 1 --pause 2`, and `out` has an earlier work order.
fn with_swaps(scene: fn()) {
  files = [("net", two_swaps), ("old", unswapped), ("new", swapped), ("out", "end\n")]
  scenarios.run(main, autostart: false, files: files.map(x => (x.0, x.1.bytes)), scene)
}

test "a work order is saved as it's printed, and all or nothing" with scenarios {
  with_swaps(() => {
    command = "rollout net old new --drop 1 --pause 2"
    expect run_command(command + " -j 1 -o saved")
      == CommandResult { stderr: "towers: 3 stages, 6 visits, 2 paused\n" }
    expect read_file("saved") == run_command(command).stdout
    expect run_command(command + " -o x/out")
      == refusal(3, "the work order wasn't written: x/out: no such file or folder")
    check_all_or_nothing(command + " -o out")
  })
}

test "a rollout's --out may name none of its inputs, even if one has a mistake" with scenarios {
  with_swaps(() => {
    write_file("net", each(two_swaps, "nonsense"))
    command = "rollout net old new --drop 1 --pause 2"
    expect run_command(command + " -o ./net") == refusal(2, "--out would overwrite the network")
    expect run_command(command + " -o old") == refusal(2, "--out would overwrite the old plan")
    expect run_command(command + " -o ./new") == refusal(2, "--out would overwrite the new plan")
    expect read_file("old") == unswapped and read_file("new") == swapped
  })
}

test "a rollout reports mistakes first, then --drop, and then --pause" with scenarios {
  with_swaps(() => {
    command = "rollout net old new" + each("", " -o out", " -o fresh")
    expect run_command(command + " --drop 1 --pause 1") == refusal(
      1,
      "new: the rollout has to pause 2 antennas, starting with b. To allow that, use --pause 2",
    )
    expect run_command(command) == refusal(
      1,
      "net: the network lacks 1 antenna of the old plan, starting with gone. "
        + "If that's on purpose, use --drop 1",
    )
    write_file("new", "channel gone 1\n" + swapped)
    expect run_command(command) == refusal(1, "new: the network has no antenna named gone")
    write_file("new", "channel a x\n")
    expect run_command(command).stderr.starts_with("towers: new:1: expected a channel")
    expect run_command("rollout net old x") == refusal(2, "x: no such file or folder")
    expect read_file("out") == "end\n" and read_file("fresh") is none
  })
}

test "a rollout refuses a network and an old plan as a repair does" with scenarios {
  with_swaps(() => {
    write_file(
      "net",
      each(
        "",
        "antenna a s",
        "antenna a s 1-2 locked 2",
        "antenna x s 1 locked 1\nantenna y s 1 locked 1\napart y x 1\napart x y 2",
      ),
    )
    write_file("old", each(unswapped, "channel a 1\n"))
    outcome = run_command("rollout net old new -o out")
    expect outcome.exit_code == 1 and outcome == run_command("repair net old")
    expect read_file("out") == "end\n"
  })
}

test "--pause takes any whole number and nothing else, and only in a rollout" with scenarios {
  with_swaps(() => {
    for wrong in ["-1", "+2", "2.5", "all", "''", ""] {
      expect run_command("rollout net old new --drop 1 --pause {wrong}").exit_code == 2
    }

    expect run_command("plan net --pause 0").exit_code == 2
    expect run_command("repair net old --drop 1 --pause 0").exit_code == 2
    expect run_command("rollout net old new --drop 1 --pause {"9".repeat(40)}").exit_code == 0
  })
}

const three_sites = """
  antenna town-1 town 1-9
  antenna hill-1 hill 1-9
  antenna hill-2 hill 1-9
  antenna farm-1 farm 1-9
  apart town-1 hill-1 2
  apart hill-1 hill-2 2
  apart farm-1 town-1 1
  """

const three_sites_old = "channel town-1 1\nchannel hill-1 4\nchannel farm-1 3\nend\n"

const three_sites_new =
  "channel town-1 8\nchannel hill-1 6\nchannel hill-2 9\nchannel farm-1 3\nend\n"

fn with_rollout(network: Str, old_file: Str, new_file: Str, scene: fn()) {
  files = [("net", network), ("old", old_file), ("new", new_file), ("out", "end\n")]
  scenarios.run(main, autostart: false, files: files.map(x => (x.0, x.1.bytes)), scene)
}

test "a skipped site's jobs are left for later, and it needn't have any" with scenarios {
  with_rollout(three_sites, three_sites_old, three_sites_new, () => {
    expect run_command("rollout net old new --skip hill") == CommandResult {
      stdout: """
        stage 1
        visit town: town-1 moves from 1 to 8
        later hill: hill-1 moves from 4 to 6, hill-2 gets 9
        end

        """,
      stderr: "towers: 1 stage, 1 visit, 0 paused, 2 left for later\n",
    }

    expect run_command("rollout net old new --skip farm") == CommandResult {
      stdout: """
        stage 1
        visit town: town-1 moves from 1 to 8
        visit hill: hill-1 moves from 4 to 6, hill-2 gets 9
        end

        """,
      stderr: "towers: 1 stage, 2 visits, 0 paused, 0 left for later\n",
    }
  })
}

test "a ring at a skipped site needs no pause" with scenarios {
  network = """
    antenna hill-1 hill 1-9
    antenna hill-2 hill 1-9
    antenna town-1 town 1-9
    apart hill-1 hill-2 2
    apart town-1 hill-1 1
    """
  old_file = "channel hill-1 1\nchannel hill-2 3\nchannel town-1 7\nend\n"
  new_file = "channel hill-1 3\nchannel hill-2 1\nchannel town-1 7\nend\n"
  with_rollout(network, old_file, new_file, () => {
    expect run_command("rollout net old new --skip hill") == CommandResult {
      stdout: "later hill: hill-1 moves from 1 to 3, hill-2 moves from 3 to 1\nend\n",
      stderr: "towers: 0 stages, 0 visits, 0 paused, 2 left for later\n",
    }
  })
}

test "several sites may be skipped, and their lines are in order of their first jobs"
    with scenarios {
  network = """
    antenna pier-1 pier 1-9
    antenna farm-1 farm 1-9
    antenna town-1 town 1-9
    antenna pier-2 pier 1-9
    antenna farm-2 farm 1-9
    apart pier-2 town-1 1
    apart pier-1 pier-2 2
    apart farm-1 farm-2 2
    """
  old_file = "channel mill-1 2\nchannel pier-1 5\nchannel farm-1 2\nchannel town-1 1\n"
    + "blocked pier-2 by\nchannel farm-2 6\nend\n"
  new_file = "channel pier-1 5\nblocked farm-1 by\nchannel town-1 8\nchannel pier-2 1\n"
    + "channel farm-2 7\nend\n"
  with_rollout(network, old_file, new_file, () => {
    command = "rollout net old new --skip pier --drop 1 --skip farm --skip pier"
    expect run_command(command) == CommandResult {
      stdout: """
        retire mill-1
        stage 1
        visit town: town-1 moves from 1 to 8
        later farm: farm-1 loses 2, farm-2 moves from 6 to 7
        later pier: pier-2 gets 1
        end

        """,
      stderr: "towers: 1 stage, 1 visit, 0 paused, 3 left for later\n",
    }
  })
}

const five_sites = """
  antenna hill-1 hill 1-9
  antenna town-1 town 1-9
  antenna farm-1 farm 1-9
  antenna mill-1 mill 1-9
  antenna pier-1 pier 1-9
  apart hill-1 town-1 1
  apart hill-1 farm-1 1
  apart farm-1 mill-1 1
  apart pier-1 town-1 1
  """

// The hill and the town swap. The pier waits for the town, the hill for the farm, and that for the
// mill.
fn with_five_sites(scene: fn()) {
  with_rollout(
    five_sites,
    "channel hill-1 1\nchannel town-1 2\nchannel farm-1 2\nchannel mill-1 3\nend\n",
    "channel hill-1 2\nchannel town-1 1\nchannel farm-1 3\nchannel mill-1 4\nchannel pier-1 2\nend\n",
    scene,
  )
}

test "a job that's left for later doesn't make a pause start sooner" with scenarios {
  with_five_sites(() => {
    expect run_command("rollout net old new --skip pier").exit_code == 1
    expect run_command("rollout net old new --skip pier --pause 1") == CommandResult {
      stdout: """
        stage 1
        visit mill: mill-1 moves from 3 to 4
        stage 2
        visit town: town-1 pauses
        visit farm: farm-1 moves from 2 to 3
        stage 3
        visit hill: hill-1 moves from 1 to 2
        stage 4
        visit town: town-1 resumes on 1
        later pier: pier-1 gets 2
        end

        """,
      stderr: "towers: 4 stages, 5 visits, 1 paused, 1 left for later\n",
    }
  })
}

test "jobs that wait for a skipped one are left too, however far away they are" with scenarios {
  with_five_sites(() => {
    expect run_command("rollout net old new --skip farm") == CommandResult {
      stdout: """
        stage 1
        visit mill: mill-1 moves from 3 to 4
        later hill: hill-1 moves from 1 to 2
        later town: town-1 moves from 2 to 1
        later farm: farm-1 moves from 2 to 3
        later pier: pier-1 gets 2
        end

        """,
      stderr: "towers: 1 stage, 1 visit, 0 paused, 4 left for later\n",
    }
  })
}

test "an unknown site is refused after mistakes in the files, and before --drop" with scenarios {
  with_rollout(three_sites, "channel mill-1 2\n" + three_sites_old, three_sites_new, () => {
    command = "rollout net old new --skip hill" + each("", " -o out")
    expect run_command(command + " --skip hlil" + each("", " --skip cove"))
      == refusal(1, "net: the network has no site named hlil")
    expect run_command(command).stderr.contains("use --drop 1")

    // NEW is checked whole, even where it's skipped.
    write_file("new", three_sites_new.replace("hill-2 9", "hill-2 5"))
    expect run_command(command + each("", " --skip hlil"))
      == refusal(1, "new: hill-1 and hill-2 aren't 2 apart here")
    expect read_file("out") == "end\n"
  })
}

test "--skip needs a site, and only a rollout takes it" with scenarios {
  with_rollout(three_sites, three_sites_old, three_sites_new, () => {
    outcome = run_command(
      each("repair net old --skip hill", "plan net --skip hill", "rollout net old new --skip")
    )
    expect outcome.exit_code == 2 and outcome.stdout == "" and outcome.stderr.contains("--skip")
  })
}

// `first` is a work order that leaves all but the mill's job for later.
fn with_first_order(scene: fn()) {
  with_five_sites(() => {
    expect run_command("rollout net old new --skip farm --skip pier -o first").exit_code == 0
    scene()
  })
}

test "skipped sites are opened in turn, with the plan on the air saved over the old one"
    with scenarios {
  with_first_order(() => {
    expect run_command("on-air net old new first -o old")
      == CommandResult { stderr: "towers: 4 antennas on the air, 4 left for later\n" }
    expect read_file("old")
      == "channel hill-1 1\nchannel town-1 2\nchannel farm-1 2\nchannel mill-1 4\nend\n"

    expect run_command("rollout net old new --skip pier --pause 1 -o second").exit_code == 0
    expect run_command("on-air net old new second -o old").exit_code == 0
    expect run_command("on-air net old new " + each("first", "second") + " -o old").exit_code == 1
    expect run_command("rollout net old new").stdout == "stage 1\nvisit pier: pier-1 gets 2\nend\n"
  })
}

test "on-air names a file that lacks its end line, and keeps the old plan" with scenarios {
  with_first_order(() => {
    (name, kind) = each(("old", "plan"), ("new", "plan"), ("first", "work order"))
    whole = read_file(name) else panic("it was written")
    write_file(name, each("", whole.trim_suffix("end\n")))
    saved = read_file("old")
    expect run_command("on-air net old new first" + each("", " -o old"))
      == refusal(1, "{name}: the {kind} has no 'end' line, so it may be cut short")
    expect read_file("old") == saved
  })
}

test "on-air refuses plans that aren't the work order's, and a network without antennas"
    with scenarios {
  with_first_order(() => {
    expect run_command("on-air net new old first")
      == refusal(1, "first: it doesn't start from the old plan for mill-1")
    expect run_command("on-air net old old first")
      == refusal(1, "first: it doesn't lead from the old plan to the new one for hill-1")
    write_file("net", "")
    expect run_command("on-air net old new first") == refusal(1, "net: the network has no antennas")
  })
}

test "on-air's --out may name no input but the old plan, which is saved all or nothing"
    with scenarios {
  with_first_order(() => {
    command = "on-air net old new first -o "
    expect run_command(command + "net") == refusal(2, "--out would overwrite the network")
    expect run_command(command + "./new") == refusal(2, "--out would overwrite the new plan")
    expect run_command(command + "first") == refusal(2, "--out would overwrite the work order")
    check_all_or_nothing(command + "old")
  })
}

test "an antenna isn't switched off for a job that's left for later" with scenarios {
  network = "antenna town-1 town 1\nantenna pier-1 pier 1 locked 1\napart town-1 pier-1 1\n"
  with_rollout(
    network,
    "channel town-1 1\nend\n",
    "blocked town-1 by\nchannel pier-1 1\nend\n",
    () => {
      expect run_command("rollout net old new --skip pier") == CommandResult {
        stdout: "later town: town-1 loses 1\nlater pier: pier-1 gets 1\nend\n",
        stderr: "towers: 0 stages, 0 visits, 0 paused, 2 left for later\n",
      }
    },
  )
}
