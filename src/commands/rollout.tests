// `towers rollout`, where crews can reach every site.
import server/scenarios { CommandResult, check_all_or_nothing, read_file, run_command, write_file }
import ../main { refusal, with_rollout, with_tool }

test "a rollout moves a working antenna before the added one that waits for it" with scenarios {
  with_tool(() => {
    write_file(
      "net",
      """
        antenna pier-1 pier 1-2
        antenna town-1 town 1-3,8
        antenna airport-1 airport 1-8 locked 4
        antenna farm-1 farm 3-5
        apart pier-1 town-1 2
        apart airport-1 farm-1 2

        """,
    )
    write_file(
      "old",
      """
        channel town-1 1
        channel airport-1 4
        blocked farm-1 by airport-1=4
        revisit farm: farm-1 has no channel
        end

        """,
    )
    write_file(
      "new",
      """
        channel pier-1 1
        channel town-1 8
        channel airport-1 4
        blocked farm-1 by airport-1=4
        revisit pier: pier-1 gets 1
        revisit town: town-1 moves from 1 to 8
        revisit farm: farm-1 has no channel
        end

        """,
    )
    expect run_command("rollout net old new") == CommandResult {
      stdout: """
        stage 1
        visit town: town-1 moves from 1 to 8
        stage 2
        visit pier: pier-1 gets 1
        end

        """,
      stderr: "towers: 2 stages, 2 visits, 0 paused\n",
    }
  })
}

test "a rollout starts from a plan with a clash, and visits each site once a stage" with scenarios {
  with_tool(() => {
    write_file(
      "net",
      """
        antenna a hill 1-9
        antenna b town 1-9
        antenna d farm 1-9
        antenna c hill 1-9
        antenna e town 1-9
        antenna f pier 1-9 locked 9
        antenna g farm 1-9
        apart a b 2
        apart b c 3
        apart d e 1
        apart c f 1

        """,
    )
    write_file(
      "old",
      """
        channel a 1
        channel b 4
        channel c 6
        channel d 2
        blocked e by d=2
        blocked g by
        end

        """,
    )
    write_file(
      "new",
      """
        blocked g by
        channel f 9
        channel e 2
        blocked d by e=2
        channel c 8
        channel b 5
        channel a 3
        end

        """,
    )
    expect run_command("rollout net old new") == CommandResult {
      stdout: """
        stage 1
        visit farm: d loses 2
        visit hill: c moves from 6 to 8
        visit pier: f gets 9
        stage 2
        visit town: b moves from 4 to 5, e gets 2
        stage 3
        visit hill: a moves from 1 to 3
        end

        """,
      stderr: "towers: 3 stages, 5 visits, 0 paused\n",
    }
  })
}

test "a ring is refused, unless --pause allows its last antenna to pause" with scenarios {
  with_tool(() => {
    write_file(
      "net",
      """
        antenna hill-1 hill 1-3
        antenna town-1 town 1-3
        antenna farm-1 farm 1-3
        apart hill-1 town-1 1
        apart town-1 farm-1 1
        apart farm-1 hill-1 1

        """,
    )
    write_file("old", "channel hill-1 1\nchannel town-1 2\nchannel farm-1 3\nend\n")
    write_file("new", "channel hill-1 2\nchannel town-1 3\nchannel farm-1 1\nend\n")
    expect run_command("rollout net old new") == refusal(
      1,
      "new: the rollout has to pause 1 antenna, starting with farm-1. To allow that, use --pause 1",
    )
    expect run_command("rollout net old new --pause 1") == CommandResult {
      stdout: """
        stage 1
        visit farm: farm-1 pauses
        stage 2
        visit town: town-1 moves from 2 to 3
        stage 3
        visit hill: hill-1 moves from 1 to 2
        stage 4
        visit farm: farm-1 resumes on 1
        end

        """,
      stderr: "towers: 4 stages, 4 visits, 1 paused\n",
    }
  })
}

test "one pause serves two rings, and starts no sooner than it has to" with scenarios {
  with_tool(() => {
    write_file(
      "net",
      """
        antenna a north 1-8
        antenna b mid 1-8
        antenna c south 1-8
        antenna d mid 1-8
        antenna e east 1-8
        apart a b 1
        apart b c 1
        apart a d 2
        apart c d 2
        apart d e 1

        """,
    )
    write_file("old", "channel a 1\nchannel b 3\nchannel c 1\nchannel d 4\nchannel e 6\nend\n")
    write_file("new", "channel a 3\nchannel b 1\nchannel c 3\nchannel d 6\nchannel e 8\nend\n")
    expect run_command("rollout net old new --pause 5") == CommandResult {
      stdout: """
        stage 1
        visit east: e moves from 6 to 8
        stage 2
        visit mid: b pauses, d moves from 4 to 6
        stage 3
        visit north: a moves from 1 to 3
        visit south: c moves from 1 to 3
        stage 4
        visit mid: b resumes on 1
        end

        """,
      stderr: "towers: 4 stages, 5 visits, 1 paused\n",
    }
  })
}

test "removed antennas are retired first, in the old plan's order" with scenarios {
  with_tool(() => {
    write_file(
      "net",
      """
        antenna a s 2-3

        """,
    )
    write_file("old", "channel z 2\nchannel a 1\nblocked y by a=1\nend\n")
    write_file("new", "channel a 2\nend\n")
    expect run_command("rollout net old new --drop 2") == CommandResult {
      stdout: """
        retire z
        retire y
        stage 1
        visit s: a moves from 1 to 2
        end

        """,
      stderr: "towers: 1 stage, 1 visit, 0 paused\n",
    }
  })
}

test "a new plan that breaks a separation is refused" with scenarios {
  with_tool(() => {
    write_file(
      "net",
      """
        antenna town-1 town 1-8
        antenna town-2 town 1-8
        apart town-1 town-2 3

        """,
    )
    write_file("old", "channel town-1 1\nchannel town-2 5\nend\n")
    write_file("new", "channel town-1 3\nchannel town-2 5\nend\n")
    expect run_command("rollout net old new")
      == refusal(1, "new: town-1 and town-2 aren't 3 apart here")
  })
}

const two_swaps =
  "antenna a s 1-2\nantenna b s 1-2\nantenna c t 1-2\nantenna d t 1-2\napart d c 1\napart a b 1\n"

const unswapped = "channel d 2\nchannel c 1\nchannel b 2\nchannel a 1\nchannel gone 1\nend\n"
const swapped = "channel a 2\nchannel b 1\nchannel c 2\nchannel d 1\nend\n"

// `rollout net old new` needs `--drop 1 --pause 2`.
fn with_swaps(scene: fn()) { with_rollout(two_swaps, unswapped, swapped, scene) }

test "a work order is saved as it's printed, and all or nothing" with scenarios {
  with_swaps(() => {
    command = "rollout net old new --drop 1 --pause 2"
    expect run_command(command + " -j 1 -o saved")
      == CommandResult { stderr: "towers: 3 stages, 6 visits, 2 paused\n" }
    expect read_file("saved") == run_command(command).stdout
    expect run_command(command + " -o x/out")
      == refusal(3, "the work order wasn't written: x/out: no such file or folder")
    check_all_or_nothing(command + " -o out")
  })
}

test "a rollout's --out may name none of its inputs, even if one has a mistake" with scenarios {
  with_swaps(() => {
    write_file("net", each(two_swaps, "nonsense"))
    command = "rollout net old new --drop 1 --pause 2"
    expect run_command(command + " -o ./net") == refusal(2, "--out would overwrite the network")
    expect run_command(command + " -o old") == refusal(2, "--out would overwrite the old plan")
    expect run_command(command + " -o ./new") == refusal(2, "--out would overwrite the new plan")
    expect read_file("old") == unswapped and read_file("new") == swapped
  })
}

test "a rollout reports mistakes first, then --drop, and then --pause" with scenarios {
  with_swaps(() => {
    command = "rollout net old new" + each("", " -o out", " -o fresh")
    expect run_command(command + " --drop 1 --pause 1") == refusal(
      1,
      "new: the rollout has to pause 2 antennas, starting with b. To allow that, use --pause 2",
    )
    expect run_command(command) == refusal(
      1,
      "net: the network lacks 1 antenna of the old plan, starting with gone. "
        + "If that's on purpose, use --drop 1",
    )
    write_file("new", "channel gone 1\n" + swapped)
    expect run_command(command) == refusal(1, "new: the network has no antenna named gone")
    write_file("new", "channel a x\n")
    expect run_command(command).stderr.starts_with("towers: new:1: expected a channel")
    expect run_command("rollout net old x") == refusal(2, "x: no such file or folder")
    expect read_file("out") == "end\n" and read_file("fresh") is none
  })
}

test "a rollout refuses a network and an old plan as a repair does" with scenarios {
  with_swaps(() => {
    write_file(
      "net",
      each(
        "",
        "antenna a s",
        "antenna a s 1-2 locked 2",
        "antenna x s 1 locked 1\nantenna y s 1 locked 1\napart y x 1\napart x y 2",
      ),
    )
    write_file("old", each(unswapped, "channel a 1\n"))
    outcome = run_command("rollout net old new -o out")
    expect outcome.exit_code == 1 and outcome == run_command("repair net old")
    expect read_file("out") == "end\n"
  })
}

test "--pause takes any whole number and nothing else, and only in a rollout" with scenarios {
  with_swaps(() => {
    for wrong in ["-1", "+2", "2.5", "all", "''", ""] {
      expect run_command("rollout net old new --drop 1 --pause {wrong}").exit_code == 2
    }

    expect run_command("plan net --pause 0").exit_code == 2
    expect run_command("repair net old --drop 1 --pause 0").exit_code == 2
    expect run_command("rollout net old new --drop 1 --pause {"9".repeat(40)}").exit_code == 0
  })
}
