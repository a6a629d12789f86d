// `towers rollout --skip`
import server/scenarios { CommandResult, read_file, run_command, write_file }
import ../main { refusal, with_five_sites, with_rollout }

const three_sites = """
  antenna town-1 town 1-9
  antenna hill-1 hill 1-9
  antenna hill-2 hill 1-9
  antenna farm-1 farm 1-9
  apart town-1 hill-1 2
  apart hill-1 hill-2 2
  apart farm-1 town-1 1
  """

const three_sites_old = "channel town-1 1\nchannel hill-1 4\nchannel farm-1 3\nend\n"

const three_sites_new =
  "channel town-1 8\nchannel hill-1 6\nchannel hill-2 9\nchannel farm-1 3\nend\n"

test "a skipped site's jobs are left for later, and it needn't have any" with scenarios {
  with_rollout(three_sites, three_sites_old, three_sites_new, () => {
    expect run_command("rollout net old new --skip hill") == CommandResult {
      stdout: """
        stage 1
        visit town: town-1 moves from 1 to 8
        later hill: hill-1 moves from 4 to 6, hill-2 gets 9
        end

        """,
      stderr: "towers: 1 stage, 1 visit, 0 paused, 2 left for later\n",
    }

    expect run_command("rollout net old new --skip farm") == CommandResult {
      stdout: """
        stage 1
        visit town: town-1 moves from 1 to 8
        visit hill: hill-1 moves from 4 to 6, hill-2 gets 9
        end

        """,
      stderr: "towers: 1 stage, 2 visits, 0 paused, 0 left for later\n",
    }
  })
}

test "a ring at a skipped site needs no pause" with scenarios {
  network = """
    antenna hill-1 hill 1-9
    antenna hill-2 hill 1-9
    antenna town-1 town 1-9
    apart hill-1 hill-2 2
    apart town-1 hill-1 1
    """
  old_file = "channel hill-1 1\nchannel hill-2 3\nchannel town-1 7\nend\n"
  new_file = "channel hill-1 3\nchannel hill-2 1\nchannel town-1 7\nend\n"
  with_rollout(network, old_file, new_file, () => {
    expect run_command("rollout net old new --skip hill") == CommandResult {
      stdout: "later hill: hill-1 moves from 1 to 3, hill-2 moves from 3 to 1\nend\n",
      stderr: "towers: 0 stages, 0 visits, 0 paused, 2 left for later\n",
    }
  })
}

test "several sites may be skipped, and their lines are in order of their first jobs"
    with scenarios {
  network = """
    antenna pier-1 pier 1-9
    antenna farm-1 farm 1-9
    antenna town-1 town 1-9
    antenna pier-2 pier 1-9
    antenna farm-2 farm 1-9
    apart pier-2 town-1 1
    apart pier-1 pier-2 2
    apart farm-1 farm-2 2
    """
  old_file = "channel mill-1 2\nchannel pier-1 5\nchannel farm-1 2\nchannel town-1 1\n"
    + "blocked pier-2 by\nchannel farm-2 6\nend\n"
  new_file = "channel pier-1 5\nblocked farm-1 by\nchannel town-1 8\nchannel pier-2 1\n"
    + "channel farm-2 7\nend\n"
  with_rollout(network, old_file, new_file, () => {
    command = "rollout net old new --skip pier --drop 1 --skip farm --skip pier"
    expect run_command(command) == CommandResult {
      stdout: """
        retire mill-1
        stage 1
        visit town: town-1 moves from 1 to 8
        later farm: farm-1 loses 2, farm-2 moves from 6 to 7
        later pier: pier-2 gets 1
        end

        """,
      stderr: "towers: 1 stage, 1 visit, 0 paused, 3 left for later\n",
    }
  })
}

test "a job that's left for later doesn't make a pause start sooner" with scenarios {
  with_five_sites(() => {
    expect run_command("rollout net old new --skip pier").exit_code == 1
    expect run_command("rollout net old new --skip pier --pause 1") == CommandResult {
      stdout: """
        stage 1
        visit mill: mill-1 moves from 3 to 4
        stage 2
        visit town: town-1 pauses
        visit farm: farm-1 moves from 2 to 3
        stage 3
        visit hill: hill-1 moves from 1 to 2
        stage 4
        visit town: town-1 resumes on 1
        later pier: pier-1 gets 2
        end

        """,
      stderr: "towers: 4 stages, 5 visits, 1 paused, 1 left for later\n",
    }
  })
}

test "jobs that wait for a skipped one are left too, however far away they are" with scenarios {
  with_five_sites(() => {
    expect run_command("rollout net old new --skip farm") == CommandResult {
      stdout: """
        stage 1
        visit mill: mill-1 moves from 3 to 4
        later hill: hill-1 moves from 1 to 2
        later town: town-1 moves from 2 to 1
        later farm: farm-1 moves from 2 to 3
        later pier: pier-1 gets 2
        end

        """,
      stderr: "towers: 1 stage, 1 visit, 0 paused, 4 left for later\n",
    }
  })
}

test "an unknown site is refused after mistakes in the files, and before --drop" with scenarios {
  with_rollout(three_sites, "channel mill-1 2\n" + three_sites_old, three_sites_new, () => {
    command = "rollout net old new --skip hill" + each("", " -o out")
    expect run_command(command + " --skip hlil" + each("", " --skip cove"))
      == refusal(1, "net: the network has no site named hlil")
    expect run_command(command).stderr.contains("use --drop 1")

    // NEW is checked whole, even where it's skipped.
    write_file("new", three_sites_new.replace("hill-2 9", "hill-2 5"))
    expect run_command(command + each("", " --skip hlil"))
      == refusal(1, "new: hill-1 and hill-2 aren't 2 apart here")
    expect read_file("out") == "end\n"
  })
}

test "--skip needs a site, and only a rollout takes it" with scenarios {
  with_rollout(three_sites, three_sites_old, three_sites_new, () => {
    outcome = run_command(
      each("repair net old --skip hill", "plan net --skip hill", "rollout net old new --skip")
    )
    expect outcome.exit_code == 2 and outcome.stdout == "" and outcome.stderr.contains("--skip")
  })
}

test "an antenna isn't switched off for a job that's left for later" with scenarios {
  network = "antenna town-1 town 1\nantenna pier-1 pier 1 locked 1\napart town-1 pier-1 1\n"
  with_rollout(
    network,
    "channel town-1 1\nend\n",
    "blocked town-1 by\nchannel pier-1 1\nend\n",
    () => {
      expect run_command("rollout net old new --skip pier") == CommandResult {
        stdout: "later town: town-1 loses 1\nlater pier: pier-1 gets 1\nend\n",
        stderr: "towers: 0 stages, 0 visits, 0 paused, 2 left for later\n",
      }
    },
  )
}

test "an antenna that can't be reached to retire it keeps its channel, if NEW has it blocked"
    with scenarios {
  network = "antenna town-1 town 1-8\nantenna hill-2 hill 1-8\napart town-1 hill-2 2\n"
  old_file = "channel town-1 1\nchannel hill-2 5\nend\n"
  with_rollout(network, old_file, "channel town-1 5\nblocked hill-2\nend\n", () => {
    expect run_command("rollout net old new --skip hill") == CommandResult {
      stdout: "later town: town-1 moves from 1 to 5\nlater hill: hill-2 loses 5\nend\n",
      stderr: "towers: 0 stages, 0 visits, 0 paused, 2 left for later\n",
    }
  })
}
