// `towers on-air`
import server/scenarios { CommandResult, check_all_or_nothing, read_file, run_command, write_file }
import ../main { refusal, with_five_sites, with_rollout }

// `first` is a work order that leaves all but the mill's job for later.
fn with_first_order(scene: fn()) {
  with_five_sites(() => {
    expect run_command("rollout net old new --skip farm --skip pier -o first").exit_code == 0
    scene()
  })
}

test "skipped sites are opened in turn, with the plan on the air saved over the old one"
    with scenarios {
  with_first_order(() => {
    expect run_command("on-air net old new first -o old")
      == CommandResult { stderr: "towers: 4 antennas on the air, 4 left for later\n" }
    expect read_file("old")
      == "channel hill-1 1\nchannel town-1 2\nchannel farm-1 2\nchannel mill-1 4\nend\n"

    expect run_command("rollout net old new --skip pier --pause 1 -o second").exit_code == 0
    expect run_command("on-air net old new second -o old").exit_code == 0
    expect run_command("on-air net old new " + each("first", "second") + " -o old").exit_code == 1
    expect run_command("rollout net old new").stdout == "stage 1\nvisit pier: pier-1 gets 2\nend\n"
  })
}

test "on-air names a file that lacks its end line, and keeps the old plan" with scenarios {
  with_first_order(() => {
    (name, kind) = each(("old", "plan"), ("new", "plan"), ("first", "work order"))
    whole = read_file(name) else panic("it was written")
    write_file(name, each("", whole.trim_suffix("end\n")))
    saved = read_file("old")
    expect run_command("on-air net old new first" + each("", " -o old"))
      == refusal(1, "{name}: the {kind} has no 'end' line, so it may be cut short")
    expect read_file("old") == saved
  })
}

test "on-air refuses plans that aren't the work order's, and a network without antennas"
    with scenarios {
  with_first_order(() => {
    expect run_command("on-air net new old first")
      == refusal(1, "first: it doesn't start from the old plan for mill-1")
    expect run_command("on-air net old old first")
      == refusal(1, "first: it doesn't lead from the old plan to the new one for hill-1")
    write_file("net", "")
    expect run_command("on-air net old new first") == refusal(1, "net: the network has no antennas")
  })
}

test "on-air's --out may name no input but the old plan, which is saved all or nothing"
    with scenarios {
  with_first_order(() => {
    command = "on-air net old new first -o "
    expect run_command(command + "net") == refusal(2, "--out would overwrite the network")
    expect run_command(command + "./new") == refusal(2, "--out would overwrite the new plan")
    expect run_command(command + "first") == refusal(2, "--out would overwrite the work order")
    check_all_or_nothing(command + "old")
  })
}

test "every kind of line in a work order is followed" with scenarios {
  network = """
    antenna hill-1 hill 1-9
    antenna town-1 town 1-9
    antenna farm-1 farm 1-9
    antenna mill-1 mill 1-9
    antenna pier-1 pier 1-9
    apart hill-1 town-1 1
    apart pier-1 town-1 1
    """
  old_file = "channel gone-1 7\nchannel mill-1 3\nchannel hill-1 1\nchannel town-1 2\n"
    + "channel farm-1 5\nend\n"
  new_file = "channel hill-1 2\nchannel town-1 1\nblocked farm-1 by\nchannel mill-1 4\n"
    + "channel pier-1 2\nend\n"
  order = """
    retire gone-1
    stage 1
    visit town: town-1 pauses
    visit farm: farm-1 loses 5
    stage 2
    visit hill: hill-1 moves from 1 to 2
    stage 3
    visit town: town-1 resumes on 1
    later mill: mill-1 moves from 3 to 4
    later pier: pier-1 gets 2
    end
    """
  with_rollout(network, old_file, new_file, () => {
    write_file("first", order)
    expect run_command("on-air net old new first") == CommandResult {
      stdout: "channel hill-1 2\nchannel town-1 1\nblocked farm-1\nchannel mill-1 3\nend\n",
      stderr: "towers: 3 antennas on the air, 2 left for later\n",
    }
  })
}

test "a work order from an editor is followed only if it's whole, and only once" with scenarios {
  network = "antenna town-1 town 1-3,8\nantenna pier-1 pier 1-2\napart pier-1 town-1 2\n"
  order = "stage 1\nvisit town: town-1 moves from 1 to 8\nlater pier: pier-1 gets 1\n"
  old_file = "channel town-1 1\nend\n"
  with_rollout(network, old_file, "channel town-1 8\nchannel pier-1 1\nend\n", () => {
    write_file("cut", order)
    expect run_command("on-air net old new cut")
      == refusal(1, "cut: the work order has no 'end' line, so it may be cut short")

    write_file("rev=1.plan", old_file)
    write_file("first", "\u{feff}{order}end\n".replace("\n", "\r\n"))
    command = "on-air net rev=1.plan new first -o rev=1.plan"
    expect run_command(command)
      == CommandResult { stderr: "towers: 1 antenna on the air, 1 left for later\n" }
    expect run_command(command)
      == refusal(1, "first: it doesn't start from the old plan for town-1")
    expect run_command("rollout net rev=1.plan new") == CommandResult {
      stdout: "stage 1\nvisit pier: pier-1 gets 1\nend\n",
      stderr: "towers: 1 stage, 1 visit, 0 paused\n",
    }
  })
}
