// `towers on-air`
import server/scenarios { CommandResult, check_all_or_nothing, read_file, run_command, write_file }
import ../main { refusal, with_five_sites }

// `first` is a work order that leaves all but the mill's job for later.
fn with_first_order(scene: fn()) {
  with_five_sites(() => {
    expect run_command("rollout net old new --skip farm --skip pier -o first").exit_code == 0
    scene()
  })
}

test "skipped sites are opened in turn, with the plan on the air saved over the old one"
    with scenarios {
  with_first_order(() => {
    expect run_command("on-air net old new first -o old")
      == CommandResult { stderr: "towers: 4 antennas on the air, 4 left for later\n" }
    expect read_file("old")
      == "channel hill-1 1\nchannel town-1 2\nchannel farm-1 2\nchannel mill-1 4\nend\n"

    expect run_command("rollout net old new --skip pier --pause 1 -o second").exit_code == 0
    expect run_command("on-air net old new second -o old").exit_code == 0
    expect run_command("on-air net old new " + each("first", "second") + " -o old").exit_code == 1
    expect run_command("rollout net old new").stdout == "stage 1\nvisit pier: pier-1 gets 2\nend\n"
  })
}

test "on-air names a file that lacks its end line, and keeps the old plan" with scenarios {
  with_first_order(() => {
    (name, kind) = each(("old", "plan"), ("new", "plan"), ("first", "work order"))
    whole = read_file(name) else panic("it was written")
    write_file(name, each("", whole.trim_suffix("end\n")))
    saved = read_file("old")
    expect run_command("on-air net old new first" + each("", " -o old"))
      == refusal(1, "{name}: the {kind} has no 'end' line, so it may be cut short")
    expect read_file("old") == saved
  })
}

test "on-air refuses plans that aren't the work order's, and a network without antennas"
    with scenarios {
  with_first_order(() => {
    expect run_command("on-air net new old first")
      == refusal(1, "first: it doesn't start from the old plan for mill-1")
    expect run_command("on-air net old old first")
      == refusal(1, "first: it doesn't lead from the old plan to the new one for hill-1")
    write_file("net", "")
    expect run_command("on-air net old new first") == refusal(1, "net: the network has no antennas")
  })
}

test "on-air's --out may name no input but the old plan, which is saved all or nothing"
    with scenarios {
  with_first_order(() => {
    command = "on-air net old new first -o "
    expect run_command(command + "net") == refusal(2, "--out would overwrite the network")
    expect run_command(command + "./new") == refusal(2, "--out would overwrite the new plan")
    expect run_command(command + "first") == refusal(2, "--out would overwrite the work order")
    check_all_or_nothing(command + "old")
  })
}
