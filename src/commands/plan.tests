// `towers plan`, and what all the commands share.
import server/scenarios { CommandResult, check_all_or_nothing, read_file, run_command, write_file }
import ../main { first_network, first_plan, refusal, with_tool }

const first_summary = "towers: 4 antennas, 1 without a channel, 1 site to revisit\n"

test "a plan is printed or saved" with scenarios {
  with_tool(() => {
    expect run_command("plan net") == CommandResult { stdout: first_plan, stderr: first_summary }
    expect run_command("plan net -j 1 -o out") == CommandResult { stderr: first_summary }
    expect read_file("out") == first_plan
  })
}

test "files from an editor that adds a byte order mark and CRs are read the same" with scenarios {
  with_tool(() => {
    write_file("net", "\u{feff}" + first_network.replace("\n", "\r\n"))
    write_file("plan", "\u{feff}" + first_plan.replace("\n", "\r\n"))
    expect run_command("plan net").stdout == first_plan
    expect run_command("repair net plan").stdout == first_plan
  })
}

test "a bad network is refused, and the plan that was there is kept" with scenarios {
  with_tool(() => {
    write_file("out", first_plan)
    write_file("net", "antenna a s 1\napart a b 1\n")
    expect run_command("plan net -o out") == refusal(1, "net:2: there's no antenna named b")
    write_file("net", "antenna a s 1 locked 1\nantenna b s 1 locked 1\napart a b 1\n")
    expect run_command("plan net -o out")
      == refusal(1, "net: a and b are both locked, but aren't 1 apart")
    expect read_file("out") == first_plan
  })
}

test "a wrong command line or file name is reported" with scenarios {
  with_tool(() => {
    expect run_command("plan x") == refusal(2, "x: no such file or folder")
    expect run_command("plan net -o ./net") == refusal(2, "--out would overwrite the network")
    expect run_command("plan net -o x/out")
      == refusal(3, "the plan wasn't written: x/out: no such file or folder")
    expect run_command("plan net -j 0").exit_code == 2
    expect run_command("--help").stdout.contains("usage")
  })
}

test "whatever fails, the saved plan is the old one or the new one" with scenarios {
  with_tool(() => {
    write_file("out", "end\n")
    check_all_or_nothing("plan net -o out")
  })
}

test "lines may come in any order, with a pair repeated, and channels reach the highest"
    with scenarios {
  with_tool(() => {
    write_file(
      "net",
      """
        apart b a 1  # A separation may come first.
        apart a b 3
        antenna a hill 0-4294967295 locked 4294967295
        antenna b town 4294967292-4294967295
        antenna c farm 4294967293
        antenna d mill 7
        apart c a 3
        apart c d 9
        apart c b 0
        """,
    )
    expect run_command("plan net") == CommandResult {
      stdout: """
        channel a 4294967295
        channel b 4294967292
        blocked c by a=4294967295
        channel d 7
        revisit farm: c has no channel
        end

        """,
      stderr: "towers: 4 antennas, 1 without a channel, 1 site to revisit\n",
    }
  })
}
