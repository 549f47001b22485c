// These tests run the real main on a simulated machine. They try its files, flags and exit codes,
// and those in command/ try its reports, plans and refusals.
import server/scenarios { CommandResult, run_command, start_command }
import ./command/inputs { two_pads }

const copper = """
  pad A top 0,0 2
  pad B top 10,0 2
  pad C bottom 10,0 2
  line top 0,0 10,0 1
  """

// The machine starts with a good board, in the files `copper` and `nets`.
pub fn with_tool(scene: fn()) {
  scenarios.run(main, autostart: false, files: [("copper", copper), ("nets", "net N A B")], scene)
}

pub fn expect_faults(args: Str, input: Str, stdout: Str) {
  with_tool(() => {
    expect run_command(args, input: input) == CommandResult { exit_code: 1, stdout }
  })
}

test "a good board is listed by group, whatever the order of its files" with scenarios {
  stdout = """
    Group 1 (N): A B
    Group 2 (no net): C

    3 pads in 2 groups, checked against 1 net: 0 shorts and 0 breaks.

    """

  with_tool(() => {
    expect run_command(each("copper nets", "nets copper")) == CommandResult { stdout }
    expect run_command("copper -", input: "\u{feff}net N A B\r\n") == CommandResult { stdout }
  })
}

test "--faults-only leaves out the groups" with scenarios {
  stdout = "3 pads in 2 groups, checked against 1 net: 0 shorts and 0 breaks.\n"
  with_tool(() => {
    expect run_command("--faults-only copper nets") == CommandResult { stdout }
  })
}

test "a board with no wiring list isn't called faultless" with scenarios {
  with_tool(() => {
    expect run_command("copper").stdout.ends_with("2 groups. There is no wiring list to check.\n")
  })
}

test "an empty wiring list gets exit code 4, and the groups are still listed" with scenarios {
  listing = "Group 1 (no net): U1.1\nGroup 2 (no net): U2.1\n\n"
  summary = "2 pads in 2 groups. There is no wiring list to check.\n"
  with_tool(() => {
    scenarios.write_file("copper", two_pads)
    scenarios.write_file("nets", "# net D0 U1.1 U2.1\n")
    files = each("copper -", "copper nets", "copper")
    expect run_command(files, input: "")
      == CommandResult { exit_code: 4, stdout: listing + summary }
    expect run_command("--faults-only {files}", input: "")
      == CommandResult { exit_code: 4, stdout: summary }
  })
}

test "--repair changes nothing for a board with no nets, or with a mistake" with scenarios {
  with_tool(() => {
    args = each("copper", "--faults-only copper", "nets", "copper gone")
    expect run_command("--repair {args}") == run_command(args)
  })
}

test "a report that can't be written isn't a success" with scenarios {
  with_tool(() => {
    process = start_command(each("copper nets", "copper", "--repair copper nets"))
    process.close_output()
    expect process.wait_for_exit(1m) == 3
  })
}

const example_copper: [u8] = embed "../example/copper.txt"
const example_wiring: [u8] = embed "../example/wiring.txt"
const example_report: [u8] = embed "../example/report.txt"
const example_plan: [u8] = embed "../example/plan.txt"

test "the example gives the report and the plan that are kept beside it" with scenarios {
  with_tool(() => {
    scenarios.write_file("example/copper.txt", example_copper)
    scenarios.write_file("example/wiring.txt", example_wiring)
    expect run_command("example/copper.txt example/wiring.txt")
      == CommandResult { exit_code: 1, stdout: example_report.utf8_lossy() }
    expect run_command("--repair example/copper.txt example/wiring.txt")
      == CommandResult { exit_code: 1, stdout: example_plan.utf8_lossy() }
  })
}
