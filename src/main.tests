// These tests run the real main on a simulated machine.
import server/scenarios { CommandResult, run_command, start_command }

const copper = """
  pad A top 0,0 2
  pad B top 10,0 2
  pad C bottom 10,0 2
  line top 0,0 10,0 1
  """

const two_pads = "pad U1.1 top 0,0 1\npad U2.1 top 5,0 1\n"

fn with_tool(scene: fn()) {
  scenarios.run(main, autostart: false, files: [("copper", copper), ("nets", "net N A B")], scene)
}

fn refused(message: Str) -> CommandResult { CommandResult { exit_code: 2, stderr: "{message}\n" } }

test "a good board is listed by group, whatever the order of its files" with scenarios {
  stdout = """
    Group 1 (N): A B
    Group 2 (no net): C

    3 pads in 2 groups, checked against 1 net: 0 shorts and 0 breaks.

    """

  with_tool(() => {
    expect run_command(each("copper nets", "nets copper")) == CommandResult { stdout }
    expect run_command("copper -", input: "\u{feff}net N A B\r\n") == CommandResult { stdout }
  })
}

test "--faults-only leaves out the groups" with scenarios {
  stdout = "3 pads in 2 groups, checked against 1 net: 0 shorts and 0 breaks.\n"
  with_tool(() => {
    expect run_command("--faults-only copper nets") == CommandResult { stdout }
  })
}

test "a board with no wiring list isn't called faultless" with scenarios {
  with_tool(() => {
    expect run_command("copper").stdout.ends_with("2 groups. There is no wiring list to check.\n")
  })
}

test "an empty wiring list gets exit code 4, and the groups are still listed" with scenarios {
  listing = "Group 1 (no net): U1.1\nGroup 2 (no net): U2.1\n\n"
  summary = "2 pads in 2 groups. There is no wiring list to check.\n"
  with_tool(() => {
    scenarios.write_file("copper", two_pads)
    scenarios.write_file("nets", "# net D0 U1.1 U2.1\n")
    files = each("copper -", "copper nets", "copper")
    expect run_command(files, input: "")
      == CommandResult { exit_code: 4, stdout: listing + summary }
    expect run_command("--faults-only {files}", input: "")
      == CommandResult { exit_code: 4, stdout: summary }
  })
}

test "a short is shown shape by shape, through holes and wires" with scenarios {
  input = """
    net N A
    net M D
    hole 10,0 1
    rect bottom 10.5,-1 30,1
    rect E bottom 30,1 31,2
    pad D top 50,50 1
    wire D E
    """

  stdout = """
    Group 1 (N, M): A B C E D

    Short between N and M:
      top pad A at 0,0 (copper:1)
        touches at 0,0
      top line from 0,0 to 10,0 (copper:4)
        touches at 10,0
      plated hole at 10,0 (stdin:3)
        touches at 10.5,0
      bottom rectangle from 10.5,-1 to 30,1 (stdin:4)
        touches at 30,1
      bottom pad E from 30,1 to 31,2 (stdin:5)
        wire (stdin:7)
      top pad D at 50,50 (stdin:6)

    5 pads in 1 group, checked against 2 nets: 1 short and 0 breaks.

    """

  with_tool(() => {
    expect run_command("copper -", input: input) == CommandResult { exit_code: 1, stdout }
  })
}

test "a break is shown with the nearest place to bridge each piece" with scenarios {
  input = "pad D top 13,4 2\nnet N A B C D"
  stdout = """
    Group 1 (N): A B
    Group 2 (N): C
    Group 3 (N): D

    Net N is broken into 3 pieces:
      Piece 1: A B
      Piece 2: C
      Piece 3: D
      Bridge pieces 1 and 2 through the board, where they overlap:
        from 10,0 on top pad B at 10,0 (copper:2)
        to 10,0 on bottom pad C at 10,0 (copper:3)
      Bridge pieces 1 and 3 on the top, across a gap of 3:
        from 10.6,0.8 on top pad B at 10,0 (copper:2)
        to 12.4,3.2 on top pad D at 13,4 (stdin:1)

    4 pads in 3 groups, checked against 1 net: 0 shorts and 2 breaks.

    """

  with_tool(() => {
    expect run_command("copper -", input: input) == CommandResult { exit_code: 1, stdout }
  })
}

test "a bridge through the board has an alternative, which warns of copper in its way"
    with scenarios {
  input = """
    pad A top 0,0 1
    pad B top 9,0 1
    hole 9,0 0.5
    line bottom 9,0 0,0 1
    line top 4,-3 4,3 1
    line top 6,-3 6,3 1
    net N A B
    """

  ending = """
      Bridge pieces 1 and 2 through the board, where they overlap:
        from 0,0 on top pad A at 0,0 (stdin:1)
        to 0,0 on bottom line from 9,0 to 0,0 (stdin:4)
      Or bridge them on the top, across a gap of 8:
        from 0.5,0 on top pad A at 0,0 (stdin:1)
        to 8.5,0 on top pad B at 9,0 (stdin:2)
        Use insulated wire, as it passes over top line from 4,-3 to 4,3 (stdin:5) and 1 other shape

    2 pads in 2 groups, checked against 1 net: 0 shorts and 1 break.

    """

  with_tool(() => {
    expect run_command("-", input: input).stdout.ends_with(ending)
  })
}

test "a piece that's also shorted is marked" with scenarios {
  pieces = """
    Net N is broken into 2 pieces:
      Piece 1: A
        Mend its short first, since a bridge to it may land on another net's copper
      Piece 2: C
      Bridge
    """

  with_tool(() => {
    expect run_command("copper -", input: "net N A C\nnet M B").stdout.contains(pieces)
  })
}

test "each of two broken nets is shown" with scenarios {
  input = """
    pad A top 0,0 1
    pad B top 5,0 1
    pad C bottom 0,9 2
    pad D bottom 8,9 2
    net D0 A B
    net D1 C D
    """

  stdout = """
    Net D0 is broken into 2 pieces:
      Piece 1: A
      Piece 2: B
      Bridge pieces 1 and 2 on the top, across a gap of 4:
        from 0.5,0 on top pad A at 0,0 (stdin:1)
        to 4.5,0 on top pad B at 5,0 (stdin:2)

    Net D1 is broken into 2 pieces:
      Piece 1: C
      Piece 2: D
      Bridge pieces 1 and 2 on the bottom, across a gap of 6:
        from 1,9 on bottom pad C at 0,9 (stdin:3)
        to 7,9 on bottom pad D at 8,9 (stdin:4)

    4 pads in 4 groups, checked against 2 nets: 0 shorts and 2 breaks.

    """

  with_tool(() => {
    expect run_command("--faults-only -", input: input) == CommandResult { exit_code: 1, stdout }
  })
}

test "one line in a bridge's way calls for insulated wire" with scenarios {
  input = """
    pad A top 0,0 1
    pad B top 9,0 1
    line top 4,-3 4,3 1
    pad C top 4,3 1
    net D0 A B
    net GND C
    """

  stdout = """
    Net D0 is broken into 2 pieces:
      Piece 1: A
      Piece 2: B
      Bridge pieces 1 and 2 on the top, across a gap of 8:
        from 0.5,0 on top pad A at 0,0 (stdin:1)
        to 8.5,0 on top pad B at 9,0 (stdin:2)
        Use insulated wire, as it passes over top line from 4,-3 to 4,3 (stdin:3)

    3 pads in 3 groups, checked against 2 nets: 0 shorts and 1 break.

    """

  with_tool(() => {
    expect run_command("--faults-only -", input: input) == CommandResult { exit_code: 1, stdout }
  })
}

test "of two wires at a pad, a short names the one that it runs along" with scenarios {
  input = """
    pad A top 0,0 1
    pad B top 5,0 1
    pad C top 10,0 1
    wire A B
    wire C A
    net D0 A B
    net GND C
    """

  stdout = """
    Short between D0 and GND:
      top pad A at 0,0 (stdin:1)
        wire (stdin:5)
      top pad C at 10,0 (stdin:3)

    3 pads in 1 group, checked against 2 nets: 1 short and 0 breaks.

    """

  with_tool(() => {
    expect run_command("--faults-only -", input: input) == CommandResult { exit_code: 1, stdout }
  })
}

test "input with a mistake gets no report" with scenarios {
  with_tool(() => {
    expect run_command("copper gone") == refused("coppertrace: gone: no such file or folder")
    expect run_command("nets") == refused("nets:1: no pad is named A\nnets:1: no pad is named B")
    expect run_command("copper -", input: "\npad A top 5,5 1")
      == refused("stdin:2: pad A is already traced at copper:1")
    expect run_command("-", input: "") == refused("coppertrace: the board has no pads")
    expect run_command("").exit_code == 2
  })
}

test "a net whose name was forgotten is refused once, at its first line" with scenarios {
  with_tool(() => {
    expect run_command("-", input: "{two_pads}net U1.1 U2.1\n")
      == refused("stdin:3: net U1.1 is named after a pad that it doesn't list")

    scenarios.write_file("nets", "net D0 U1.1\nnet U1.1 U2.1\nnet U1.1 U3.1\n")
    scenarios.write_file("copper", "{two_pads}pad U3.1 top 6,0 1\n")
    expect run_command(each("nets copper", "copper nets"))
      == refused("nets:2: net U1.1 is named after a pad that it doesn't list")
  })
}

test "a net can be named after a pad that it lists in any file" with scenarios {
  traced = """
    pad GND top 0,0 1
    pad U1.7 top 5,0 1
    pad U1.5 top 5,5 1
    pad U1.6 top 5,9 1
    line top 0,0 5,0 0.4
    """

  stdout = """
    Group 1 (GND): GND U1.7
    Group 2 (U1.5): U1.5
    Group 3 (Gnd): U1.6

    4 pads in 3 groups, checked against 3 nets: 0 shorts and 0 breaks.

    """

  with_tool(() => {
    scenarios.write_file("nets", "net GND U1.7\nnet U1.5 U1.5\nnet Gnd U1.6\n")
    scenarios.write_file("copper", traced)
    expect run_command("nets copper -", input: "net GND GND\n") == CommandResult { stdout }
  })
}

test "a break isn't hidden by characters that can't be seen" with scenarios {
  with_tool(() => {
    // Each of these looks like a list that puts A and C in one net.
    expect run_command("copper -", input: "net N\u{a0}A C")
      == refused("stdin:1: the line has a hidden character, U+00A0")
    expect run_command("copper -", input: "net N A\nnet N\u{200b} C")
      == refused("stdin:2: the line has a hidden character, U+200B")
    expect run_command("copper -", input: "net N A # power\u{2028}net N C")
      == refused("stdin:1: lines must end in LF or CR LF")
    expect run_command("copper -", input: "net S\u{e9}l A\nnet Se\u{301}l C").stdout
      .ends_with("against 1 net: 0 shorts and 1 break.\n")
  })
}

test "a report that can't be written isn't a success" with scenarios {
  with_tool(() => {
    process = start_command(each("copper nets", "copper"))
    process.close_output()
    expect process.wait_for_exit(1m) == 3
  })
}

const example_copper: [u8] = embed "../example/copper.txt"
const example_wiring: [u8] = embed "../example/wiring.txt"
const example_report: [u8] = embed "../example/report.txt"

test "the example gives the report that's kept beside it" with scenarios {
  with_tool(() => {
    scenarios.write_file("example/copper.txt", example_copper)
    scenarios.write_file("example/wiring.txt", example_wiring)
    expect run_command("example/copper.txt example/wiring.txt")
      == CommandResult { exit_code: 1, stdout: example_report.utf8_lossy() }
  })
}
