// Which input the command refuses, and what it says.
import server/scenarios { CommandResult, run_command }
import ../main { with_tool }
import ./inputs { two_pads }

fn refused(message: Str) -> CommandResult { CommandResult { exit_code: 2, stderr: "{message}\n" } }

// Mistakes in the files

test "input with a mistake gets no report" with scenarios {
  with_tool(() => {
    expect run_command("copper gone") == refused("coppertrace: gone: no such file or folder")
    expect run_command("nets") == refused("nets:1: no pad is named A\nnets:1: no pad is named B")
    expect run_command("copper -", input: "\npad A top 5,5 1")
      == refused("stdin:2: pad A is already traced at copper:1")
    expect run_command("-", input: "") == refused("coppertrace: the board has no pads")
    expect run_command("").exit_code == 2
  })
}

test "a break isn't hidden by characters that can't be seen" with scenarios {
  with_tool(() => {
    // Each of these looks like a list that puts A and C in one net.
    expect run_command("copper -", input: "net N\u{a0}A C")
      == refused("stdin:1: the line has a hidden character, U+00A0")
    expect run_command("copper -", input: "net N A\nnet N\u{200b} C")
      == refused("stdin:2: the line has a hidden character, U+200B")
    expect run_command("copper -", input: "net N A # power\u{2028}net N C")
      == refused("stdin:1: lines must end in LF or CR LF")
    expect run_command("copper -", input: "net S\u{e9}l A\nnet Se\u{301}l C").stdout
      .ends_with("against 1 net: 0 shorts and 1 break.\n")
  })
}

// Nets that are named after pads

test "a net whose name was forgotten is refused once, at its first line" with scenarios {
  with_tool(() => {
    expect run_command("-", input: "{two_pads}net U1.1 U2.1\n")
      == refused("stdin:3: net U1.1 is named after a pad that it doesn't list")

    scenarios.write_file("nets", "net D0 U1.1\nnet U1.1 U2.1\nnet U1.1 U3.1\n")
    scenarios.write_file("copper", "{two_pads}pad U3.1 top 6,0 1\n")
    expect run_command(each("nets copper", "copper nets"))
      == refused("nets:2: net U1.1 is named after a pad that it doesn't list")
  })
}

test "a net can be named after a pad that it lists in any file" with scenarios {
  traced = """
    pad GND top 0,0 1
    pad U1.7 top 5,0 1
    pad U1.5 top 5,5 1
    pad U1.6 top 5,9 1
    line top 0,0 5,0 0.4
    """

  stdout = """
    Group 1 (GND): GND U1.7
    Group 2 (U1.5): U1.5
    Group 3 (Gnd): U1.6

    4 pads in 3 groups, checked against 3 nets: 0 shorts and 0 breaks.

    """

  with_tool(() => {
    scenarios.write_file("nets", "net GND U1.7\nnet U1.5 U1.5\nnet Gnd U1.6\n")
    scenarios.write_file("copper", traced)
    expect run_command("nets copper -", input: "net GND GND\n") == CommandResult { stdout }
  })
}

// Mixed units

// Pads whose positions are in inches and whose sizes are in thousandths, each in its own net.
fn mixed_units(count: Size) -> Text {
  List.filled_by(count, i => "pad P{i} top {i % 20}e-1,{i / 20}e-1 62\nnet N{i} P{i}\n").join("")
}

const too_many_overlaps =
  "coppertrace: too many pads overlap, so check that sizes and positions are in the same unit"

test "a board in mixed units is refused, whatever the flags" with scenarios {
  with_tool(() => {
    expect run_command(each("-", "--faults-only -", "--repair -"), input: mixed_units(317))
      == refused(too_many_overlaps)
  })
}

test "another mistake is reported in place of too many overlaps" with scenarios {
  with_tool(() => {
    expect run_command("-", input: "net M X\n{mixed_units(317)}")
      == refused("stdin:1: no pad is named X")
  })
}
