// What the command prints with --repair.
import server/scenarios { CommandResult, run_command }
import ../main { expect_faults, with_tool }
import ./inputs { crack_beside_net_e, rotted_track }

// Nothing to repair

test "a good board's plan is just its counts" with scenarios {
  with_tool(() => {
    expect run_command("--repair copper nets")
      == CommandResult { stdout: "Repair plan: 0 cuts and 0 bridges.\n" }
  })
}

test "pads that touch at just one point need no bridge" with scenarios {
  input = "pad A top 0,0 4\npad B top 3,4 6\nnet D0 A B\n"
  stdout = "Repair plan: 0 cuts and 0 bridges.\n"
  with_tool(() => {
    expect run_command("--repair -", input: input) == CommandResult { stdout }
  })
}

// Cuts

test "a plan cuts each of three whiskers, and then bridges a crack" with scenarios {
  input = """
    line top 3,0.3 3,3.7 0.2
    line top 6,0.3 6,3.7 0.2
    line top 9,0.3 9,3.7 0.2
    pad A1 top 0,0 1
    pad A2 top 12,0 1
    pad B1 top 0,4 1
    pad B2 top 20,4 1
    line top 0,0 12,0 0.4
    line top 0,4 14,4 0.4
    line top 15,4 20,4 0.4
    net D0 A1 A2
    net D1 B1 B2
    """

  stdout = """
    1. Remove top line from 3,0.3 to 3,3.7 (stdin:1)
        touches D0 at 3,0.2
        touches D1 at 3,3.8
    2. Remove top line from 6,0.3 to 6,3.7 (stdin:2)
        touches D0 at 6,0.2
        touches D1 at 6,3.8
    3. Remove top line from 9,0.3 to 9,3.7 (stdin:3)
        touches D0 at 9,0.2
        touches D1 at 9,3.8
    4. Bridge D1 on the top, across a gap of 0.6:
        from 14.2,4 on top line from 0,4 to 14,4 (stdin:9)
        to 14.8,4 on top line from 15,4 to 20,4 (stdin:10)

    Repair plan: 3 cuts and 1 bridge.

    """

  expect_faults("--repair -", input, stdout)
}

test "a plan cuts a smear once, and names the nets that it touches in their order" with scenarios {
  input = """
    line top 5,-1 5,7 2
    pad A1 top 0,0 1
    pad A2 top 10,0 1
    pad B1 top 0,3 1
    pad B2 top 10,3 1
    pad C1 top 0,6 1
    pad C2 top 10,6 1
    line top 0,0 10,0 0.4
    line top 0,3 10,3 0.4
    line top 0,6 10,6 0.4
    net D2 C1 C2
    net D0 A1 A2
    net D1 B1 B2
    """

  stdout = """
    1. Remove top line from 5,-1 to 5,7 (stdin:1)
        touches D2 at 5,6
        touches D0 at 5,0
        touches D1 at 5,3

    Repair plan: 1 cut and 0 bridges.

    """

  expect_faults("--repair --faults-only -", input, stdout)
}

test "a plan lists cut shapes before cut wires" with scenarios {
  input = """
    pad U1 top 0,0 2
    pad U1b bottom 0,0 2
    hole 0,0 0.8
    pad U2 top 4,0 2
    pad U2b bottom 4,0 2
    hole 4,0 0.8
    pad J1 top 0,9 2
    pad J2 top 9,9 2
    wire J1 U1
    wire J2 J1
    line bottom 1.5,0 2.5,0 1
    net D0 U1 J1
    net D1 U2
    net GND J2
    """

  stdout = """
    1. Remove bottom line from 1.5,0 to 2.5,0 (stdin:11)
        touches D0 at 1,0
        touches D1 at 3,0
    2. Remove wire from J2 to J1 (stdin:10)

    Repair plan: 2 cuts and 0 bridges.

    """

  expect_faults("--repair -", input, stdout)
}

test "of two needed lines that cross, a plan cuts the narrower and joins its net again"
    with scenarios {
  input = """
    pad A1 top 0,0 1
    pad A2 top 10,0 1
    line top 0,0 10,0 0.4
    pad G1 top 5,-6 2
    pad G2 top 5,6 2
    line top 5,-6 5,6 1
    net D0 A1 A2
    net GND G1 G2
    """

  stdout = """
    1. Remove top line from 0,0 to 10,0 (stdin:3)
        touches D0 at 0,0
        touches GND at 5,0
    2. Bridge D0 on the top, across a gap of 9:
        from 0.5,0 on top pad A1 at 0,0 (stdin:1)
        to 9.5,0 on top pad A2 at 10,0 (stdin:2)
        Use insulated wire, as it passes over top line from 5,-6 to 5,6 (stdin:6)

    Repair plan: 1 cut and 1 bridge.

    """

  expect_faults("--repair -", input, stdout)
}

test "a plan cuts a needed hole that touches a plane, and bridges through the board"
    with scenarios {
  input = """
    rect top -5,0.5 15,6
    pad G1 top 0,4 1
    pad G2 top 10,4 1
    pad A1 top 0,-3 1
    pad A2 bottom 10,0 1
    line top 0,-3 5,-3 5,0 0.4
    hole 5,0 1
    line bottom 5,0 10,0 0.4
    net D0 A1 A2
    net GND G1 G2
    """

  stdout = """
    1. Remove plated hole at 5,0 (stdin:7)
        touches D0 at 5,0
        touches GND at 5,0.5
    2. Bridge D0 through the board, where they overlap:
        from 5,0 on top line from 5,-3 to 5,0 (stdin:6)
        to 5,0 on bottom line from 5,0 to 10,0 (stdin:8)

    Repair plan: 1 cut and 1 bridge.

    """

  expect_faults("--repair -", input, stdout)
}

test "a needed part that's cut off from its net gets a second chance" with scenarios {
  input = """
    pad A1 top 0,0 1
    pad A2 top 12,0 1
    pad B1 top 6,-5 1
    pad B2 top 6,5 1
    pad G1 top 2,-5 1
    pad G2 top 2,5 1
    pad V1 top 10,-5 1
    pad V2 top 10,5 1
    line top 2,-5 2,5 1
    line top 10,-5 10,5 1
    line top 0,0 4,0 8,0 12,0 0.4
    line top 6,-5 6,5 0.4
    net D0 A1 A2
    net D1 B1 B2
    net GND G1 G2
    net VCC V1 V2
    """

  stdout = """
    1. Remove top line from 0,0 to 4,0 (stdin:11)
        touches D0 at 0,0
        touches D1 at 4,0
        touches GND at 2,0
    2. Remove top line from 8,0 to 12,0 (stdin:11)
        touches D0 at 12,0
        touches D1 at 8,0
        touches VCC at 10,0
    3. Bridge D0 on the top, across a gap of 11:
        from 0.5,0 on top pad A1 at 0,0 (stdin:1)
        to 11.5,0 on top pad A2 at 12,0 (stdin:2)
        Use insulated wire, as it passes over top line from 2,-5 to 2,5 (stdin:9) and 3 other shapes

    Repair plan: 2 cuts and 1 bridge.

    """

  expect_faults("--repair -", input, stdout)
}

// Pins in cut holes

test "a plan that cuts a pin's hole says not to solder the pin to both pads" with scenarios {
  input = """
    pad U1.7 top 0,0 1.6
    pad U1.7b bottom 0,0 1.6
    hole 0,0 0.8
    pad G1 bottom -5,1 1
    pad G2 bottom 5,1 1
    line bottom -5,1 5,1 0.4
    net D0 U1.7
    net GND G1 G2
    """

  stdout = """
    1. Remove plated hole at 0,0 (stdin:3)
        touches D0 at 0,0
        touches GND at 0,0
        Don't solder a pin to both U1.7 and U1.7b

    Repair plan: 1 cut and 0 bridges.

    """

  expect_faults("--repair -", input, stdout)
}

test "of several pads at a cut hole, a plan names the first on each side" with scenarios {
  input = """
    pad Y bottom 3,4 1.6
    pad X bottom 3,4 1.2
    pad W top 3,4 1.2
    pad V top 3,4 1.6
    hole 3,4 0.8
    net GND X
    net D0 V
    """

  stdout = """
    1. Remove plated hole at 3,4 (stdin:5)
        touches GND at 3,4
        touches D0 at 3,4
        Don't solder a pin to both W and Y

    Repair plan: 1 cut and 0 bridges.

    """

  expect_faults("--repair -", input, stdout)
}

// Bridges that cross

test "a bridge that crosses an earlier one on its side calls for insulated wire" with scenarios {
  input = """
    pad A1 top 0,0 1
    pad A2 top 10,0 1
    pad B1 top 3,-4 1
    pad B2 top 3,4 1
    pad C1 bottom 7,-4 1
    pad C2 bottom 7,4 1
    net D0 A1 A2
    net D1 B1 B2
    net D2 C1 C2
    """

  stdout = """
    1. Bridge D0 on the top, across a gap of 9:
        from 0.5,0 on top pad A1 at 0,0 (stdin:1)
        to 9.5,0 on top pad A2 at 10,0 (stdin:2)
    2. Bridge D1 on the top, across a gap of 7:
        from 3,-3.5 on top pad B1 at 3,-4 (stdin:3)
        to 3,3.5 on top pad B2 at 3,4 (stdin:4)
        Use insulated wire, as it crosses step 1
    3. Bridge D2 on the bottom, across a gap of 7:
        from 7,-3.5 on bottom pad C1 at 7,-4 (stdin:5)
        to 7,3.5 on bottom pad C2 at 7,4 (stdin:6)

    Repair plan: 0 cuts and 3 bridges.

    """

  expect_faults("--repair -", input, stdout)
}

test "a bridge on either side is on both, and its step is counted after the cuts" with scenarios {
  input = """
    pad A1 top 0,0 1
    pad A2 top 10,0 1
    hole 0.5,0 1
    hole 9.5,0 1
    pad B1 bottom 5,-4 1
    pad B2 bottom 5,4 1
    wire A1 B1
    net D0 A1 A2
    net D1 B1 B2
    """

  stdout = """
    1. Remove wire from A1 to B1 (stdin:7)
    2. Bridge D0 on either side, across a gap of 8:
        from 1,0 on plated hole at 0.5,0 (stdin:3)
        to 9,0 on plated hole at 9.5,0 (stdin:4)
    3. Bridge D1 on the bottom, across a gap of 7:
        from 5,-3.5 on bottom pad B1 at 5,-4 (stdin:5)
        to 5,3.5 on bottom pad B2 at 5,4 (stdin:6)
        Use insulated wire, as it crosses step 2

    Repair plan: 1 cut and 2 bridges.

    """

  expect_faults("--repair -", input, stdout)
}

// Loose copper

test "a bridge over nothing but loose copper is bare" with scenarios {
  stdout = """
    1. Bridge D0 on the top, across a gap of 11.6:
        from 4.2,0 on top line from 0,0 to 4,0 (stdin:3)
        to 15.8,0 on top line from 16,0 to 20,0 (stdin:6)

    Repair plan: 0 cuts and 1 bridge.

    """

  expect_faults("--repair -", rotted_track, stdout)
}

test "a bridge through the board is bare over a loose hole and its lines" with scenarios {
  input = """
    pad A1 top 0,0 1
    pad A2 bottom 10,0 1
    line top 2,0 5,0 0.4
    hole 5,0 0.8
    line bottom 5,0 8,0 0.4
    net D0 A1 A2
    """

  stdout = """
    1. Bridge D0 through the board, across a gap of 9:
        from 0.5,0 on top pad A1 at 0,0 (stdin:1)
        to 9.5,0 on bottom pad A2 at 10,0 (stdin:2)

    Repair plan: 0 cuts and 1 bridge.

    """

  expect_faults("--repair -", input, stdout)
}

test "a plan's warning neither names nor counts loose copper" with scenarios {
  input = """
    pad A1 top 0,0 1
    pad A2 top 20,0 1
    line top 2,0 4,0 6,0 0.4
    pad G1 top 14,5 1
    line top 14,5 14,-5 1
    pad V1 top 10,5 1
    line top 10,5 10,-5 1
    rect top 16,-1 18,1
    net D0 A1 A2
    net GND G1
    net VCC V1
    """

  stdout = """
    1. Bridge D0 on the top, across a gap of 19:
        from 0.5,0 on top pad A1 at 0,0 (stdin:1)
        to 19.5,0 on top pad A2 at 20,0 (stdin:2)
        Use insulated wire, as it passes over top line from 14,5 to 14,-5 (stdin:5) and 1 other shape

    Repair plan: 0 cuts and 1 bridge.

    """

  expect_faults("--repair -", input, stdout)
}

test "copper isn't loose if it reaches a pad in no net, on the other side" with scenarios {
  input = """
    pad A1 top 0,0 1
    pad A2 top 20,0 1
    line top 2,0 6,0 0.4
    line top 10,-2 10,5 0.4
    hole 10,5 0.8
    pad X bottom 10,5 1.5
    net D0 A1 A2
    """

  stdout = """
    1. Bridge D0 on the top, across a gap of 19:
        from 0.5,0 on top pad A1 at 0,0 (stdin:1)
        to 19.5,0 on top pad A2 at 20,0 (stdin:2)
        Use insulated wire, as it passes over top line from 10,-2 to 10,5 (stdin:4)

    Repair plan: 0 cuts and 1 bridge.

    """

  expect_faults("--repair -", input, stdout)
}

test "copper that a cut parts from its pads is loose" with scenarios {
  input = """
    pad A1 top 0,0 1
    pad A2 top 20,0 1
    pad G1 top 9,6 2
    pad V1 top 11.2,6 2
    line top 10.1,6 10.1,3 10.1,-1 0.2
    net D0 A1 A2
    net GND G1
    net VCC V1
    """

  stdout = """
    1. Remove top line from 10.1,6 to 10.1,3 (stdin:5)
        touches GND at 10,6
        touches VCC at 10.2,6
    2. Bridge D0 on the top, across a gap of 19:
        from 0.5,0 on top pad A1 at 0,0 (stdin:1)
        to 19.5,0 on top pad A2 at 20,0 (stdin:2)

    Repair plan: 1 cut and 1 bridge.

    """

  expect_faults("--repair -", input, stdout)
}

test "a bridge over loose copper can cross another, and be crossed" with scenarios {
  input = """
    pad A1 top 0,0 1
    pad A2 top 20,0 1
    line top 2,0 6,0 0.4
    pad B1 top 10,-4 1
    pad B2 top 10,4 1
    pad C1 top 15,-4 1
    pad C2 top 15,4 1
    line top 15,1.5 15,2.5 0.4
    net D0 A1 A2
    net D1 B1 B2
    net D2 C1 C2
    """

  stdout = """
    1. Bridge D0 on the top, across a gap of 19:
        from 0.5,0 on top pad A1 at 0,0 (stdin:1)
        to 19.5,0 on top pad A2 at 20,0 (stdin:2)
    2. Bridge D1 on the top, across a gap of 7:
        from 10,-3.5 on top pad B1 at 10,-4 (stdin:4)
        to 10,3.5 on top pad B2 at 10,4 (stdin:5)
        Use insulated wire, as it crosses step 1
    3. Bridge D2 on the top, across a gap of 7:
        from 15,-3.5 on top pad C1 at 15,-4 (stdin:6)
        to 15,3.5 on top pad C2 at 15,4 (stdin:7)
        Use insulated wire, as it crosses step 1

    Repair plan: 0 cuts and 3 bridges.

    """

  expect_faults("--repair -", input, stdout)
}

test "two nets' bridges aren't both bare on the same loose copper" with scenarios {
  input = """
    pad A1 top 0,0 1
    pad A2 top 20,0 1
    pad B1 top 0,4 1
    pad B2 top 20,4 1
    line top 2,4 6,4 0.4
    line top 10,-1 10,5 0.4
    net D0 A1 A2
    net D1 B1 B2
    """

  stdout = """
    1. Bridge D0 on the top, across a gap of 19:
        from 0.5,0 on top pad A1 at 0,0 (stdin:1)
        to 19.5,0 on top pad A2 at 20,0 (stdin:2)
    2. Bridge D1 on the top, across a gap of 19:
        from 0.5,4 on top pad B1 at 0,4 (stdin:3)
        to 19.5,4 on top pad B2 at 20,4 (stdin:4)
        Use insulated wire, as it passes over top line from 10,-1 to 10,5 (stdin:6)

    Repair plan: 0 cuts and 2 bridges.

    """

  expect_faults("--repair -", input, stdout)
}

test "a bare bridge makes loose copper live on the other side too" with scenarios {
  input = """
    pad A1 top 0,0 1
    pad A2 top 20,0 1
    pad B1 bottom 0,8 1
    pad B2 bottom 20,8 1
    line top 10,0 10,4 0.4
    hole 10,4 0.8
    line bottom 10,4 10,8 0.4
    net D0 A1 A2
    net D1 B1 B2
    """

  stdout = """
    1. Bridge D0 on the top, across a gap of 19:
        from 0.5,0 on top pad A1 at 0,0 (stdin:1)
        to 19.5,0 on top pad A2 at 20,0 (stdin:2)
    2. Bridge D1 on the bottom, across a gap of 19:
        from 0.5,8 on bottom pad B1 at 0,8 (stdin:3)
        to 19.5,8 on bottom pad B2 at 20,8 (stdin:4)
        Use insulated wire, as it passes over bottom line from 10,4 to 10,8 (stdin:7)

    Repair plan: 0 cuts and 2 bridges.

    """

  expect_faults("--repair -", input, stdout)
}

// Alternatives

test "a plan that goes through the board also shows the crack" with scenarios {
  input = """
    pad A top 0,0 1.6
    line top 0,0 9.4,0 0.4
    line top 10,0 20,0 20,5 0.4
    hole 20,5 0.8
    line bottom 20,5 5,5 5,-5 0.4
    pad B bottom 5,-5 1.6
    net D0 A B
    """

  stdout = """
    1. Bridge D0 through the board, where they overlap:
        from 5,0 on top line from 0,0 to 9.4,0 (stdin:2)
        to 5,0 on bottom line from 5,5 to 5,-5 (stdin:5)
      Or bridge it on the top, with insulated wire, across a gap of 0.2:
        from 9.6,0 on top line from 0,0 to 9.4,0 (stdin:2)
        to 9.8,0 on top line from 10,0 to 20,0 (stdin:3)

    Repair plan: 0 cuts and 1 bridge.

    """

  expect_faults("--repair -", input, stdout)
}

test "a plan's alternative changes no later step that crosses it" with scenarios {
  stdout = """
    1. Bridge D0 through the board, where they overlap:
        from 5,0 on top line from 0,0 to 8,0 (stdin:2)
        to 5,0 on bottom line from 5,5 to 5,-5 (stdin:5)
      Or bridge it on the top, with insulated wire, across a gap of 3.6:
        from 8.2,0 on top line from 0,0 to 8,0 (stdin:2)
        to 11.8,0 on top line from 12,0 to 20,0 (stdin:3)
    2. Bridge E on the top, across a gap of 5:
        from 10,-2.5 on top pad E1 at 10,-3 (stdin:7)
        to 10,2.5 on top pad E2 at 10,3 (stdin:8)

    Repair plan: 0 cuts and 2 bridges.

    """

  expect_faults("--repair -", crack_beside_net_e, stdout)
}

test "a plan's alternative follows its bridge's warning, and has none of its own" with scenarios {
  input = """
    hole 0,0 1
    hole 10,0 1
    pad A top 0,0 1
    pad B bottom 10,0 1
    line top 0,0 0,20 30,20 0.4
    line bottom 10,0 20,0 20,16 0.4
    pad X top 5,0 1
    pad E1 bottom 18,18 1
    pad E2 bottom 22,18 1
    net E E1 E2
    net D0 A B
    """

  stdout = """
    1. Bridge E on the bottom, across a gap of 3:
        from 18.5,18 on bottom pad E1 at 18,18 (stdin:8)
        to 21.5,18 on bottom pad E2 at 22,18 (stdin:9)
    2. Bridge D0 through the board, across a gap of 3.6:
        from 20,19.8 on top line from 0,20 to 30,20 (stdin:5)
        to 20,16.2 on bottom line from 20,0 to 20,16 (stdin:6)
        Use insulated wire, as it crosses step 1
      Or bridge it on either side, with insulated wire, across a gap of 9:
        from 0.5,0 on plated hole at 0,0 (stdin:1)
        to 9.5,0 on plated hole at 10,0 (stdin:2)

    Repair plan: 0 cuts and 2 bridges.

    """

  expect_faults("--repair -", input, stdout)
}

// A report in place of a plan

test "with no nets, there's just the report" with scenarios {
  input = "pad A top 1e1,0 1\npad B bottom 10,0 1\npad C top 11,0 1\n"
  stdout = """
    Group 1 (no net): A C
    Group 2 (no net): B

    3 pads in 2 groups. There is no wiring list to check.

    """

  with_tool(() => {
    expect run_command("--repair -", input: input) == CommandResult { exit_code: 4, stdout }
  })
}

test "if pads alone join two nets, there's a report and no plan" with scenarios {
  input = """
    pad A top 0,0 2
    pad X top 2,0 2
    pad B top 4,0 2
    net D0 A
    net D1 B
    """

  stdout = """
    Short between D0 and D1:
      top pad A at 0,0 (stdin:1)
        touches at 1,0
      top pad X at 2,0 (stdin:2)
        touches at 3,0
      top pad B at 4,0 (stdin:3)

    3 pads in 1 group, checked against 2 nets: 1 short and 0 breaks.
    No repair plan, since pads alone join D0 and D1.

    """

  expect_faults("--faults-only --repair -", input, stdout)
}

test "the report before a refused plan lists the groups" with scenarios {
  input = "pad D top 1,1 2\nnet N A\nnet M D"
  with_tool(() => {
    stdout = run_command("copper -", input: input).stdout
      + "No repair plan, since pads alone join N and M.\n"
    expect stdout.starts_with("Group 1 ")
    expect run_command("--repair copper -", input: input) == CommandResult { exit_code: 1, stdout }
  })
}

test "the report before a refused plan still warns of loose copper" with scenarios {
  input = """
    pad A1 top 0,0 1
    pad A2 top 20,0 1
    pad B top 0,1 1
    line top 5,0 9,0 0.4
    net D0 A1 A2
    net D1 B
    """

  with_tool(() => {
    stdout =
      run_command("-", input: input).stdout + "No repair plan, since pads alone join D0 and D1.\n"
    expect stdout.contains("as it passes over top line from 5,0 to 9,0 (stdin:4)\n")
    expect run_command("--repair -", input: input) == CommandResult { exit_code: 1, stdout }
  })
}

test "the report before a refused plan warns of bridges that cross" with scenarios {
  input = """
    pad A1 top 0,0 1
    pad A2 top 10,0 1
    pad B1 top 5,-5 1
    pad B2 top 5,5 1
    pad C top 5,6 1
    net A A1 A2
    net B B1 B2
    net D0 C
    """

  ending = """
        to 5,4.5 on top pad B2 at 5,5 (stdin:4)
        Use insulated wire, as it crosses a bridge of A

    5 pads in 4 groups, checked against 3 nets: 1 short and 2 breaks.
    No repair plan, since pads alone join B and D0.

    """

  with_tool(() => {
    expect run_command("--repair -", input: input).stdout.ends_with(ending)
  })
}
