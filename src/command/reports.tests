// What the command prints in its usual report.
import server/scenarios { run_command }
import ../main { expect_faults, with_tool }
import ./inputs { crack_beside_net_e, rotted_track }

// Shorts

test "a short is shown shape by shape, through holes and wires" with scenarios {
  input = """
    net N A
    net M D
    hole 10,0 1
    rect bottom 10.5,-1 30,1
    rect E bottom 30,1 31,2
    pad D top 50,50 1
    wire D E
    """

  stdout = """
    Group 1 (N, M): A B C E D

    Short between N and M:
      top pad A at 0,0 (copper:1)
        touches at 0,0
      top line from 0,0 to 10,0 (copper:4)
        touches at 10,0
      plated hole at 10,0 (stdin:3)
        touches at 10.5,0
      bottom rectangle from 10.5,-1 to 30,1 (stdin:4)
        touches at 30,1
      bottom pad E from 30,1 to 31,2 (stdin:5)
        wire (stdin:7)
      top pad D at 50,50 (stdin:6)

    5 pads in 1 group, checked against 2 nets: 1 short and 0 breaks.

    """

  expect_faults("copper -", input, stdout)
}

test "a short runs through shapes that touch at just one point" with scenarios {
  input = """
    pad A top 0,0 2
    hole 1.5,0 1
    rect bottom 8,1 2,-1
    rect J1 bottom 8,1 10,3
    net D0 A
    net GND J1
    """

  stdout = """
    Group 1 (D0, GND): A J1

    Short between D0 and GND:
      top pad A at 0,0 (stdin:1)
        touches at 1,0
      plated hole at 1.5,0 (stdin:2)
        touches at 2,0
      bottom rectangle from 2,-1 to 8,1 (stdin:3)
        touches at 8,1
      bottom pad J1 from 8,1 to 10,3 (stdin:4)

    2 pads in 1 group, checked against 2 nets: 1 short and 0 breaks.

    """

  expect_faults("-", input, stdout)
}

test "of two wires at a pad, a short names the one that it runs along" with scenarios {
  input = """
    pad A top 0,0 1
    pad B top 5,0 1
    pad C top 10,0 1
    wire A B
    wire C A
    net D0 A B
    net GND C
    """

  stdout = """
    Short between D0 and GND:
      top pad A at 0,0 (stdin:1)
        wire (stdin:5)
      top pad C at 10,0 (stdin:3)

    3 pads in 1 group, checked against 2 nets: 1 short and 0 breaks.

    """

  expect_faults("--faults-only -", input, stdout)
}

// Breaks

test "a break is shown with the nearest place to bridge each piece" with scenarios {
  input = "pad D top 13,4 2\nnet N A B C D"
  stdout = """
    Group 1 (N): A B
    Group 2 (N): C
    Group 3 (N): D

    Net N is broken into 3 pieces:
      Piece 1: A B
      Piece 2: C
      Piece 3: D
      Bridge pieces 1 and 2 through the board, where they overlap:
        from 10,0 on top pad B at 10,0 (copper:2)
        to 10,0 on bottom pad C at 10,0 (copper:3)
      Bridge pieces 1 and 3 on the top, across a gap of 3:
        from 10.6,0.8 on top pad B at 10,0 (copper:2)
        to 12.4,3.2 on top pad D at 13,4 (stdin:1)

    4 pads in 3 groups, checked against 1 net: 0 shorts and 2 breaks.

    """

  expect_faults("copper -", input, stdout)
}

test "a bridge between holes is on either side, and one to a pad is on its side" with scenarios {
  input = """
    hole 0,0 2
    hole 10,0 2
    pad A top 0,0 1
    pad B bottom 10,0 1
    pad C bottom 10,5 2
    net D0 C B A
    """

  stdout = """
    Net D0 is broken into 3 pieces:
      Piece 1: A
      Piece 2: B
      Piece 3: C
      Bridge pieces 1 and 2 on either side, across a gap of 8:
        from 1,0 on plated hole at 0,0 (stdin:1)
        to 9,0 on plated hole at 10,0 (stdin:2)
      Bridge pieces 2 and 3 on the bottom, across a gap of 3:
        from 10,1 on plated hole at 10,0 (stdin:2)
        to 10,4 on bottom pad C at 10,5 (stdin:5)

    3 pads in 3 groups, checked against 1 net: 0 shorts and 2 breaks.

    """

  expect_faults("--faults-only -", input, stdout)
}

test "a gap of one millionth is a break" with scenarios {
  input = "pad A top 0,0 2\r\npad B top 2.000001,0 2\r\nnet RESET# A B # active low\r\n"
  stdout = """
    Group 1 (RESET#): A
    Group 2 (RESET#): B

    Net RESET# is broken into 2 pieces:
      Piece 1: A
      Piece 2: B
      Bridge pieces 1 and 2 on the top, across a gap of 0.000001:
        from 1,0 on top pad A at 0,0 (stdin:1)
        to 1.000001,0 on top pad B at 2.000001,0 (stdin:2)

    2 pads in 2 groups, checked against 1 net: 0 shorts and 1 break.

    """

  expect_faults("-", input, stdout)
}

test "each of two broken nets is shown" with scenarios {
  input = """
    pad A top 0,0 1
    pad B top 5,0 1
    pad C bottom 0,9 2
    pad D bottom 8,9 2
    net D0 A B
    net D1 C D
    """

  stdout = """
    Net D0 is broken into 2 pieces:
      Piece 1: A
      Piece 2: B
      Bridge pieces 1 and 2 on the top, across a gap of 4:
        from 0.5,0 on top pad A at 0,0 (stdin:1)
        to 4.5,0 on top pad B at 5,0 (stdin:2)

    Net D1 is broken into 2 pieces:
      Piece 1: C
      Piece 2: D
      Bridge pieces 1 and 2 on the bottom, across a gap of 6:
        from 1,9 on bottom pad C at 0,9 (stdin:3)
        to 7,9 on bottom pad D at 8,9 (stdin:4)

    4 pads in 4 groups, checked against 2 nets: 0 shorts and 2 breaks.

    """

  expect_faults("--faults-only -", input, stdout)
}

test "a piece that's also shorted is marked" with scenarios {
  pieces = """
    Net N is broken into 2 pieces:
      Piece 1: A
        Mend its short first, since a bridge to it may land on another net's copper
      Piece 2: C
      Bridge
    """

  with_tool(() => {
    expect run_command("copper -", input: "net N A C\nnet M B").stdout.contains(pieces)
  })
}

// Copper in a bridge's way

test "one line in a bridge's way calls for insulated wire" with scenarios {
  input = """
    pad A top 0,0 1
    pad B top 9,0 1
    line top 4,-3 4,3 1
    pad C top 4,3 1
    net D0 A B
    net GND C
    """

  stdout = """
    Net D0 is broken into 2 pieces:
      Piece 1: A
      Piece 2: B
      Bridge pieces 1 and 2 on the top, across a gap of 8:
        from 0.5,0 on top pad A at 0,0 (stdin:1)
        to 8.5,0 on top pad B at 9,0 (stdin:2)
        Use insulated wire, as it passes over top line from 4,-3 to 4,3 (stdin:3)

    3 pads in 3 groups, checked against 2 nets: 0 shorts and 1 break.

    """

  expect_faults("--faults-only -", input, stdout)
}

test "a bridge through the board has an alternative, which warns of copper in its way"
    with scenarios {
  input = """
    pad A top 0,0 1
    pad B top 9,0 1
    hole 9,0 0.5
    line bottom 9,0 0,0 1
    line top 4,-3 4,3 1
    line top 6,-3 6,3 1
    net N A B
    """

  ending = """
      Bridge pieces 1 and 2 through the board, where they overlap:
        from 0,0 on top pad A at 0,0 (stdin:1)
        to 0,0 on bottom line from 9,0 to 0,0 (stdin:4)
      Or bridge them on the top, across a gap of 8:
        from 0.5,0 on top pad A at 0,0 (stdin:1)
        to 8.5,0 on top pad B at 9,0 (stdin:2)
        Use insulated wire, as it passes over top line from 4,-3 to 4,3 (stdin:5) and 1 other shape

    2 pads in 2 groups, checked against 1 net: 0 shorts and 1 break.

    """

  with_tool(() => {
    expect run_command("-", input: input).stdout.ends_with(ending)
  })
}

test "the report still warns of loose copper" with scenarios {
  stdout = """
    Group 1 (D0): A1
    Group 2 (D0): A2

    Net D0 is broken into 2 pieces:
      Piece 1: A1
      Piece 2: A2
      Bridge pieces 1 and 2 on the top, across a gap of 11.6:
        from 4.2,0 on top line from 0,0 to 4,0 (stdin:3)
        to 15.8,0 on top line from 16,0 to 20,0 (stdin:6)
        Use insulated wire, as it passes over top line from 5,0 to 9,0 (stdin:4) and 1 other shape

    2 pads in 2 groups, checked against 1 net: 0 shorts and 1 break.

    """

  expect_faults("-", rotted_track, stdout)
}

// Bridges that cross

test "the report warns of a bridge that crosses an earlier bare one on its side" with scenarios {
  input = """
    pad A1 top 0,0 1
    pad A2 top 10,0 1
    pad B1 top 5,-5 1
    pad B2 top 5,5 1
    pad C1 top 0,3 1
    pad C2 top 10,3 1
    pad D1 bottom 8,-5 1
    pad D2 bottom 8,5 1
    net A A1 A2
    net B B1 B2
    net C C1 C2
    net D D1 D2
    """

  stdout = """
    Net A is broken into 2 pieces:
      Piece 1: A1
      Piece 2: A2
      Bridge pieces 1 and 2 on the top, across a gap of 9:
        from 0.5,0 on top pad A1 at 0,0 (stdin:1)
        to 9.5,0 on top pad A2 at 10,0 (stdin:2)

    Net B is broken into 2 pieces:
      Piece 1: B1
      Piece 2: B2
      Bridge pieces 1 and 2 on the top, across a gap of 9:
        from 5,-4.5 on top pad B1 at 5,-5 (stdin:3)
        to 5,4.5 on top pad B2 at 5,5 (stdin:4)
        Use insulated wire, as it crosses a bridge of A

    Net C is broken into 2 pieces:
      Piece 1: C1
      Piece 2: C2
      Bridge pieces 1 and 2 on the top, across a gap of 9:
        from 0.5,3 on top pad C1 at 0,3 (stdin:5)
        to 9.5,3 on top pad C2 at 10,3 (stdin:6)

    Net D is broken into 2 pieces:
      Piece 1: D1
      Piece 2: D2
      Bridge pieces 1 and 2 on the bottom, across a gap of 9:
        from 8,-4.5 on bottom pad D1 at 8,-5 (stdin:7)
        to 8,4.5 on bottom pad D2 at 8,5 (stdin:8)

    8 pads in 8 groups, checked against 4 nets: 0 shorts and 4 breaks.

    """

  expect_faults("--faults-only -", input, stdout)
}

test "the report warns of a bridge that crosses an earlier alternative" with scenarios {
  stdout = """
    Net D0 is broken into 2 pieces:
      Piece 1: A
      Piece 2: B
      Bridge pieces 1 and 2 through the board, where they overlap:
        from 5,0 on top line from 0,0 to 8,0 (stdin:2)
        to 5,0 on bottom line from 5,5 to 5,-5 (stdin:5)
      Or bridge them on the top, across a gap of 3.6:
        from 8.2,0 on top line from 0,0 to 8,0 (stdin:2)
        to 11.8,0 on top line from 12,0 to 20,0 (stdin:3)

    Net E is broken into 2 pieces:
      Piece 1: E1
      Piece 2: E2
      Bridge pieces 1 and 2 on the top, across a gap of 5:
        from 10,-2.5 on top pad E1 at 10,-3 (stdin:7)
        to 10,2.5 on top pad E2 at 10,3 (stdin:8)
        Use insulated wire, as it crosses a bridge of D0

    4 pads in 4 groups, checked against 2 nets: 0 shorts and 2 breaks.

    """

  expect_faults("--faults-only -", crack_beside_net_e, stdout)
}

test "the report warns of an alternative that crosses an earlier bridge" with scenarios {
  input = """
    pad A top 0,0 1.6
    line top 0,0 8,0 0.4
    line top 12,0 20,0 20,5 0.4
    hole 20,5 0.8
    line bottom 20,5 5,5 5,-5 0.4
    pad B bottom 5,-5 1.6
    pad E1 top 10,-3 1
    pad E2 top 10,3 1
    net E E1 E2
    net D0 A B
    """

  stdout = """
    Net E is broken into 2 pieces:
      Piece 1: E1
      Piece 2: E2
      Bridge pieces 1 and 2 on the top, across a gap of 5:
        from 10,-2.5 on top pad E1 at 10,-3 (stdin:7)
        to 10,2.5 on top pad E2 at 10,3 (stdin:8)

    Net D0 is broken into 2 pieces:
      Piece 1: A
      Piece 2: B
      Bridge pieces 1 and 2 through the board, where they overlap:
        from 5,0 on top line from 0,0 to 8,0 (stdin:2)
        to 5,0 on bottom line from 5,5 to 5,-5 (stdin:5)
      Or bridge them on the top, across a gap of 3.6:
        from 8.2,0 on top line from 0,0 to 8,0 (stdin:2)
        to 11.8,0 on top line from 12,0 to 20,0 (stdin:3)
        Use insulated wire, as it crosses a bridge of E

    4 pads in 4 groups, checked against 2 nets: 0 shorts and 2 breaks.

    """

  expect_faults("--faults-only -", input, stdout)
}

test "a piece's note about its short isn't a bridge's warning" with scenarios {
  input = """
    pad A1 top 0,0 1
    pad A2 top 10,0 1
    pad B1 top 5,-5 1
    pad B2 top 5,5 1
    pad G top 20,20 1
    wire B2 G
    net D0 A1 A2
    net D1 B1 B2
    net GND G
    """

  stdout = """
    Short between D1 and GND:
      top pad B2 at 5,5 (stdin:4)
        wire (stdin:6)
      top pad G at 20,20 (stdin:5)

    Net D0 is broken into 2 pieces:
      Piece 1: A1
      Piece 2: A2
      Bridge pieces 1 and 2 on the top, across a gap of 9:
        from 0.5,0 on top pad A1 at 0,0 (stdin:1)
        to 9.5,0 on top pad A2 at 10,0 (stdin:2)

    Net D1 is broken into 2 pieces:
      Piece 1: B1
      Piece 2: B2
        Mend its short first, since a bridge to it may land on another net's copper
      Bridge pieces 1 and 2 on the top, across a gap of 9:
        from 5,-4.5 on top pad B1 at 5,-5 (stdin:3)
        to 5,4.5 on top pad B2 at 5,5 (stdin:4)
        Use insulated wire, as it crosses a bridge of D0

    5 pads in 4 groups, checked against 3 nets: 1 short and 2 breaks.

    """

  expect_faults("--faults-only -", input, stdout)
}
