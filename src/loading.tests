import ./samples { load }

fn mistakes(text: Str) -> List<Text> {
  _ = load(text) catch rejected { return rejected.mistakes.map(mistake => "{mistake}") }
  []
}

test "a pad can be named before it's traced, and a net can take several lines" {
  loaded = load("""
    net GND C
    net VCC B
    wire C A
    net GND A
    pad A top 0,0 1
    line top 0,0 1,1 2,0 1
    pad B top 5,0 1
    rect C bottom 9,0 10,1
    """)

  expect loaded.net_names == ["GND", "VCC"]
  expect loaded.shapes.map(shape => shape.net) == [0, none, none, 1, 0]
  expect loaded.shapes.map(shape => shape.source.line) == [5, 6, 6, 7, 8]
  expect loaded.wires == [Wire { from: 4, to: 0, source: Source { file: "board", line: 3 } }]
}

test "every bad line is reported, and not the names that it leaves unknown" {
  expect mistakes("pad A top 0,0\npad B top 0,0 1\npad B bottom 0,0 1\nnet N A B") == [
    "board:1: expected 'pad NAME SIDE X,Y DIAMETER'",
    "board:3: pad B is already traced at board:2",
  ]
}

test "every bad name is reported" {
  expect mistakes("pad A top 0,0 1\nwire X Y\nwire A A\nnet M A a\nnet N A") == [
    "board:2: no pad is named X",
    "board:2: no pad is named Y",
    "board:3: the wire has A at both ends",
    "board:4: no pad is named a",
    "board:5: pad A is already in net M",
  ]
}
