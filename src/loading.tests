import random
import ./diagnosis { Diagnosis }
import ./findings { Findings }
import ./report
import ./samples { board_lines, load, random_board }

fn mistakes(text: Str) -> List<Text> {
  _ = load(text) catch rejected { return rejected.mistakes.map(mistake => "{mistake}") }
  []
}

test "a pad can be named before it's traced, and a net can take several lines" {
  loaded = load("""
    net GND C
    net VCC B
    wire C A
    net GND A
    pad A top 0,0 1
    line top 0,0 1,1 2,0 1
    pad B top 5,0 1
    rect C bottom 9,0 10,1
    """)

  expect loaded.net_names == ["GND", "VCC"]
  expect loaded.shapes.map(shape => shape.net) == [0, none, none, 1, 0]
  expect loaded.shapes.map(shape => shape.source.line) == [5, 6, 6, 7, 8]
  expect loaded.wires == [Wire { from: 4, to: 0, source: Source { file: "board", line: 3 } }]
}

test "every bad line is reported, and not the names that it leaves unknown" {
  expect mistakes("pad A top 0,0\npad B top 0,0 1\npad B bottom 0,0 1\nnet N A B") == [
    "board:1: expected 'pad NAME SIDE X,Y DIAMETER'",
    "board:3: pad B is already traced at board:2",
  ]
}

test "every bad name is reported" {
  expect mistakes("pad A top 0,0 1\nwire X Y\nwire A A\nnet M A a\nnet N A") == [
    "board:2: no pad is named X",
    "board:2: no pad is named Y",
    "board:3: the wire has A at both ends",
    "board:4: no pad is named a",
    "board:5: pad A is already in net M",
  ]
}

test "a net that's named after another net's pad is reported among the other bad names" {
  expect mistakes("pad A top 0,0 1\nwire A X\nnet M A Y\nnet A Z\nnet N A") == [
    "board:2: no pad is named X",
    "board:3: no pad is named Y",
    "board:4: net A is named after a pad that it doesn't list",
    "board:4: no pad is named Z",
    "board:5: pad A is already in net M",
  ]
}

// Some pads and nets, in any order. They draw on the same few names, so they often share one.
fn lines_with_shared_names(seed: u32) -> List<Text> {
  var rng = random.new(seed)
  var lines: List<Text> = ["pad A top 0,0 1", "rect B bottom 0,0 1,1", "pad C top 5,0 1"]
  for _ in 0..=rng.below(4) {
    pads = List.filled_by(1 + rng.below(2), _ => ["A", "B", "C"][rng.below(3)])
    lines.push("net {["A", "B", "a", "N"][rng.below(4)]} {pads.join(" ")}")
  }

  rng.shuffle(edit lines)
  lines
}

test "every pad that's named anywhere in a wiring list is checked in that net" (seed: u32) {
  lines = lines_with_shared_names(seed)
  loaded = load(lines.join("\n")) catch _ { return }
  for line in lines.filter(line => line.starts_with("net ")) {
    words = line.words().list()
    for shape in loaded.shapes {
      if shape.pad_name() is some(name) and words.has(name) {
        expect shape.net is some(net) and loaded.net_names[net] == words[1]
      }
    }
  }
}

test "just the nets that lack the pad of their name are reported, at their first lines" (
  seed: u32,
) {
  lines = lines_with_shared_names(seed)
  var expected = List<Text>()
  for pad in ["A", "B"] {
    start = "net {pad} "
    first = lines.find_where(line => line.starts_with(start)) else continue
    if not lines.any(line => line.strip_prefix(start) is some(pads) and pads.contains(pad)) {
      expected.push("board:{first + 1}: net {pad} is named after a pad that it doesn't list")
    }
  }

  reported = mistakes(lines.join("\n")).filter(mistake => not mistake.contains("already in net"))
  expect reported == expected.sorted()
}

test "a board reads back as it's written" (seed: u32) {
  sample = random_board(seed)
  loaded = load(board_lines(sample).join("\n"))
  expect described(loaded) == described(sample)
}

// All that a board says, without the numbers and sources that depend on how it was written.
fn described(traced: Board) -> List<Text> {
  shapes = traced.shapes.filter(samples.has_area).map(shape => {
    net = shape.net.map(id => copy traced.net_names[id]) else "unlisted"
    "{shape.kind} {shape.figure} {net}"
  })

  shapes + traced.wires.map(wire => "{traced.shapes[wire.from].kind} {traced.shapes[wire.to].kind}")
}

test "one mistake, anywhere in a board, has it refused" (seed: u32, position: u16) {
  lines = board_lines(random_board(seed)) + ["pad X top 0,0 1", "net M X"]
  at = Int(position) % (lines.size + 1)
  for bad in [
    "via 0,0 1", "pad X bottom 9,9 1", "wire X Y", "wire Y X", "wire X X", "net M Y", "net M X",
    "net O X",
  ] {
    expect mistakes((lines[..at] + [copy bad] + lines[at..]).join("\n")).size == 1
  }
}

const every_statement = """
  pad A top 0,0 1.5
  rect B bottom 4,-1 6,1  # a finger
  rect top 1,1 2,3
  line top 0,0 2,0 2,2 0.4
  hole 2,2 0.8
  pad C top 9,9 1
  wire A C
  net M A B
  net N C
  """

test "a damaged file is either refused or traced" (position: u16, new_byte: u8) {
  var damaged = copy every_statement.bytes
  damaged[Int(position) % damaged.size] = new_byte
  var loader = Loader.new()
  for line in damaged.split('\n') { loader.add_line(line, Source { file: "board", line: 1 }) }
  loaded = loader.finish() catch rejected {
    expect rejected.mistakes.size > 0
    return
  }

  expect report.write_up(loaded, Diagnosis.of(loaded, Findings.of(loaded)), false).ends_with(".\n")
}
