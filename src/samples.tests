// Boards for the tests, which are read from text, drawn from a seed or written out as text.
import random
import ./board { Board, Kind, Shape, Side, Source, Wire }
import ./figure { Figure }
import ./lengths { point_text }
import ./loading
import ./models/cutting { Model }
import ./plane { Point }
import ./sketches { at }

pub fn load(text: Str) -> Board {
  var loader = loading.Loader.new()
  for index, line in text.lines() {
    loader.add_line(line, Source { file: "board", line: index + 1 })
  }

  loader.finish()
}

// A seed gives more varied boards than generated lists do: from sparse ones to one solid tangle.
// One in four is large enough for deep trees of boxes, and for nets in dozens of pieces.
pub fn random_board(seed: u32) -> Board {
  var rng = random.new(seed)
  size = if rng.below(4) == 0 { 21 + rng.below(130) } else { 1 + rng.below(20) }
  layout = Layout {
    extent: (6 + rng.below(30)) * (1 + size / 30),
    pitch: [1, 1, 5][rng.below(3)],
    scale: [1, 1, 1_000_003][rng.below(3)],
    net_count: 1 + rng.below(5),
  }

  var sample = Board {
    shapes: List.filled_by(size, id => random_shape(edit rng, id, layout)),
    wires: [],
    net_names: List.filled_by(layout.net_count, net => "N{net}"),
  }

  var pads = sample.pads()
  if pads.size < 2 or rng.below(2) == 0 { return sample }

  for line in 1..=1 + rng.below(3 + size / 15) {
    rng.shuffle(edit pads)
    sample.wires.push(Wire { from: pads[0], to: pads[1], source: Source { file: "wires", line } })
  }

  sample
}

data Layout {
  extent: Int,
  pitch: Int,  // On a coarse grid, many gaps are as long as each other.
  scale: Int,  // When it's all magnified, rounding makes few of them so.
  net_count: Size,
}

fn Layout.point(self, x: Int, y: Int) -> Point {
  at((x - x.floor_mod(@pitch)) * @scale, (y - y.floor_mod(@pitch)) * @scale)
}

fn random_shape(edit rng: random.Rng, id: Size, layout: Layout) -> Shape {
  side = Side.all[rng.below(2)]
  x = rng.below(layout.extent) - layout.extent / 2
  y = rng.below(layout.extent) - layout.extent / 2
  from = layout.point(x, y)
  to = layout.point(x + rng.below(21) - 10, y + rng.below(21) - 10)
  width = (1 + rng.below(4)) * layout.scale
  source = Source { file: "board", line: id + 1 }
  match rng.below(10) {
    0 => Shape { kind: :hole, figure: Figure.disc(from, width), source }
    1 => Shape { kind: :rectangle(side), figure: Figure.rectangle(from, to), source }
    2..=4 => Shape { kind: :line(side), figure: Figure.stroke(from, to, width), source }
    else => {
      net = if rng.below(4) == 0 { none } else { Size.of(rng.below(layout.net_count)) }
      figure = if rng.below(3) == 0 {
        Figure.rectangle(from, at(from.x + width, from.y + (1 + rng.below(6)) * layout.scale))
      } else {
        Figure.disc(from, width)
      }

      Shape { kind: :pad("P{id}", side), figure, source, net }
    }
  }
}

test "random boards include large ones, with several wires and listed rectangular pads" {
  expect List.filled_by(200, seed => random_board(u32(seed))).any(sample => {
    sample.shapes.size > 100
      and sample.wires.size > 3
      and sample.shapes.any(shape => shape.net is not none and shape.figure.core is :rectangle(_))
  })
}

// Half are tangles of any shapes. The others are tracks between pads that don't touch, with strays.
pub fn faulty_board(seed: u32) -> Board {
  if seed % 2 == 0 { return random_board(seed) }

  var rng = random.new(seed), shapes = List<Shape>()
  size = 3 + rng.below(4)
  net_count = 1 + rng.below(4)
  source = Source { file: "board", line: 0 }
  for cell in 0..size * size {
    (x, y) = (cell % size, cell / size)
    here = at(100 * x, 100 * y)
    side = if rng.below(4) == 0 { Side.bottom } else { Side.top }
    if rng.below(5) < 2 {
      net = if rng.below(6) == 0 { none } else { Size.of((y + rng.below(5) / 4) % net_count) }
      shapes.push(Shape { kind: :pad("P{cell}", side), figure: Figure.disc(here, 40), source, net })
    }

    for _ in 0..rng.below(4) {
      width = 10 * (1 + rng.below(3))
      (across, up) = [(1, 0), (1, 0), (1, 0), (2, 0), (0, 1), (1, 1)][rng.below(6)]
      there = at(100 * (x + across), 100 * (y + up))
      shapes.push(match rng.below(6) {
        0 => Shape { kind: :hole, figure: Figure.disc(here, width), source }
        1 => {
          figure = Figure.rectangle(here, at(there.x + width, there.y + width))
          Shape { kind: :rectangle(side), figure, source }
        }
        else => Shape { kind: :line(side), figure: Figure.stroke(here, there, width), source }
      })
    }
  }

  rng.shuffle(edit shapes)
  for id in 0..shapes.size { shapes[id].source.line = id + 1 }
  var sample = Board { shapes, wires: [], net_names: List.filled_by(net_count, net => "N{net}") }
  pads = sample.pads()
  for line in 1..=if pads.is_empty() { 0 } else { rng.below(4) } {
    (from, to) = (pads[rng.below(pads.size)], pads[rng.below(pads.size)])
    if from != to {
      sample.wires.push(Wire { from, to, source: Source { file: "wires", line } })
    }
  }

  sample
}

// Takes pads off the list until pads alone join no two nets.
pub fn mendable_board(seed: u32) -> Board {
  var sample = faulty_board(seed)
  model = Model.of(sample)
  groups = model.groups(model.items())
  listed = sample.listed_pads()
  for pad in listed {
    if listed.any(other => other < pad and groups[other] == groups[pad]) {
      sample.shapes[pad].net = none
    }
  }

  sample
}

// Each net is a row whose track has rotted away, and scraps lie in and across the rows.
pub fn rotted_board(seed: u32) -> Board {
  var rng = random.new(seed), text = ""
  rows = 2 + rng.below(4)
  for y in 0..rows {
    for x in [0, 1 + rng.below(9), 10] {
      text.add("pad P{x}.{y} {Side.all[rng.below(4) / 3]} {x},{y} 0.4\nnet N{y} P{x}.{y}\n")
    }
  }

  for _ in 0..rng.below(20) {
    (x, y) = (1 + rng.below(8), rng.below(rows))
    if rng.below(4) == 0 { text.add("hole {x},{y} 0.2\n") }
    end = "{x + rng.below(2)},{y + rng.below(3)}"
    text.add("line {Side.all[rng.below(2)]} {x},{y} {end} 0.2\n")
  }

  load(text)
}

// Holes with up to four pads around them on each side, none of which touch. A pad may be listed,
// wired to a net's pad, or in no net at all.
pub fn pinned_board(seed: u32) -> Board {
  var rng = random.new(seed), lines = List<Text>()
  nets = List.filled_by(2 + rng.below(2), net => "pad A{net} top {net},9 0.4\nnet N{net} A{net}")
  for x in [0, 10, 20] {
    lines.push("hole {x},0 2")
    for side in Side.all {
      for (across, up) in [(1, 0), (0, 1), (-1, 0), (0, -1)] {
        if rng.below(2) == 0 { continue }
        (pad, net) = ("P{lines.size}", rng.below(nets.size))
        lines.push("pad {pad} {side} {x + across},{up} 0.4")
        match rng.below(3) {
          0 => lines.push("net N{net} {pad}")
          1 => lines.push("wire A{net} {pad}")
          else => {}
        }

        if rng.below(4) == 0 {
          lines.push("line {side} {x + across},{up} {x + 2 * across},{2 * up} 0.2")
        }
      }
    }
  }

  rng.shuffle(edit lines)
  load((nets + lines).join("\n"))
}

pub fn has_area(shape: Shape) -> Bool {
  :rectangle(box) = shape.figure.core else return true
  box.low.x < box.high.x and box.low.y < box.high.y
}

// The board as a file has it. A file can't have a rectangle with no area, so those are left out.
pub fn board_lines(board: Board) -> List<Text> {
  var lines = board.shapes.filter(has_area).map(shape_line)
  names = board.shapes.map(shape => copy (shape.pad_name() else ""))
  for wire in board.wires { lines.push("wire {names[wire.from]} {names[wire.to]}") }
  for id, shape in board.shapes {
    if shape.net is some(net) { lines.push("net {board.net_names[net]} {names[id]}") }
  }

  lines
}

fn shape_line(shape: Shape) -> Text {
  width = lengths.text(shape.figure.width)
  (keyword, outline) = match shape.figure.core {
    :rectangle(box) => ("rect", "{point_text(box.high)} {point_text(box.low)}")
    :segment(way) if shape.kind is :line(_) =>
      ("line", "{point_text(way.from)} {point_text(way.to)} {width}")
    :segment(way) => ("pad", "{point_text(way.from)} {width}")
  }

  match shape.kind {
    :pad(name, side) => "{keyword} {name} {side.name} {outline}"
    :rectangle(side) | :line(side) => "{keyword} {side.name} {outline}"
    :hole => "hole {outline}"
  }
}
