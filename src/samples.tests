// Boards for the tests, and a slow model of what's connected on them.
import random
import ./board { Board, Kind, Shape, Side, Source, Wire }
import ./figure { Figure }
import ./lengths { point_text }
import ./loading
import ./plane { Point }
import ./sketches { are_within, at }

pub fn load(text: Str) -> Board {
  var loader = loading.Loader.new()
  for index, line in text.lines() {
    loader.add_line(line, Source { file: "board", line: index + 1 })
  }

  loader.finish()
}

// A seed gives more varied boards than generated lists do: from sparse ones to one solid tangle.
// One in four is large enough for deep trees of boxes, and for nets in dozens of pieces.
pub fn random_board(seed: u32) -> Board {
  var rng = random.new(seed)
  size = if rng.below(4) == 0 { 21 + rng.below(130) } else { 1 + rng.below(20) }
  layout = Layout {
    extent: (6 + rng.below(30)) * (1 + size / 30),
    pitch: [1, 1, 5][rng.below(3)],
    scale: [1, 1, 1_000_003][rng.below(3)],
    net_count: 1 + rng.below(5),
  }

  var sample = Board {
    shapes: List.filled_by(size, id => random_shape(edit rng, id, layout)),
    wires: [],
    net_names: List.filled_by(layout.net_count, net => "N{net}"),
  }

  var pads = sample.pads()
  if pads.size < 2 or rng.below(2) == 0 { return sample }

  for line in 1..=1 + rng.below(3 + size / 15) {
    rng.shuffle(edit pads)
    sample.wires.push(Wire { from: pads[0], to: pads[1], source: Source { file: "wires", line } })
  }

  sample
}

data Layout {
  extent: Int,
  pitch: Int,  // On a coarse grid, many gaps are as long as each other.
  scale: Int,  // When it's all magnified, rounding makes few of them so.
  net_count: Size,
}

fn Layout.point(self, x: Int, y: Int) -> Point {
  at((x - x.floor_mod(@pitch)) * @scale, (y - y.floor_mod(@pitch)) * @scale)
}

fn random_shape(edit rng: random.Rng, id: Size, layout: Layout) -> Shape {
  side = Side.all[rng.below(2)]
  x = rng.below(layout.extent) - layout.extent / 2
  y = rng.below(layout.extent) - layout.extent / 2
  from = layout.point(x, y)
  to = layout.point(x + rng.below(21) - 10, y + rng.below(21) - 10)
  width = (1 + rng.below(4)) * layout.scale
  source = Source { file: "board", line: id + 1 }
  match rng.below(10) {
    0 => Shape { kind: :hole, figure: Figure.disc(from, width), source }
    1 => Shape { kind: :rectangle(side), figure: Figure.rectangle(from, to), source }
    2..=4 => Shape { kind: :line(side), figure: Figure.stroke(from, to, width), source }
    else => {
      net = if rng.below(4) == 0 { none } else { Size.of(rng.below(layout.net_count)) }
      figure = if rng.below(3) == 0 {
        Figure.rectangle(from, at(from.x + width, from.y + (1 + rng.below(6)) * layout.scale))
      } else {
        Figure.disc(from, width)
      }

      Shape { kind: :pad("P{id}", side), figure, source, net }
    }
  }
}

test "random boards include large ones, with several wires and listed rectangular pads" {
  expect List.filled_by(200, seed => random_board(u32(seed))).any(sample => {
    sample.shapes.size > 100
      and sample.wires.size > 3
      and sample.shapes.any(shape => shape.net is not none and shape.figure.core is :rectangle(_))
  })
}

pub fn has_area(shape: Shape) -> Bool {
  :rectangle(box) = shape.figure.core else return true
  box.low.x < box.high.x and box.low.y < box.high.y
}

// The board as a file has it. A file can't have a rectangle with no area, so those are left out.
pub fn board_lines(board: Board) -> List<Text> {
  var lines = board.shapes.filter(has_area).map(shape_line)
  names = board.shapes.map(shape => copy (shape.pad_name() else ""))
  for wire in board.wires { lines.push("wire {names[wire.from]} {names[wire.to]}") }
  for id, shape in board.shapes {
    if shape.net is some(net) { lines.push("net {board.net_names[net]} {names[id]}") }
  }

  lines
}

fn shape_line(shape: Shape) -> Text {
  width = lengths.text(shape.figure.width)
  (keyword, outline) = match shape.figure.core {
    :rectangle(box) => ("rect", "{point_text(box.high)} {point_text(box.low)}")
    :segment(way) if shape.kind is :line(_) =>
      ("line", "{point_text(way.from)} {point_text(way.to)} {width}")
    :segment(way) => ("pad", "{point_text(way.from)} {width}")
  }

  match shape.kind {
    :pad(name, side) => "{keyword} {name} {side.name} {outline}"
    :rectangle(side) | :line(side) => "{keyword} {side.name} {outline}"
    :hole => "hole {outline}"
  }
}

fn is_on(kind: Kind, side: Side) -> Bool {
  kind == :hole
    or kind == :line(side)
    or kind == :rectangle(side)
    or (kind is :pad(_, its_side) and its_side == side)
}

pub fn are_on_one_side(a: Shape, b: Shape) -> Bool {
  Side.all.any(side => is_on(a.kind, side) and is_on(b.kind, side))
}

pub fn are_joined(board: Board, a: Size, b: Size) -> Bool {
  first = board.shapes[a]
  second = board.shapes[b]
  board.wires.any(wire => (wire.from, wire.to) == (a, b) or (wire.from, wire.to) == (b, a))
    or (are_on_one_side(first, second) and are_within(first.figure, second.figure, 0))
}

// Whether each shape is connected to each other, by Warshall's algorithm.
pub fn connections(board: Board) -> List<List<Bool>> {
  size = board.shapes.size
  var connected = List.filled_by(size, a => List.filled_by(size, b => are_joined(board, a, b)))
  for via in 0..size {
    for a in 0..size {
      if not connected[a][via] { continue }
      for b in 0..size {
        if connected[via][b] { connected[a][b] = true }
      }
    }
  }

  connected
}

// Each gap between the two sets of shapes, as its length and whether it goes through the board.
// Figure.gap has its own tests against the model.
pub fn all_gaps(board: Board, ours: [Size], theirs: [Size]) -> List<(Int, Bool)> {
  ours.flat_map(a => theirs.map(b => {
    first = board.shapes[a]
    second = board.shapes[b]
    (first.figure.gap(second.figure), not are_on_one_side(first, second))
  }))
}
