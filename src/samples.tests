// Boards for the tests, and a slow model of what's connected on them.
import random
import ./board { Board, Kind, Shape, Side, Source, Wire }
import ./figure { Figure }
import ./loading
import ./sketches { are_within, at }

pub fn load(text: Str) -> Board {
  var loader = loading.Loader.new()
  for index, line in text.lines() {
    loader.add_line(line, Source { file: "board", line: index + 1 })
  }

  loader.finish()
}

// A seed gives more varied boards than generated lists do: from sparse ones to one solid tangle.
pub fn random_board(seed: u32) -> Board {
  var rng = random.new(seed), shapes = List<Shape>(), pads = List<Size>(), wires = List<Wire>()
  extent = 6 + rng.below(30)
  for id in 0..1 + rng.below(20) {
    shape = random_shape(edit rng, id, extent)
    if shape.kind is :pad(_, _) { pads.push(id) }
    shapes.push(shape)
  }

  if pads.size > 1 and rng.below(3) == 0 {
    rng.shuffle(edit pads)
    wires.push(Wire { from: pads[0], to: pads[1], source: Source { file: "wires", line: 1 } })
  }

  Board { shapes, wires, net_names: ["A", "B", "C"] }
}

fn random_shape(edit rng: random.Rng, id: Size, extent: Int) -> Shape {
  side = Side.all[rng.below(2)]
  from = at(rng.below(extent), rng.below(extent))
  to = at(from.x + rng.below(21) - 10, from.y + rng.below(21) - 10)
  width = 1 + rng.below(4)
  source = Source { file: "board", line: id + 1 }
  match rng.below(10) {
    0 => Shape { kind: :hole, figure: Figure.disc(from, width), source }
    1 => Shape { kind: :rectangle(side), figure: Figure.rectangle(from, to), source }
    2..=4 => Shape { kind: :line(side), figure: Figure.stroke(from, to, width), source }
    else => {
      net = if rng.below(4) == 0 { none } else { Size.of(rng.below(3)) }
      Shape { kind: :pad("P{id}", side), figure: Figure.disc(from, width), source, net }
    }
  }
}

fn is_on(kind: Kind, side: Side) -> Bool {
  kind == :hole
    or kind == :line(side)
    or kind == :rectangle(side)
    or (kind is :pad(_, its_side) and its_side == side)
}

pub fn are_on_one_side(a: Shape, b: Shape) -> Bool {
  Side.all.any(side => is_on(a.kind, side) and is_on(b.kind, side))
}

pub fn are_joined(board: Board, a: Size, b: Size) -> Bool {
  first = board.shapes[a]
  second = board.shapes[b]
  board.wires.any(wire => (wire.from, wire.to) == (a, b) or (wire.from, wire.to) == (b, a))
    or (are_on_one_side(first, second) and are_within(first.figure, second.figure, 0))
}

// Whether each shape is connected to each other, by Warshall's algorithm.
pub fn connections(board: Board) -> List<List<Bool>> {
  size = board.shapes.size
  var connected = List.filled_by(size, a => List.filled_by(size, b => are_joined(board, a, b)))
  for via in 0..size {
    for a in 0..size {
      for b in 0..size {
        if connected[a][via] and connected[via][b] { connected[a][b] = true }
      }
    }
  }

  connected
}

// Each gap between the two sets of shapes, as its length and whether it goes through the board.
// Figure.gap has its own tests against the model.
pub fn all_gaps(board: Board, ours: [Size], theirs: [Size]) -> List<(Int, Bool)> {
  ours.flat_map(a => theirs.map(b => {
    first = board.shapes[a]
    second = board.shapes[b]
    (first.figure.gap(second.figure), not are_on_one_side(first, second))
  }))
}
