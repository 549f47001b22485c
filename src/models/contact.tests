// A slow model of what touches what on a board, and what's connected.
import ../board { Board, Kind, Shape, Side }
import ../figure { Figure }
import ../routes { Route }
import ../sketches { are_within }

fn is_on(kind: Kind, side: Side) -> Bool {
  kind == :hole
    or kind == :line(side)
    or kind == :rectangle(side)
    or (kind is :pad(_, its_side) and its_side == side)
}

pub fn are_on_one_side(a: Shape, b: Shape) -> Bool {
  Side.all.any(side => is_on(a.kind, side) and is_on(b.kind, side))
}

pub fn meet(a: Shape, b: Shape) -> Bool {
  are_on_one_side(a, b) and are_within(a.figure, b.figure, 0)
}

pub fn are_joined(board: Board, a: Size, b: Size) -> Bool {
  board.wires.any(wire => (wire.from, wire.to) == (a, b) or (wire.from, wire.to) == (b, a))
    or meet(board.shapes[a], board.shapes[b])
}

// Whether each shape is connected to each other, by Warshall's algorithm.
pub fn connections(board: Board) -> List<List<Bool>> {
  size = board.shapes.size
  var connected = List.filled_by(size, a => List.filled_by(size, b => are_joined(board, a, b)))
  for via in 0..size {
    for a in 0..size {
      if not connected[a][via] { continue }
      for b in 0..size {
        if connected[via][b] { connected[a][b] = true }
      }
    }
  }

  connected
}

// Each gap between the two sets of shapes, as its length and whether it goes through the board.
// Figure.gap has its own tests against the model.
pub fn all_gaps(board: Board, ours: [Size], theirs: [Size]) -> List<(Int, Bool)> {
  ours.flat_map(a => theirs.map(b => {
    first = board.shapes[a]
    second = board.shapes[b]
    (first.figure.gap(second.figure), not are_on_one_side(first, second))
  }))
}

// The bridge as a thin line, which is a hole's kind if it's on both sides.
pub fn laid_shape(traced: Board, route: Route, width: Int) -> Shape {
  from = traced.shapes[route.gap.from]
  to = traced.shapes[route.gap.to]
  sides = Set.of([from.side(), to.side()].filter_map(side => side)).keys()
  Shape {
    kind: if sides is [only] { :line(only) } else { :hole },
    figure: Figure.stroke(route.way.from, route.way.to, width),
    source: from.source,
  }
}
