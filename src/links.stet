// Finds every pair of shapes that are joined directly, by contact or by a wire.
import ./board { Board, ShapeId }
import ./shape_index { Index }

part proofs/chains

// For each shape, those that it's joined to. A shape touches itself, so it's among them.
pub type Links = List<List<ShapeId>>

// Every link leads to a shape that links back.
pub spec fn is_symmetric(links: Links) -> Bool {
  every a in 0..links.size {
    every b in links[a] { b < links.size and links[b].has(a) }
  }
}

// Whether following `steps` links from `from` can end at `to`.
pub spec fn leads(links: Links, from: ShapeId, to: ShapeId, steps: Int) -> Bool {
  decreases steps

  if steps <= 0 { return from == to }
  from < links.size and any next in links[from] { leads(links, next, to, steps - 1) }
}

pub spec fn are_connected(links: Links, a: ShapeId, b: ShapeId) -> Bool {
  any steps: Size { leads(links, a, b, steps) }
}

// Whether the shapes run from `from` to `to`, each linked to the next.
pub spec fn is_chain(links: Links, shapes: [ShapeId], from: ShapeId, to: ShapeId) -> Bool {
  shapes.size > 0
    and shapes[0] == from
    and shapes[shapes.size - 1] == to
    and every i in 1..shapes.size {
      shapes[i - 1] < links.size and links[shapes[i - 1]].has(shapes[i])
    }
}

// The spec's rule for a direct connection.
pub spec fn are_joined(board: Board, a: ShapeId, b: ShapeId) -> Bool {
  opaque
  if a >= board.shapes.size or b >= board.shapes.size { return false }
  is_wired = any wire in board.wires {
    (wire.from == a and wire.to == b) or (wire.from == b and wire.to == a)
  }

  is_wired or board.shapes[a].is_in_contact(board.shapes[b])
}

// Whether the shapes run from `from` to `to`, each joined to the next on the board itself.
pub spec fn is_copper_chain(board: Board, shapes: [ShapeId], from: ShapeId, to: ShapeId) -> Bool {
  shapes.size > 0
    and shapes[0] == from
    and shapes[shapes.size - 1] == to
    and every i in 1..shapes.size { are_joined(board, shapes[i - 1], shapes[i]) }
}

// A list of shapes, however long.
spec data Chain { shapes: List<ShapeId> }

// Whether any chain of copper and wires runs from one shape to the other.
pub spec fn conducts(board: Board, from: ShapeId, to: ShapeId) -> Bool {
  opaque
  any chain: Chain { is_copper_chain(board, chain.shapes, from, to) }
}

// The links are just the pairs that are joined on the board.
pub spec fn describes(links: Links, board: Board) -> Bool {
  links.size == board.shapes.size and every a in 0..links.size {
    every b: ShapeId { links[a].has(b) == are_joined(board, a, b) }
  }
}

pub fn find(board: Board, index: Index) -> Links {
  proved require index.covers(board.shapes)
  claim describes(result, board)
  claim is_symmetric(result)

  var links = board.shapes.map(shape => index.touching(board.shapes, shape))
  for at, wire in board.wires {
    invariant every a in 0..links.size {
      every b: ShapeId {
        links[a].has(b)
          == (b < links.size
            and (board.shapes[a].is_in_contact(board.shapes[b])
              or any done in board.wires[..at] { done.joins(a, b) }))
      }
    }

    links[wire.from].push(wire.to)
    links[wire.to].push(wire.from)
  }

  links
}
