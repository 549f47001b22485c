// Finds every pair of shapes that are joined directly, by contact or by a wire.
import ./board { Board, Shape, ShapeId }
import ./bounds { Bounds }
import ./box_tree { BoxTree, Item }

// Finds a board's shapes by where they are.
pub type Index { tree: BoxTree? }

pub fn Index.of(board: Board) -> Index {
  items =
    List.filled_by(board.shapes.size, id => Item { id, bounds: Bounds.of(board.shapes[id].figure) })

  Index { tree: BoxTree.of(items) }
}

// The shapes that touch `probe`, which needn't be on the board.
pub fn Index.touching(self, board: Board, probe: Shape) -> List<ShapeId> {
  var nearby = List<ShapeId>()
  if @tree is some(tree) { tree.find_overlapping(Bounds.of(probe.figure), edit nearby) }
  nearby.filter(id => probe.touches(board.shapes[id]))
}

// For each shape, those that it's joined to. A shape touches itself, so it's among them.
pub type Links = List<List<ShapeId>>

pub fn find(board: Board, index: Index) -> Links {
  var links = board.shapes.map(shape => index.touching(board, shape))
  for wire in board.wires {
    links[wire.from].push(wire.to)
    links[wire.to].push(wire.from)
  }

  links
}
