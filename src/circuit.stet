// A board as a graph in which wires are nodes too, so that one can be cut just as a shape can.
import ./board { Board, Wire }
import ./links { Index, Links }

// The shapes keep their positions, and the wires come after them.
pub type NodeId = Size

// Returns none if the node is a shape.
pub fn wire_at(traced: Board, node: NodeId) -> read Wire? {
  traced.wires.get(node - traced.shapes.size)
}

// An item is anything that may be cut, which is all but the pads.
pub fn is_item(traced: Board, node: NodeId) -> Bool {
  node >= traced.shapes.size or traced.shapes[node].kind is not :pad(_, _)
}

// For each node, those that it's next to.
pub fn link(traced: Board, index: Index) -> Links {
  proved require index.covers(traced)

  var linked = traced.shapes.map(shape => index.touching(traced, shape))
  for wire in traced.wires {
    node = linked.size
    linked[wire.from].push(node)
    linked[wire.to].push(node)
    linked.push([wire.from, wire.to])
  }

  linked
}
