// A board as a graph in which wires are nodes too, so that one can be cut just as a shape can.
import ./board { Board, Shape, ShapeId, Wire }
import ./links { Index, Links }

// The shapes keep their positions, and the wires come after them.
pub type NodeId = Size

// Returns none if the node is a shape.
pub fn wire_at(traced: Board, node: NodeId) -> read Wire? {
  traced.wires.get(node - traced.shapes.size)
}

// An item is anything that may be cut, which is all but the pads.
pub fn is_item(traced: Board, node: NodeId) -> Bool {
  node >= traced.shapes.size or traced.shapes[node].kind is not :pad(_, _)
}

// For each node, those that it's next to.
pub fn link(traced: Board, index: Index) -> Links {
  proved require index.covers(traced)

  var linked = traced.shapes.map(shape => index.touching(traced, shape))
  for wire in traced.wires {
    node = linked.size
    linked[wire.from].push(node)
    linked[wire.to].push(node)
    linked.push([wire.from, wire.to])
  }

  linked
}

// The board once these items are cut. Its shapes keep their order, but not their positions.
pub fn without(traced: Board, items: Set<NodeId>) -> Board {
  var shapes = List<Shape>(), positions = List<ShapeId>()
  for node, shape in traced.shapes {
    positions.push(shapes.size)
    if not items.has(node) { shapes.push(shape) }
  }

  var wires = List<Wire>()
  for at, wire in traced.wires {
    if items.has(traced.shapes.size + at) { continue }
    wires.push(Wire { ..wire, from: positions[wire.from], to: positions[wire.to] })
  }

  Board { shapes, wires, net_names: traced.net_names }
}
