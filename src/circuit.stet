// A board as a graph in which wires are nodes too, so that one can be cut just as a shape can.
import ./board { Board, NetId, Shape, ShapeId, Wire }
import ./links
import ./shape_index { Index }

part proofs/paths

// The shapes keep their positions, and the wires come after them.
pub type NodeId = Size

// Returns none if the node is a shape.
pub fn wire_at(traced: Board, node: NodeId) -> read Wire? {
  traced.wires.get(node - traced.shapes.size)
}

// An item is anything that may be cut, which is all but the pads.
pub fn is_item(traced: Board, node: NodeId) -> Bool {
  node >= traced.shapes.size or traced.shapes[node].kind is not :pad(_, _)
}

pub fn items(traced: Board) -> List<NodeId> {
  claim every node: NodeId {
    result.has(node) == (node < traced.shapes.size + traced.wires.size and is_item(traced, node))
  }

  nodes = List.filled_by(traced.shapes.size + traced.wires.size, node => NodeId(node))
  nodes.filter(node => is_item(traced, node))
}

spec fn ends_at(traced: Board, node: NodeId, pad: NodeId) -> Bool {
  traced.wires.get(node - traced.shapes.size) is some(wire) and (wire.from == pad or wire.to == pad)
}

// Whether they're shapes in contact, or a wire and a pad at its end.
pub spec fn are_adjacent(traced: Board, a: NodeId, b: NodeId) -> Bool {
  opaque
  ends_at(traced, a, b)
    or ends_at(traced, b, a)
    or (a < traced.shapes.size
      and b < traced.shapes.size
      and traced.shapes[a].is_in_contact(traced.shapes[b]))
}

// A list of nodes, however long.
spec data Trail { nodes: List<NodeId> }

// Whether the nodes run from one of the net's listed pads to `to`, and none of them is cut.
spec fn is_path(traced: Board, cuts: [NodeId], nodes: [NodeId], net: NetId, to: NodeId) -> Bool {
  nodes.size > 0
    and traced.listed_net(nodes[0]) == net
    and nodes[nodes.size - 1] == to
    and (every node in nodes { not cuts.has(node) })
    and every i in 1..nodes.size { are_adjacent(traced, nodes[i - 1], nodes[i]) }
}

// Whether the net is connected to the node once the cuts are made.
pub spec fn reaches(traced: Board, cuts: [NodeId], net: NetId, node: NodeId) -> Bool {
  opaque
  any trail: Trail { is_path(traced, cuts, trail.nodes, net, node) }
}

// Whether anything is connected to two nets once the cuts are made.
pub spec fn has_short(traced: Board, cuts: [NodeId]) -> Bool {
  opaque
  any node: NodeId {
    any ours: NetId {
      any theirs: NetId {
        ours != theirs and reaches(traced, cuts, ours, node) and reaches(traced, cuts, theirs, node)
      }
    }
  }
}

// Whether there would be a short if all the cuts but this one were made.
pub spec fn is_called_for(traced: Board, cuts: [NodeId], cut: NodeId) -> Bool {
  has_short(traced, cuts.filter(other => other != cut))
}

// For each node, those that it's next to. A wire lies between its pads here, whereas `links.Links`
// joins them directly.
pub type Neighbors = List<List<NodeId>>

// The neighbors are just the pairs that are adjacent on the board.
pub spec fn describes(neighbors: Neighbors, traced: Board) -> Bool {
  neighbors.size == traced.shapes.size + traced.wires.size
    and links.is_symmetric(neighbors)
    and (every a in 0..neighbors.size {
      every b: NodeId { neighbors[a].has(b) == are_adjacent(traced, a, b) }
    })
}

pub fn find_neighbors(traced: Board, index: Index) -> Neighbors {
  proved require index.covers(traced.shapes)
  claim describes(result, traced)

  var neighbors = traced.shapes.map(shape => index.touching(traced.shapes, shape))
  for at, wire in traced.wires {
    invariant neighbors.size == traced.shapes.size + at
    invariant every done in traced.wires[..at] {
      done.from < neighbors.size and done.to < neighbors.size
    }

    invariant every a in 0..neighbors.size {
      every b: NodeId {
        neighbors[a].has(b) == (b < neighbors.size and are_adjacent(traced, a, b))
      }
    }

    node = neighbors.size
    neighbors[wire.from].push(node)
    neighbors[wire.to].push(node)
    neighbors.push([wire.from, wire.to])
  }

  neighbors
}

// The board once the cuts are made. Its shapes keep their order, but not their positions.
pub fn without(traced: Board, cuts: Set<NodeId>) -> Board {
  var shapes = List<Shape>(), positions = List<ShapeId>()
  for node, shape in traced.shapes {
    positions.push(shapes.size)
    if not cuts.has(node) { shapes.push(shape) }
  }

  var wires = List<Wire>()
  for at, wire in traced.wires {
    if cuts.has(traced.shapes.size + at) { continue }
    wires.push(Wire { ..wire, from: positions[wire.from], to: positions[wire.to] })
  }

  Board { shapes, wires, net_names: traced.net_names }
}
