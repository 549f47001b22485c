// Finds the items that a net needs: those whose removal alone would part two of its pads.
import graph { UnionFind }
import ./board { Board, NetId }
import ./circuit { Neighbors, NodeId }

// For each node, the first net that needs it. A pad has none.
pub fn find(traced: Board, neighbors: Neighbors) -> List<NetId?> {
  walk = Walk.of(neighbors)
  var needs: List<NetId?> = List.filled(neighbors.size, none)

  // Each branch is only climbed by the first net that has pads both in it and outside it. After
  // that it's merged with its parent, so that later nets skip it.
  var climbed = UnionFind.new()
  pads = traced.listed_pads().sorted_by(pad => traced.net_of(pad))
  for (net, _), piece in pads.group_by(pad => (traced.net_of(pad), walk.root_of(pad))) {
    starts = piece.map(pad => walk.position(pad)).sorted()
    for start in starts {
      var at = climbed.find(start)
      while not (walk.holds(at, starts[0]) and walk.holds(at, starts[starts.size - 1])) {
        parent = walk.visits[at].parent else panic("a root's branch holds the whole piece")
        node = walk.visits[parent].node
        if walk.visits[at].earliest >= parent and circuit.is_item(traced, node) {
          needs[node] = needs[node] else net
        }

        _ = climbed.union(at, parent)
        at = climbed.find(parent)
      }
    }
  }

  needs
}

// A position in a walk's visits.
type Position = Size

// A visit's branch is itself and all that were first reached by way of it. Removing its parent cuts
// the branch off just when `earliest` isn't before the parent.
data Visit {
  node: NodeId,
  parent: Position?,
  root: Position,
  earliest: Position,  // the first visit that anything in the branch is next to
  end: Position,       // the first visit after the branch
  neighbors_tried: Size = 0,
}

// A depth-first walk of every group. It doesn't recurse, since a chain of copper can be very long.
type Walk { visits: List<Visit>, positions: List<Position?> }

fn Walk.of(neighbors: Neighbors) -> Walk {
  var walk = Walk { visits: [], positions: List.filled(neighbors.size, none) }
  for root in 0..neighbors.size {
    if walk.positions[root] is not none { continue }
    var at: Position? = walk.enter(root, none)
    while at is some(here) { at = walk.step(neighbors, here) }
  }

  walk
}

fn Walk.enter(edit self, node: NodeId, parent: Position?) -> Position {
  at = @visits.size
  root = if parent is some(above) { @visits[above].root } else { at }
  @positions[node] = at
  @visits.push(Visit { node, parent, root, earliest: at, end: at + 1 })
  at
}

// Tries the visit's next neighbor, or goes back if it has no more. Returns where the walk then is.
fn Walk.step(edit self, neighbors: Neighbors, at: Position) -> Position? {
  visit = @visits[at]
  if neighbors[visit.node].get(visit.neighbors_tried) is some(next) {
    @visits[at].neighbors_tried += 1
    seen = @positions[next] else return @enter(next, at)
    @visits[at].earliest = min(visit.earliest, seen)
    return at
  }

  parent = try visit.parent
  @visits[parent].earliest = min(@visits[parent].earliest, visit.earliest)
  @visits[parent].end = visit.end
  parent
}

fn Walk.position(self, node: NodeId) -> Position {
  @positions[node] else panic("the walk visits every node")
}

fn Walk.root_of(self, node: NodeId) -> Position { @visits[@position(node)].root }

fn Walk.holds(self, branch: Position, other: Position) -> Bool {
  branch <= other < @visits[branch].end
}
