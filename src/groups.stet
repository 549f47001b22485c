// Sorts a board's shapes into groups of connected copper.
import ./board { ShapeId }
import ./flood { Flood }
import ./links { Links, are_connected, is_symmetric }

// A group is known by its first shape.
pub type GroupId = ShapeId

// Returns each shape's group.
pub fn find(links: Links) -> List<GroupId> {
  proved require is_symmetric(links)
  claim result.size == links.size

  // Linked shapes are in the same group, and each is connected to the first shape of its group.
  claim every a in 0..links.size {
    every b in links[a] { result[a] == result[b] }
  }

  claim every shape in 0..links.size { are_connected(links, shape, result[shape]) }

  var flooded = Flood.new(links)
  for shape in 0..links.size {
    invariant every a in 0..links.size {
      every b in links[a] { flooded.marks[a]?.origin == flooded.marks[b]?.origin }
    }

    flooded.spread(links, [shape])
  }

  prove every shape in 0..links.size {
    if flooded.marks[shape] is some(mark) { are_connected(links, shape, mark.origin) }
  } by {
    flood.leads_to_origin(flooded, links, shape)
  }

  List.filled_by(links.size, shape => flooded.mark(shape).origin)
}

// Splits `shapes` by their groups, and keeps them in order.
pub fn split(group_of: [GroupId], shapes: [ShapeId]) -> Map<GroupId, List<ShapeId>> {
  // Each shape is listed under its own group, and under no other.
  claim every shape in shapes {
    result.has(group_of[shape]) and result[group_of[shape]].has(shape)
  }

  claim every group, members in result {
    members.size > 0 and every shape in members { shapes.has(shape) and group_of[shape] == group }
  }

  shapes.group_by(shape => group_of[shape])
}
