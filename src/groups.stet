// Sorts a board's shapes into groups of connected copper.
import ./board { ShapeId }
import ./flood { Flood }
import ./links { Links }

// A group is known by its first shape.
pub type GroupId = ShapeId

// Returns each shape's group.
pub fn find(links: Links) -> List<GroupId> {
  var flooded = Flood.new(links)
  for shape in 0..links.size { flooded.spread(links, [shape]) }
  List.filled_by(links.size, shape => flooded.mark(shape).origin)
}

// Splits `shapes` by their groups, and keeps them in order.
pub fn split(group_of: [GroupId], shapes: [ShapeId]) -> Map<GroupId, List<ShapeId>> {
  shapes.group_by(shape => group_of[shape])
}
