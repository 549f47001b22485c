// Lays a straight bridge across a gap, and finds what it would touch on the way.
import ./board { Board, Kind, Shape, ShapeId }
import ./figure { Figure }
import ./groups { GroupId }
import ./nearest { Gap }
import ./plane { Segment }
import ./shape_index { Index }

pub data Route {
  gap: Gap,
  way: Segment,
  obstacles: List<ShapeId>,  // Copper of other groups, which a bare bridge would connect too.
}

// Whether a bare bridge along the route would touch the shape.
pub spec fn Route.passes_over(self, traced: Board, shape: ShapeId) -> Bool {
  opaque
  shape < traced.shapes.size and @probe(traced).is_in_contact(traced.shapes[shape])
}

// Whether its obstacles are just the shapes that it passes over, outside the groups at its ends.
pub spec fn Route.lists_obstacles(self, traced: Board, group_of: [GroupId]) -> Bool {
  opaque
  @gap.from < group_of.size and @gap.to < group_of.size and every shape: ShapeId {
    @obstacles.has(shape)
      == (shape < group_of.size
        and @passes_over(traced, shape)
        and group_of[shape] != group_of[@gap.from]
        and group_of[shape] != group_of[@gap.to])
  }
}

// The ends of a way are rounded, so a probe this wide is needed to cover the exact one.
const probe_width = 4

pub fn Route.across(gap: Gap, traced: Board, index: Index, group_of: [GroupId]) -> Route {
  proved require index.covers(traced.shapes)
  claim result.lists_obstacles(traced, group_of)

  way = traced.shapes[gap.from].figure.way_to(traced.shapes[gap.to].figure)
  ends = [group_of[gap.from], group_of[gap.to]]
  touched = index.touching(traced.shapes, probe_along(gap, way, traced))
  Route { gap, way, obstacles: touched.filter(shape => not ends.has(group_of[shape])).sorted() }
}

// A shape that covers a bare bridge along the route.
pub fn Route.probe(self, traced: Board) -> Shape { probe_along(@gap, @way, traced) }

fn probe_along(gap: Gap, way: Segment, traced: Board) -> Shape {
  // A bridge that has no one side of its own is tried on both, as a plated hole is.
  kind = if gap.side(traced) is some(side) { Kind.line(side) } else { Kind.hole }
  figure = Figure.stroke(way.from, way.to, probe_width)
  Shape { kind, figure, source: traced.shapes[gap.from].source }
}
