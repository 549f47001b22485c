// Why two rectangles whose diagonals don't cross are nearest at a corner of one of them.
part of plane

spec fn point_box(point: Point) -> Rectangle { Rectangle { low: point, high: point } }

proof fn clamping_is_nearest(rectangle: Rectangle, point: Point, limit: Int) {
  spec nearest = rectangle.nearest_to(point)
  spec separation = box_separation(point_box(point), rectangle)
  claim separation == 4 * exact_dot(point, nearest, nearest)
  claim (separation <= limit) == rectangle.reaches(point, limit)

  (across, up) = clearances(point_box(point), rectangle)
  prove square(across) == square(nearest.x - point.x)
  prove square(up) == square(nearest.y - point.y)
  prove rectangle.has(nearest.place())
  prove every place: Place {
    if rectangle.has(place) and point.place().is_within(place, limit) { separation <= limit }
  } by {
    boxes_are_no_further(point_box(point), point.place(), rectangle, place, limit)
  }
}

pub spec fn Rectangle.reaches_a_corner(self, other: Rectangle, limit: Int) -> Bool {
  [a, b, c, d] = other.corners()
  @reaches(a, limit) or @reaches(b, limit) or @reaches(c, limit) or @reaches(d, limit)
}

// If one is wider and the other taller, they form a cross.
proof fn diagonals_of_a_cross(wide: Rectangle, tall: Rectangle) {
  require wide.low.x < tall.low.x, tall.high.x < wide.high.x
  require tall.low.y < wide.low.y, wide.high.y < tall.high.y
  claim wide.diagonals()[0].crosses(tall.diagonals()[0])
  claim tall.diagonals()[0].crosses(wide.diagonals()[0])

  // The tall one's diagonal starts below the wide one's, and ends above it.
  prove exact_cross(wide.low, wide.high, tall.low) < 0 < exact_cross(wide.low, wide.high, tall.high)
}

// Whether a goes beyond both ends of b, along either axis.
spec fn overhangs(a: Rectangle, b: Rectangle) -> Bool {
  (a.low.x < b.low.x and b.high.x < a.high.x) or (a.low.y < b.low.y and b.high.y < a.high.y)
}

proof fn a_corner_is_nearest(a: Rectangle, b: Rectangle, limit: Int) {
  require not overhangs(a, b), box_separation(a, b) <= limit
  claim b.reaches_a_corner(a, limit)

  x = if a.low.x >= b.low.x { a.low.x } else { a.high.x }
  y = if a.low.y >= b.low.y { a.low.y } else { a.high.y }
  clamping_is_nearest(b, Point { x, y }, limit)
}

pub proof fn nearest_at_a_corner(a: Rectangle, b: Rectangle, limit: Int) {
  require a.reaches_other(b, limit)
  claim a.diagonals()[0].crosses(b.diagonals()[0])
    or a.reaches_a_corner(b, limit)
    or b.reaches_a_corner(a, limit)

  prove every p: Place {
    every q: Place {
      if a.has(p) and b.has(q) and p.is_within(q, limit) {
        box_separation(a, b) <= limit and box_separation(b, a) <= limit
      }
    }
  } by {
    boxes_are_no_further(a, p, b, q, limit)
    nearness_is_mutual(p, q, limit)
    boxes_are_no_further(b, q, a, p, limit)
  }

  if not overhangs(a, b) {
    a_corner_is_nearest(a, b, limit)
  } else if not overhangs(b, a) {
    a_corner_is_nearest(b, a, limit)
  } else if a.low.x < b.low.x {
    diagonals_of_a_cross(a, b)
  } else {
    diagonals_of_a_cross(b, a)
  }
}
