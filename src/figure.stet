// The outline of a piece of copper, whether two of them touch, and where they come nearest.
import ./plane { Fraction, Place, Point, Rectangle, Segment, Separation }

part proofs/cores, proofs/shared_place

pub type Width = Int where 0 <= it <= plane.max_coordinate

pub type Core = segment(Segment) | rectangle(Rectangle)

// All the points that are within half the width of the core, including those at the very edge.
pub data Figure { core: Core, width: Width }

pub fn Figure.disc(center: Point, diameter: Width) -> Figure {
  Figure.stroke(center, center, diameter)
}

// A wide line with rounded ends.
pub fn Figure.stroke(from: Point, to: Point, width: Width) -> Figure {
  Figure { core: :segment(Segment { from, to }), width }
}

pub fn Figure.rectangle(corner: Point, opposite: Point) -> Figure {
  Figure { core: :rectangle(Rectangle.between(corner, opposite)), width: 0 }
}

pub spec fn Core.has(self, place: Place) -> Bool {
  opaque
  match self {
    :segment(segment) => any t: Fraction { t.is_proper() and place == segment.place_at(t) }
    :rectangle(rectangle) => rectangle.has(place)
  }
}

// Whether (2d)² is at most `limit`, where d is the distance between some two places of the cores.
pub spec fn Core.reaches(self, other: Core, limit: Int) -> Bool {
  opaque
  any ours: Place {
    any theirs: Place {
      @has(ours) and other.has(theirs) and ours.is_within(theirs, limit)
    }
  }
}

pub spec fn Figure.has(self, place: Place) -> Bool {
  opaque
  place.scale > 0 and any center: Place {
    @core.has(center) and center.is_within(place, @width * @width)
  }
}

// The spec's rule for contact.
pub spec fn Figure.shares_a_place(self, other: Figure) -> Bool {
  opaque
  any place: Place { @has(place) and other.has(place) }
}

// Whether the two share at least one point.
pub fn Figure.touches(self, other: Figure) -> Bool {
  claim never panics
  claim result == @shares_a_place(other) by { sharing_is_reaching(self, other) }

  widths = i128(@width + other.width)
  @core.separation(other.core) <= widths * widths
}

// Whether their edges are at most `distance` apart.
pub spec fn Figure.is_within(self, other: Figure, distance: Int) -> Bool {
  opaque
  doubled = 2 * distance + @width + other.width
  distance >= 0 and @core.reaches(other.core, doubled * doubled)
}

// The distance between their edges, rounded up, so that it's only 0 if they touch.
pub fn Figure.gap(self, other: Figure) -> Int {
  claim @is_within(other, result)
  claim every distance: Int {
    if distance < result { not @is_within(other, distance) }
  }

  doubled_gap = plane.doubled_distance(@core.separation(other.core)) - @width - other.width
  if doubled_gap <= 0 { 0 } else { doubled_gap.ceil_div(2) }
}

// The shortest way from this figure's edge to the other's, rounded to the grid. If they touch, both
// of its ends are the same point, which they share.
pub fn Figure.way_to(self, other: Figure) -> Segment {
  way = @core.way_to(other.core)
  widths = @width + other.width
  doubled_length = plane.doubled_distance(way.from.separation(way.to))
  if @touches(other) or doubled_length <= widths {
    contact = way.point_at(@width, widths)
    return Segment { from: contact, to: contact }
  }

  Segment {
    from: way.point_at(@width, doubled_length),
    to: way.point_at(doubled_length - other.width, doubled_length),
  }
}

fn Core.way_to(self, other: Core) -> Segment {
  if @crossing(other) is some((ours, theirs)) {
    point = ours.intersection(theirs)
    return Segment { from: point, to: point }
  }

  ours = @nearest_corner(other)
  theirs = other.nearest_corner(self)
  if ours.separation <= theirs.separation {
    Segment { from: ours.point, to: other.nearest_to(ours.point) }
  } else {
    Segment { from: @nearest_to(theirs.point), to: theirs.point }
  }
}

fn Core.nearest_to(self, point: Point) -> Point {
  match self {
    :segment(segment) => segment.nearest_to(point)
    :rectangle(rectangle) => rectangle.nearest_to(point)
  }
}

// Two convex cores that don't cross are nearest at a corner of one of them.
fn Core.separation(self, other: Core) -> Separation {
  claim every limit: i128 {
    if limit >= 0 { (result <= limit) == @reaches(other, limit) }
  } by {
    nearest_at_a_corner_or_crossing(self, other, limit)
  }

  if @crossing(other) is not none { return 0 }
  min(@nearest_corner(other).separation, other.nearest_corner(self).separation)
}

data Corner { point: Point, separation: Separation }

// The corner or end of this core that's nearest to the other.
fn Core.nearest_corner(self, other: Core) -> Corner {
  claim every limit: i128 {
    (result.separation <= limit) == other.reaches_a_corner(self, limit)
  }

  match self {
    :segment(segment) => nearer(other.measure(segment.from), other.measure(segment.to))
    :rectangle(rectangle) => {
      [a, b, c, d] = rectangle.corners()
      nearer(nearer(other.measure(a), other.measure(b)), nearer(other.measure(c), other.measure(d)))
    }
  }
}

fn Core.measure(self, point: Point) -> Corner {
  Corner { point, separation: @separation_from(point) }
}

fn nearer(a: Corner, b: Corner) -> Corner {
  if a.separation <= b.separation { a } else { b }
}

// The smallest rectangle around the core.
pub fn Core.box(self) -> Rectangle {
  match self {
    :segment(segment) => Rectangle.between(segment.from, segment.to)
    :rectangle(rectangle) => rectangle
  }
}

fn Core.separation_from(self, point: Point) -> Separation {
  claim every limit: i128 { (result <= limit) == @reaches_point(point, limit) }

  match self {
    :segment(segment) => segment.separation(point)
    :rectangle(rectangle) => rectangle.separation(point)
  }
}

// A diagonal of each core, if two of them cross. A segment is its own diagonal. Cores that overlap
// with no corner of one in the other always have such a pair.
fn Core.crossing(self, other: Core) -> (Segment, Segment)? {
  claim (result is not none) == @diagonals_cross(other)

  match self {
    :segment(segment) => crossing_with(segment, other)
    :rectangle(rectangle) => {
      [rising, falling] = rectangle.diagonals()
      crossing_with(rising, other) else crossing_with(falling, other)
    }
  }
}

fn crossing_with(ours: Segment, other: Core) -> (Segment, Segment)? {
  match other {
    :segment(segment) => pair_if_crossing(ours, segment)
    :rectangle(rectangle) => {
      [rising, falling] = rectangle.diagonals()
      pair_if_crossing(ours, rising) else pair_if_crossing(ours, falling)
    }
  }
}

fn pair_if_crossing(a: Segment, b: Segment) -> (Segment, Segment)? {
  if a.crosses(b) { (a, b) } else { none }
}

pub proof fn contact_is_mutual(a: Figure, b: Figure) { claim a.touches(b) == b.touches(a) }

pub proof fn distance_is_mutual(a: Figure, b: Figure, distance: Int) {
  claim a.is_within(b, distance) == b.is_within(a, distance)
}
