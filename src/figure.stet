// The outline of a piece of copper, and the exact test of whether two of them touch.
import ./plane { Point, Rectangle, Segment, Separation }

pub type Width = Int where 0 <= it <= plane.max_coordinate

pub type Core = segment(Segment) | rectangle(Rectangle)

// All the points that are within half the width of the core, including those at the very edge.
pub data Figure { core: Core, width: Width }

pub fn Figure.disc(center: Point, diameter: Width) -> Figure {
  Figure.stroke(center, center, diameter)
}

// A wide line with rounded ends.
pub fn Figure.stroke(from: Point, to: Point, width: Width) -> Figure {
  Figure { core: :segment(Segment { from, to }), width }
}

pub fn Figure.rectangle(corner: Point, opposite: Point) -> Figure {
  Figure { core: :rectangle(Rectangle.between(corner, opposite)), width: 0 }
}

// Whether the two share at least one point.
pub fn Figure.touches(self, other: Figure) -> Bool {
  widths = i128(@width + other.width)
  @core.separation(other.core) <= widths * widths
}

// Two convex cores that don't cross are nearest at a corner of one of them.
fn Core.separation(self, other: Core) -> Separation {
  if @crossing(other) is not none { return 0 }
  min(@nearest_corner(other).separation, other.nearest_corner(self).separation)
}

data Corner { point: Point, separation: Separation }

// The corner or end of this core that's nearest to the other.
fn Core.nearest_corner(self, other: Core) -> Corner {
  measured = @corners().map(point => Corner { point, separation: other.separation_from(point) })
  measured.min_by(corner => corner.separation) else panic("every core has corners")
}

fn Core.corners(self) -> List<Point> {
  match self {
    :segment(segment) => [segment.from, segment.to]
    :rectangle(rectangle) => copy rectangle.corners()[..]
  }
}

fn Core.separation_from(self, point: Point) -> Separation {
  match self {
    :segment(segment) => segment.separation(point)
    :rectangle(rectangle) => rectangle.separation(point)
  }
}

// A diagonal of each core, if two of them cross. Cores that overlap with no corner of one in the
// other always have such a pair.
fn Core.crossing(self, other: Core) -> (Segment, Segment)? {
  theirs = other.diagonals()
  for ours in @diagonals() {
    if theirs.first_where(diagonal => ours.crosses(diagonal)) is some(diagonal) {
      return (ours, diagonal)
    }
  }

  none
}

// A segment is its own diagonal.
fn Core.diagonals(self) -> List<Segment> {
  match self {
    :segment(segment) => [segment]
    :rectangle(rectangle) => {
      [a, b, c, d] = rectangle.corners()
      [Segment { from: a, to: c }, Segment { from: b, to: d }]
    }
  }
}
