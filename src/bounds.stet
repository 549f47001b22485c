// Boxes around figures, which rule out most pairs cheaply.
import ./figure { Figure }
import ./plane { clearance, max_coordinate }

part proofs/bounds

// A figure reaches beyond its core, and so beyond the range of a coordinate.
pub type Edge = Int where -2 * max_coordinate <= it <= 2 * max_coordinate

pub data Bounds { left: Edge, bottom: Edge, right: Edge, top: Edge }

pub fn Bounds.of(figure: Figure) -> Bounds {
  core = figure.core.box()
  margin = figure.width.ceil_div(2)
  Bounds {
    left: core.low.x - margin,
    bottom: core.low.y - margin,
    right: core.high.x + margin,
    top: core.high.y + margin,
  }
}

pub fn Bounds.union(self, other: Bounds) -> Bounds {
  Bounds {
    left: min(@left, other.left),
    bottom: min(@bottom, other.bottom),
    right: max(@right, other.right),
    top: max(@top, other.top),
  }
}

pub spec fn Bounds.contains(self, other: Bounds) -> Bool {
  @left <= other.left and other.right <= @right and @bottom <= other.bottom and other.top <= @top
}

// Whether the two share at least one point.
pub fn Bounds.overlaps(self, other: Bounds) -> Bool {
  @left <= other.right and other.left <= @right and @bottom <= other.top and other.bottom <= @top
}

// Whether the boxes are at most `distance` apart.
pub spec fn Bounds.is_within(self, other: Bounds, distance: Int) -> Bool {
  opaque
  across = clearance(@left, @right, other.left, other.right)
  up = clearance(@bottom, @top, other.bottom, other.top)
  distance >= 0 and across * across + up * up <= distance * distance
}

// Nothing in one box is nearer than this to anything in the other.
pub fn Bounds.squared_gap(self, other: Bounds) -> i128 {
  across = i128(max(0, max(@left - other.right, other.left - @right)))
  up = i128(max(0, max(@bottom - other.top, other.bottom - @top)))
  across * across + up * up
}

pub fn Bounds.longer_side(self) -> Int { max(@right - @left, @top - @bottom) }
