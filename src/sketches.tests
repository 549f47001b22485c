// Generated figures, and a slow model of contact that shares no arithmetic with the program.
import big { Integer }
import ./figure { Figure }
import ./plane { Point }

// On a grid this small, figures often line up, nest or just touch.
pub type Step = Int where -6 <= it <= 6
pub type Thickness = Int where 1 <= it <= 6
pub data Spot { x: Step, y: Step }

pub type Sketch =
  | disc(Spot, Thickness)
  | stroke(Spot, Spot, Thickness)
  | rectangle(Spot, Thickness, Thickness)

pub fn at(x: Int, y: Int) -> Point { Point { x, y } }

pub fn Spot.point(self, scale: Int = 1) -> Point { at(@x * scale, @y * scale) }

pub fn Sketch.figure(self, scale: Int = 1) -> Figure {
  match self {
    :disc(center, diameter) => Figure.disc(center.point(scale), diameter * scale)
    :stroke(from, to, width) => Figure.stroke(from.point(scale), to.point(scale), width * scale)
    :rectangle(corner, width, height) => {
      opposite = at((corner.x + width) * scale, (corner.y + height) * scale)
      Figure.rectangle(corner.point(scale), opposite)
    }
  }
}

data Vector { x: Integer, y: Integer }

fn vertices(figure: Figure) -> List<Point> {
  match figure.core {
    :segment(s) => [s.from, s.to]
    :rectangle(r) => [r.low, r.high, at(r.low.x, r.high.y), at(r.high.x, r.low.y)]
  }
}

fn squared(x: Integer, y: Integer) -> Integer { x.mul(x).add(y.mul(y)) }

fn turn(a: Vector, b: Vector) -> Int { a.x.mul(b.y).compare(a.y.mul(b.x)) }

// Whether the side from a to b comes within half of `reach` of the origin, by Heron's formula.
fn side_is_near(a: Vector, b: Vector, reach: Integer) -> Bool {
  to_a = squared(a.x, a.y)
  to_b = squared(b.x, b.y)
  base = squared(a.x.sub(b.x), a.y.sub(b.y))
  if to_a.mul_int(4).compare(reach.mul(reach)) <= 0 { return true }

  is_beside = to_a.compare(to_b.add(base)) < 0 and to_b.compare(to_a.add(base)) < 0
  sixteen_areas_squared = to_a.mul(to_b).mul_int(4).sub(to_a.add(to_b).sub(base).pow(2))
  is_beside and sixteen_areas_squared.compare(reach.mul(reach).mul(base)) <= 0
}

// Whether every vertex of the first is out of reach to the right of the second's, or above them.
fn is_far_beyond(first: Figure, second: Figure, gap: Int) -> Bool {
  reach = i128(gap) + first.width + second.width
  ours = vertices(first)
  theirs = vertices(second)
  ours.all(p => theirs.all(q => p.x - q.x > reach))
    or ours.all(p => theirs.all(q => p.y - q.y > reach))
}

// Whether the figures are at most `gap` apart. The differences between their cores' points fill the
// convex hull of their vertices' differences, so this asks how near that hull is to the origin.
pub fn are_within(first: Figure, second: Figure, gap: Int) -> Bool {
  // This only saves time on large boards.
  if is_far_beyond(first, second, gap) or is_far_beyond(second, first, gap) { return false }

  reach = Integer.from_int(gap).mul_int(2).add_int(first.width).add_int(second.width)
  hull = vertices(first).flat_map(p => vertices(second)
    .map(q => Vector { x: Integer.from_int(p.x - q.x), y: Integer.from_int(p.y - q.y) }))

  // The origin is strictly inside the hull if every vertex has another to its left.
  hull.all(a => hull.any(b => turn(a, b) > 0))
    or hull.any(a => hull.any(b => side_is_near(a, b, reach)))
}
