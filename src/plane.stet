// Points, segments and boxes on a grid of whole numbers, and the exact distances between them.

part proofs/point_distance
part proofs/segment_distance
part proofs/places
part proofs/rectangle_distance
part proofs/segment_to_rectangle

pub const max_coordinate = 999_999_999_999_999_999

// Lengths count millionths of the board's unit. In this range, every product below fits an i128.
pub type Coordinate = Int where -max_coordinate <= it <= max_coordinate

pub data Point { x: Coordinate, y: Coordinate }

// Its ends may be the same point.
pub data Segment { from: Point, to: Point }

// A filled rectangle whose sides are parallel to the axes.
pub data Rectangle { low: Point, high: Point } where low.x <= high.x, low.y <= high.y

// A distance d is held as its *separation*, which is (2d)² rounded up. Copper only compares it with
// the square of a sum of two widths. That's a whole number, so the rounding never changes a result.
pub type Separation = i128 where 0 <= it <= max_separation

const max_separation: i128 = 32 * max_coordinate * max_coordinate

// The dot product of the vectors from `origin` to `a` and to `b`.
fn dot(origin: Point, a: Point, b: Point) -> i128 {
  i128(a.x - origin.x) * (b.x - origin.x) + i128(a.y - origin.y) * (b.y - origin.y)
}

// The cross product of the same vectors, which is positive if `b` is to the left of the way to `a`.
fn cross(origin: Point, a: Point, b: Point) -> i128 {
  i128(a.x - origin.x) * (b.y - origin.y) - i128(a.y - origin.y) * (b.x - origin.x)
}

// Any fraction from 0 to 1, however fine.
pub spec data Fraction { part: Int, whole: Int }

pub spec fn Fraction.is_proper(self) -> Bool { 0 <= @part <= @whole and @whole > 0 }

// How far `target` is from the place that's `t` of the way from `from` to `to`, times t's whole.
pub spec fn offset(from: Int, to: Int, t: Fraction, target: Int) -> Int {
  from * (t.whole - t.part) + to * t.part - target * t.whole
}

// Whether (2d)² is at most `limit`, where d is the distance to the point from the place that's `t`
// of the way along.
pub spec fn Segment.is_within(self, t: Fraction, point: Point, limit: Int) -> Bool {
  x = offset(@from.x, @to.x, t, point.x)
  y = offset(@from.y, @to.y, t, point.y)
  4 * (x * x + y * y) <= limit * (t.whole * t.whole)
}

pub spec fn Segment.reaches(self, point: Point, limit: Int) -> Bool {
  any t: Fraction { t.is_proper() and @is_within(t, point, limit) }
}

// Like `is_within`, from the place that's `s` along this segment to the one `t` along the other.
pub spec fn Segment.is_within_other(
  self,
  s: Fraction,
  other: Segment,
  t: Fraction,
  limit: Int,
) -> Bool {
  x = offset(@from.x, @to.x, s, 0) * t.whole - offset(other.from.x, other.to.x, t, 0) * s.whole
  y = offset(@from.y, @to.y, s, 0) * t.whole - offset(other.from.y, other.to.y, t, 0) * s.whole
  4 * (x * x + y * y) <= limit * (s.whole * s.whole * (t.whole * t.whole))
}

pub spec fn Segment.reaches_other(self, other: Segment, limit: Int) -> Bool {
  any s: Fraction {
    any t: Fraction {
      s.is_proper() and t.is_proper() and @is_within_other(s, other, t, limit)
    }
  }
}

// Any point at all whose coordinates are fractions, which are x / scale and y / scale.
pub spec data Place { x: Int, y: Int, scale: Int }

pub spec fn Point.place(self) -> Place { Place { x: @x, y: @y, scale: 1 } }

// Whether (2d)² is at most `limit`, where d is the distance between the two.
pub spec fn Place.is_within(self, other: Place, limit: Int) -> Bool {
  opaque
  x = @x * other.scale - other.x * @scale
  y = @y * other.scale - other.y * @scale
  4 * (x * x + y * y) <= limit * (@scale * @scale * (other.scale * other.scale))
}

pub spec fn Segment.place_at(self, t: Fraction) -> Place {
  Place { x: offset(@from.x, @to.x, t, 0), y: offset(@from.y, @to.y, t, 0), scale: t.whole }
}

pub spec fn Rectangle.has(self, place: Place) -> Bool {
  opaque
  place.scale > 0
    and @low.x * place.scale <= place.x <= @high.x * place.scale
    and @low.y * place.scale <= place.y <= @high.y * place.scale
}

pub spec fn Rectangle.reaches(self, point: Point, limit: Int) -> Bool {
  any place: Place { @has(place) and point.place().is_within(place, limit) }
}

pub spec fn Rectangle.reaches_other(self, other: Rectangle, limit: Int) -> Bool {
  any ours: Place {
    any theirs: Place {
      @has(ours) and other.has(theirs) and ours.is_within(theirs, limit)
    }
  }
}

pub fn Point.separation(self, other: Point) -> Separation { 4 * dot(self, other, other) }

pub fn Segment.separation(self, point: Point) -> Separation {
  claim never panics

  // No other point of the segment is nearer, and the rounding decides nothing.
  claim every limit: i128 { (result <= limit) == @reaches(point, limit) } by {
    separation_by_cases(self, point, result, limit)
  }

  along = dot(@from, @to, point)
  length_squared = dot(@from, @to, @to)
  if along <= 0 { return point.separation(@from) }
  if along >= length_squared { return point.separation(@to) }

  proof foot_is_no_further_than_start(self, point)
  divide_square((2 * cross(@from, @to, point)).abs(), length_squared)
}

// Returns n² / divisor, rounded up, though n² may be far too large for an i128.
fn divide_square(n: i128, divisor: i128) -> Separation {
  require 0 <= n, 0 < divisor
  proved require n * n <= max_separation * divisor
  claim never panics
  claim (result - 1) * divisor < n * n <= result * divisor

  n / divisor * n + (n.mul_div(n % divisor, divisor, :ceiling) else never)
}

// Whether each passes from one side of the other to its far side. Segments that meet in any other
// way have an end of one on the other.
pub fn Segment.crosses(self, other: Segment) -> Bool { @divides(other) and other.divides(self) }

fn Segment.divides(self, other: Segment) -> Bool {
  cross(@from, @to, other.from).sign() * cross(@from, @to, other.to).sign() < 0
}

// The rectangle that has these as opposite corners.
pub fn Rectangle.between(a: Point, b: Point) -> Rectangle {
  Rectangle {
    low: Point { x: min(a.x, b.x), y: min(a.y, b.y) },
    high: Point { x: max(a.x, b.x), y: max(a.y, b.y) },
  }
}

// In order around the rectangle.
pub fn Rectangle.corners(self) -> [Point; 4] {
  [@low, Point { x: @high.x, y: @low.y }, @high, Point { x: @low.x, y: @high.y }]
}

pub fn Rectangle.diagonals(self) -> [Segment; 2] {
  [a, b, c, d] = @corners()
  [Segment { from: a, to: c }, Segment { from: b, to: d }]
}

pub fn Rectangle.nearest_to(self, point: Point) -> Point {
  Point { x: point.x.clamp(@low.x, @high.x), y: point.y.clamp(@low.y, @high.y) }
}

pub fn Rectangle.separation(self, point: Point) -> Separation {
  // No other place in the rectangle is nearer.
  claim every limit: i128 { (result <= limit) == @reaches(point, limit) } by {
    clamping_is_nearest(self, point, limit)
  }

  point.separation(@nearest_to(point))
}

// Twice the distance, rounded up.
pub fn doubled_distance(separation: Separation) -> Int {
  claim 0 <= result <= 6 * max_coordinate and separation <= result * result
  claim result == 0 or (result - 1) * (result - 1) < separation

  var too_small = -1, enough = 6 * max_coordinate
  while enough - too_small > 1 {
    invariant -1 <= too_small < enough <= 6 * max_coordinate and separation <= enough * enough
    invariant too_small == -1 or too_small * too_small < separation

    middle = too_small + (enough - too_small) / 2
    if i128(middle) * middle >= separation { enough = middle } else { too_small = middle }
  }

  enough
}

// The rest of this module says where things are. Its answers are rounded to the grid, so they're
// for showing to people, and never decide whether copper touches.

// The point that's `part` of the `whole` way along.
pub fn Segment.point_at(self, part: i128, whole: i128) -> Point {
  require 0 <= part <= whole

  if whole == 0 { return @from }
  Point { x: interpolate(@from.x, @to.x, part, whole), y: interpolate(@from.y, @to.y, part, whole) }
}

fn interpolate(from: Coordinate, to: Coordinate, part: i128, whole: i128) -> Coordinate {
  offset =
    i128(to - from).mul_div(part, whole, :half_even) else panic("a part fits if the whole does")
  from + Int(offset)
}

pub fn Segment.nearest_to(self, point: Point) -> Point {
  length_squared = dot(@from, @to, @to)
  @point_at(dot(@from, @to, point).clamp(0, length_squared), length_squared)
}

pub fn Segment.intersection(self, other: Segment) -> Point {
  require @crosses(other)

  before = cross(other.from, other.to, @from).abs()
  after = cross(other.from, other.to, @to).abs()
  @point_at(before, before + after)
}
