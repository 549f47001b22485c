// Why a segment is nearest to a rectangle at one of its own ends, or on one of the diagonals.
//
// Take a place on each, and slide both along the segment's direction, which keeps them as far
// apart. The one in the rectangle comes to a diagonal, unless the other runs out of segment first.
part of plane

spec fn Place.magnified(self, factor: Int) -> Place {
  Place { x: @x * factor, y: @y * factor, scale: @scale * factor }
}

proof fn has_same_offsets(a: Place, b: Place, c: Place, d: Place, factor: Int, limit: Int) {
  spec x = a.x * b.scale - b.x * a.scale
  spec y = a.y * b.scale - b.y * a.scale

  require factor > 0, c.scale * d.scale == a.scale * b.scale * factor
  require c.x * d.scale - d.x * c.scale == x * factor, c.y * d.scale - d.y * c.scale == y * factor

  claim a.is_within(b, limit) == c.is_within(d, limit)

  offsets_scale(
    x,
    y,
    a.scale * b.scale,
    c.x * d.scale - d.x * c.scale,
    c.y * d.scale - d.y * c.scale,
    c.scale * d.scale,
    factor,
    limit,
  )
}

proof fn offsets_scale(
  x: Int,
  y: Int,
  scale: Int,
  new_x: Int,
  new_y: Int,
  new_scale: Int,
  factor: Int,
  limit: Int,
) {
  require factor > 0, new_x == x * factor, new_y == y * factor, new_scale == scale * factor
  claim (4 * (square(x) + square(y)) <= limit * square(scale))
    == (4 * (square(new_x) + square(new_y)) <= limit * square(new_scale))

  scaling_keeps_comparison(4 * (x * x + y * y), limit * square(scale), factor * factor)
}

proof fn is_the_same_place(a: Place, b: Place, factor: Int, limit: Int) {
  require factor > 0
  claim a.is_within(b.magnified(factor), limit) == a.is_within(b, limit)

  has_same_offsets(a, b, a, b.magnified(factor), factor, limit)
}

// The place that's `t` along a copy of the segment which begins at `start`.
spec fn shifted(a: Segment, start: Place, t: Fraction) -> Place {
  Place {
    x: start.x * t.whole + (a.to.x - a.from.x) * (t.part * start.scale),
    y: start.y * t.whole + (a.to.y - a.from.y) * (t.part * start.scale),
    scale: start.scale * t.whole,
  }
}

proof fn sliding_keeps_distance(a: Segment, start: Place, t: Fraction, limit: Int) {
  require t.whole > 0
  claim a.place_at(t).is_within(shifted(a, start, t), limit)
    == a.from.place().is_within(start, limit)

  ours = a.place_at(t)
  theirs = shifted(a, start, t)
  has_same_offsets(a.from.place(), start, ours, theirs, t.whole * t.whole, limit)
}

proof fn range_has_no_holes(
  low: Int,
  high: Int,
  at: Int,
  step: Int,
  first: Int,
  second: Int,
  whole: Int,
  other_whole: Int,
) {
  require whole > 0, other_whole > 0, first <= 0 <= second or second <= 0 <= first
  require low * whole <= at * whole + step * first <= high * whole
  require low * other_whole <= at * other_whole + step * second <= high * other_whole
  claim low <= at <= high
}

// If the copy's line is in the rectangle both before one of its ends and beyond it, so is that end.
proof fn end_stays_inside(
  a: Segment,
  rectangle: Rectangle,
  start: Place,
  s: Fraction,
  r: Fraction,
  part: Int,
) {
  require start.scale > 0, s.is_proper(), r.whole > 0
  require (part == 0 and r.part < 0) or (part == 1 and r.part > r.whole)
  require rectangle.has(shifted(a, start, s)), rectangle.has(shifted(a, start, r))
  claim rectangle.has(shifted(a, start, end(part)))

  at = shifted(a, start, end(part))
  first = (s.part - part * s.whole) * start.scale
  second = (r.part - part * r.whole) * start.scale
  low = rectangle.low.place().magnified(start.scale)
  high = rectangle.high.place().magnified(start.scale)
  prove first <= 0 <= second or second <= 0 <= first
  range_has_no_holes(low.x, high.x, at.x, a.to.x - a.from.x, first, second, s.whole, r.whole)
  range_has_no_holes(low.y, high.y, at.y, a.to.y - a.from.y, first, second, s.whole, r.whole)
}

proof fn is_still_inside(rectangle: Rectangle, place: Place, factor: Int) {
  require factor > 0, rectangle.has(place)
  claim rectangle.has(place.magnified(factor))
}

pub proof fn segment_stays_inside(rectangle: Rectangle, a: Segment, t: Fraction) {
  require rectangle.has(a.from.place()), rectangle.has(a.to.place()), t.is_proper()
  claim rectangle.has(a.place_at(t))
}

// How far the place is to the left of a line through `origin` that's parallel to the segment.
spec fn leftward(a: Segment, origin: Point, place: Place) -> Int {
  (a.to.x - a.from.x) * (place.y - origin.y * place.scale)
    - (a.to.y - a.from.y) * (place.x - origin.x * place.scale)
}

// Whether a line through the place, parallel to a, cuts b.
spec fn slides_onto(a: Segment, place: Place, b: Segment) -> Bool {
  first = leftward(a, b.from, place)
  second = leftward(a, b.to, place)
  first != second and (first <= 0 <= second or second <= 0 <= first)
}

proof fn a_diagonal_is_in_the_way(a: Segment, rectangle: Rectangle, place: Place) {
  require rectangle.has(place), a.from != a.to
  require rectangle.low.x < rectangle.high.x, rectangle.low.y < rectangle.high.y
  claim slides_onto(a, place, rectangle.diagonals()[0])
    or slides_onto(a, place, rectangle.diagonals()[1])

  [rising, falling] = rectangle.diagonals()
  if a.from.x <= a.to.x and a.from.y <= a.to.y {
    prove slides_onto(a, place, falling)
  } else if a.from.x >= a.to.x and a.from.y >= a.to.y {
    prove slides_onto(a, place, falling)
  } else if a.from.x < a.to.x {
    prove slides_onto(a, place, rising)
  } else {
    prove slides_onto(a, place, rising)
  }
}

// Where a copy of the segment has to begin, for the place to be `s` along it.
spec fn start_for(a: Segment, s: Fraction, place: Place) -> Place {
  shifted(a, place, Fraction { part: -s.part, whole: s.whole })
}

// The copy's line meets b's at the first of these along the copy, and at the second along b.
spec fn meeting(a: Segment, start: Place, b: Segment, sign: Int) -> (Fraction, Fraction) {
  along_copy = sign * leftward(b, b.from, start)
  along_b = sign * leftward(a, b.from, start)
  whole = along_b - sign * leftward(a, b.to, start)
  (Fraction { part: along_copy, whole }, Fraction { part: along_b, whole })
}

proof fn lines_meet(a: Segment, start: Place, b: Segment, sign: Int) {
  spec at = meeting(a, start, b, sign)
  claim shifted(a, start, at.0) == b.place_at(at.1).magnified(start.scale)
}

pub proof fn places_reach(a: Segment, s: Fraction, b: Segment, t: Fraction, limit: Int) {
  require s.is_proper(), t.is_proper(), a.place_at(s).is_within(b.place_at(t), limit)
  claim a.reaches_other(b, limit)
}

proof fn slide_to_diagonal(
  a: Segment,
  s: Fraction,
  rectangle: Rectangle,
  place: Place,
  b: Segment,
  limit: Int,
) {
  require s.is_proper(), rectangle.has(place), a.place_at(s).is_within(place, limit)
  require rectangle.has(b.from.place()), rectangle.has(b.to.place()), slides_onto(a, place, b)
  claim a.reaches_other(b, limit)
    or rectangle.reaches(a.from, limit)
    or rectangle.reaches(a.to, limit)

  start = start_for(a, s, place)
  prove shifted(a, start, s) == place.magnified(s.whole * s.whole)
  is_the_same_place(a.place_at(s), place, s.whole * s.whole, limit)
  is_still_inside(rectangle, place, s.whole * s.whole)
  sliding_keeps_distance(a, start, s, limit)

  prove leftward(a, b.from, start) == leftward(a, b.from, place) * s.whole
  prove leftward(a, b.to, start) == leftward(a, b.to, place) * s.whole
  sign = if leftward(a, b.from, start) > leftward(a, b.to, start) { 1 } else { -1 }
  (r, t) = meeting(a, start, b, sign)
  lines_meet(a, start, b, sign)
  segment_stays_inside(rectangle, b, t)
  if r.is_proper() {
    sliding_keeps_distance(a, start, r, limit)
    is_the_same_place(a.place_at(r), b.place_at(t), start.scale, limit)
    places_reach(a, r, b, t, limit)
  } else {
    is_still_inside(rectangle, b.place_at(t), start.scale)
    part = if r.part < 0 { 0 } else { 1 }
    end_stays_inside(a, rectangle, start, s, r, part)
    sliding_keeps_distance(a, start, end(part), limit)
    prove a.place_at(end(0)) == a.from.place() and a.place_at(end(1)) == a.to.place()
  }
}

// A rectangle with no area is its own diagonal.
proof fn flat_is_diagonal(a: Segment, s: Fraction, rectangle: Rectangle, place: Place, limit: Int) {
  require s.is_proper(), rectangle.has(place), a.place_at(s).is_within(place, limit)
  require rectangle.low.x == rectangle.high.x or rectangle.low.y == rectangle.high.y
  claim a.reaches_other(rectangle.diagonals()[0], limit)

  b = rectangle.diagonals()[0]
  length = b.to.x - b.from.x + b.to.y - b.from.y
  if length == 0 {
    t = Fraction { part: 0, whole: place.scale }
    prove b.place_at(t) == place
  } else {
    t = Fraction {
      part: place.x + place.y - (b.from.x + b.from.y) * place.scale,
      whole: length * place.scale,
    }

    prove b.place_at(t) == place.magnified(length)
    is_the_same_place(a.place_at(s), place, length, limit)
    places_reach(a, s, b, t, limit)
  }
}

pub proof fn nearest_at_an_end_or_diagonal(
  a: Segment,
  s: Fraction,
  rectangle: Rectangle,
  place: Place,
  limit: Int,
) {
  require s.is_proper(), rectangle.has(place), a.place_at(s).is_within(place, limit)
  claim rectangle.reaches(a.from, limit)
    or rectangle.reaches(a.to, limit)
    or a.reaches_other(rectangle.diagonals()[0], limit)
    or a.reaches_other(rectangle.diagonals()[1], limit)

  [rising, falling] = rectangle.diagonals()
  if a.from == a.to {
    nearness_is_mutual(a.place_at(s), place, limit)
    is_the_same_place(place, a.from.place(), s.whole, limit)
  } else if rectangle.low.x == rectangle.high.x or rectangle.low.y == rectangle.high.y {
    flat_is_diagonal(a, s, rectangle, place, limit)
  } else if slides_onto(a, place, rising) {
    slide_to_diagonal(a, s, rectangle, place, rising, limit)
  } else {
    a_diagonal_is_in_the_way(a, rectangle, place)
    slide_to_diagonal(a, s, rectangle, place, falling, limit)
  }
}
