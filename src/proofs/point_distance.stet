// Why Segment.separation is the distance to the nearest point of the segment.
part of plane

spec fn exact_dot(origin: Point, a: Point, b: Point) -> Int {
  (a.x - origin.x) * (b.x - origin.x) + (a.y - origin.y) * (b.y - origin.y)
}

spec fn exact_cross(origin: Point, a: Point, b: Point) -> Int {
  (a.x - origin.x) * (b.y - origin.y) - (a.y - origin.y) * (b.x - origin.x)
}

// The squared distance to the point from the place that's `t` along, times t's whole squared.
spec fn miss(segment: Segment, t: Fraction, point: Point) -> Int {
  x = offset(segment.from.x, segment.to.x, t, point.x)
  y = offset(segment.from.y, segment.to.y, t, point.y)
  x * x + y * y
}

// Three ways to write the miss: from the start, from the end and from the foot of the
// perpendicular.
proof fn miss_identities(segment: Segment, t: Fraction, point: Point) {
  spec along = exact_dot(segment.from, segment.to, point)
  spec length = exact_dot(segment.from, segment.to, segment.to)
  spec across = exact_cross(segment.from, segment.to, point)
  spec rest = t.whole - t.part
  claim miss(segment, t, point)
    == length * (t.part * t.part)
      - 2 * along * (t.part * t.whole)
      + exact_dot(point, segment.from, segment.from) * (t.whole * t.whole)
  claim miss(segment, t, point)
    == length * (rest * rest)
      + 2 * (along - length) * (rest * t.whole)
      + exact_dot(point, segment.to, segment.to) * (t.whole * t.whole)
  claim miss(segment, t, point) * length
    == (length * t.part - along * t.whole) * (length * t.part - along * t.whole)
      + across * across * (t.whole * t.whole)
}

proof fn end_is_nearest(
  missed: Int,
  length: Int,
  lean: Int,
  end: Int,
  limit: Int,
  part: Int,
  whole: Int,
) {
  require length >= 0, lean >= 0, part >= 0, whole > 0, limit < 4 * end
  require missed == length * (part * part) + 2 * lean * (part * whole) + end * (whole * whole)
  claim 4 * missed > limit * (whole * whole)
}

proof fn foot_is_nearest(missed: Int, length: Int, slip: Int, across: Int, limit: Int, whole: Int) {
  require length > 0, whole > 0, limit * length < 4 * (across * across)
  require missed * length == slip * slip + across * across * (whole * whole)
  claim 4 * missed > limit * (whole * whole)
}

proof fn foot_is_near(missed: Int, length: Int, across: Int, limit: Int) {
  require length > 0, 4 * (across * across) <= limit * length
  require missed * length == across * across * (length * length)
  claim 4 * missed <= limit * (length * length)
}

proof fn is_reached_at(segment: Segment, t: Fraction, point: Point, limit: Int) {
  require t.is_proper(), 4 * miss(segment, t, point) <= limit * (t.whole * t.whole)
  claim segment.reaches(point, limit)
}

proof fn separation_by_cases(segment: Segment, point: Point, separation: Int, limit: Int) {
  spec along = exact_dot(segment.from, segment.to, point)
  spec length = exact_dot(segment.from, segment.to, segment.to)
  spec across = exact_cross(segment.from, segment.to, point)
  spec to_start = exact_dot(point, segment.from, segment.from)
  spec to_end = exact_dot(point, segment.to, segment.to)

  require if along <= 0 {
    separation == 4 * to_start
  } else if along >= length {
    separation == 4 * to_end
  } else {
    (separation - 1) * length < 4 * (across * across) <= separation * length
  }

  claim (separation <= limit) == segment.reaches(point, limit)

  prove length >= 0
  if limit < separation {
    prove every t: Fraction {
      if t.is_proper() { not segment.is_within(t, point, limit) }
    } by {
      miss_identities(segment, t, point)
      missed = miss(segment, t, point)
      if along <= 0 {
        end_is_nearest(missed, length, -along, to_start, limit, t.part, t.whole)
      } else if along >= length {
        end_is_nearest(missed, length, along - length, to_end, limit, t.whole - t.part, t.whole)
      } else {
        mul_monotonic(limit, separation - 1, length)
        foot_is_nearest(missed, length, length * t.part - along * t.whole, across, limit, t.whole)
      }
    }
  } else if along <= 0 {
    is_reached_at(segment, Fraction { part: 0, whole: 1 }, point, limit)
  } else if along >= length {
    is_reached_at(segment, Fraction { part: 1, whole: 1 }, point, limit)
  } else {
    foot = Fraction { part: along, whole: length }
    miss_identities(segment, foot, point)
    mul_monotonic(separation, limit, length)
    foot_is_near(miss(segment, foot, point), length, across, limit)
    is_reached_at(segment, foot, point, limit)
  }
}

proof fn foot_is_no_further_than_start(segment: Segment, point: Point) {
  spec along = exact_dot(segment.from, segment.to, point)
  spec length = exact_dot(segment.from, segment.to, segment.to)
  spec across = exact_cross(segment.from, segment.to, point)
  spec to_start = exact_dot(point, segment.from, segment.from)
  claim across * across <= 8 * max_coordinate * max_coordinate * length

  prove across * across + along * along == to_start * length
  mul_monotonic(to_start, 8 * max_coordinate * max_coordinate, length)
}
