// Why two segments that don't cross are nearest at an end of one of them.
part of plane

pub spec fn an_end_reaches(a: Segment, b: Segment, limit: Int) -> Bool {
  a.reaches(b.from, limit)
    or a.reaches(b.to, limit)
    or b.reaches(a.from, limit)
    or b.reaches(a.to, limit)
}

spec fn straddles(a: Segment, b: Segment) -> Bool {
  first = exact_cross(a.from, a.to, b.from)
  second = exact_cross(a.from, a.to, b.to)
  (first < 0 and second > 0) or (first > 0 and second < 0)
}

// How far the place that's `t` along b is in a's direction, and to a's left. Both are multiplied by
// a's length and t's whole.
spec fn advance(a: Segment, b: Segment, t: Fraction) -> Int {
  offset(exact_dot(a.from, a.to, b.from), exact_dot(a.from, a.to, b.to), t, 0)
}

spec fn height(a: Segment, b: Segment, t: Fraction) -> Int {
  offset(exact_cross(a.from, a.to, b.from), exact_cross(a.from, a.to, b.to), t, 0)
}

spec fn square(n: Int) -> Int { n * n }

proof fn scaling_keeps_comparison(a: Int, b: Int, factor: Int) {
  require factor > 0
  claim (a <= b) == (a * factor <= b * factor)
}

proof fn rotation_keeps_length(dx: Int, dy: Int, x: Int, y: Int, along: Int, across: Int) {
  require along == -(dx * x + dy * y), across == dy * x - dx * y
  claim (x * x + y * y) * (dx * dx + dy * dy) == square(along) + square(across)
}

// The same test, along and across a in place of along the axes.
proof fn within_in_frame(a: Segment, s: Fraction, b: Segment, t: Fraction, limit: Int) {
  spec length = exact_dot(a.from, a.to, a.to)

  require length > 0

  claim a.is_within_other(s, b, t, limit)
    == (4 * (
      square(advance(a, b, t) * s.whole - length * s.part * t.whole)
        + square(height(a, b, t) * s.whole)
    ) <= limit * length * square(s.whole * t.whole))

  x = offset(a.from.x, a.to.x, s, 0) * t.whole - offset(b.from.x, b.to.x, t, 0) * s.whole
  y = offset(a.from.y, a.to.y, s, 0) * t.whole - offset(b.from.y, b.to.y, t, 0) * s.whole
  dx = a.to.x - a.from.x
  dy = a.to.y - a.from.y
  rotation_keeps_length(
    dx,
    dy,
    x,
    y,
    advance(a, b, t) * s.whole - length * s.part * t.whole,
    height(a, b, t) * s.whole,
  )
  scaling_keeps_comparison(
    4 * (x * x + y * y),
    limit * (s.whole * s.whole * (t.whole * t.whole)),
    length,
  )
}

// A pair of places is no further apart than another pair, if neither of its two offsets is larger.
proof fn smaller_offsets(
  x: Int,
  y: Int,
  scale: Int,
  new_x: Int,
  new_y: Int,
  new_scale: Int,
  limit: Int,
) {
  require scale > 0, new_scale > 0, 4 * (square(x) + square(y)) <= limit * square(scale)
  require (new_x * scale).abs() <= (x * new_scale).abs(),
    (new_y * scale).abs() <= (y * new_scale).abs()
  claim 4 * (square(new_x) + square(new_y)) <= limit * square(new_scale)

  squares_grow(new_x * scale, x * new_scale)
  squares_grow(new_y * scale, y * new_scale)
  scaling_keeps_comparison(4 * (square(x) + square(y)), limit * square(scale), square(new_scale))
  scaling_keeps_comparison(
    4 * (square(new_x) + square(new_y)),
    limit * square(new_scale),
    square(scale),
  )
}

pub proof fn squares_grow(a: Int, b: Int) {
  require a.abs() <= b.abs()
  claim a * a <= b * b
}

// Moving toward the lower end of a segment that stays on one side of a line brings it no higher.
proof fn moves_lower(first: Int, second: Int, t: Fraction, u: Fraction) {
  require t.is_proper(), u.is_proper(), not (first < 0 < second), not (second < 0 < first)
  require if first.abs() <= second.abs() {
    u.part * t.whole <= t.part * u.whole
  } else {
    u.part * t.whole >= t.part * u.whole
  }

  claim (offset(first, second, u, 0) * t.whole).abs()
    <= (offset(first, second, t, 0) * u.whole).abs()
}

// Replaces the places (s, t) by (r, u), which are level with each other and no higher.
proof fn slide_level(
  a: Segment,
  s: Fraction,
  b: Segment,
  t: Fraction,
  r: Fraction,
  u: Fraction,
  limit: Int,
) {
  spec length = exact_dot(a.from, a.to, a.to)

  require length > 0, s.is_proper(), t.is_proper(), r.is_proper(), u.is_proper()
  require a.is_within_other(s, b, t, limit)
  require advance(a, b, u) * r.whole == length * r.part * u.whole
  require (height(a, b, u) * t.whole).abs() <= (height(a, b, t) * u.whole).abs()

  claim a.is_within_other(r, b, u, limit)

  within_in_frame(a, s, b, t, limit)
  within_in_frame(a, r, b, u, limit)
  scaling_keeps_sizes(height(a, b, u) * t.whole, height(a, b, t) * u.whole, r.whole * s.whole)
  smaller_offsets(
    advance(a, b, t) * s.whole - length * s.part * t.whole,
    height(a, b, t) * s.whole,
    s.whole * t.whole,
    0,
    height(a, b, u) * r.whole,
    r.whole * u.whole,
    limit * length,
  )
}

proof fn scaling_keeps_sizes(a: Int, b: Int, factor: Int) {
  require a.abs() <= b.abs(), factor >= 0
  claim (a * factor).abs() <= (b * factor).abs()
}

// A place beyond one of a's ends is nearest to that end.
proof fn slide_to_end(a: Segment, s: Fraction, b: Segment, t: Fraction, r: Fraction, limit: Int) {
  spec length = exact_dot(a.from, a.to, a.to)

  require length > 0, s.is_proper(), t.is_proper(), a.is_within_other(s, b, t, limit), r.whole == 1
  require (r.part == 0 and advance(a, b, t) <= 0)
    or (r.part == 1 and advance(a, b, t) >= length * t.whole)

  claim a.is_within_other(r, b, t, limit)

  within_in_frame(a, s, b, t, limit)
  within_in_frame(a, r, b, t, limit)
  before = advance(a, b, t) * s.whole - length * s.part * t.whole
  after = advance(a, b, t) - length * r.part * t.whole
  scaling_keeps_sizes(after * s.whole, before, t.whole)
  smaller_offsets(
    before,
    height(a, b, t) * s.whole,
    s.whole * t.whole,
    after,
    height(a, b, t),
    t.whole,
    limit * length,
  )
}

spec fn end(part: Int) -> Fraction { Fraction { part, whole: 1 } }

proof fn ends_are_places(a: Segment, b: Segment, t: Fraction, limit: Int) {
  claim a.is_within_other(end(0), b, t, limit) == b.is_within(t, a.from, limit)
  claim a.is_within_other(end(1), b, t, limit) == b.is_within(t, a.to, limit)
  claim a.is_within_other(t, b, end(0), limit) == a.is_within(t, b.from, limit)
  claim a.is_within_other(t, b, end(1), limit) == a.is_within(t, b.to, limit)
}

// The fraction at which something that goes from `first` to `second` is `target`.
spec fn passing(first: Int, second: Int, target: Int) -> Fraction {
  Fraction { part: (target - first).abs(), whole: (second - first).abs() }
}

// If the target lies between one end's value and the value at t, it's passed between them.
proof fn passes_between(first: Int, second: Int, t: Fraction, target: Int, is_from_first: Bool) {
  spec start = if is_from_first { first } else { second }
  spec value = offset(first, second, t, 0)
  spec u = passing(first, second, target)

  require t.is_proper()
  require (start < target and value >= target * t.whole)
    or (start > target and value <= target * t.whole)

  claim u.is_proper() and offset(first, second, u, 0) == target * u.whole
  claim if is_from_first {
    u.part * t.whole <= t.part * u.whole
  } else {
    u.part * t.whole >= t.part * u.whole
  }
}

// If b stays on one side of a, slide along b toward its lower end, until either segment runs out.
proof fn slide_to_an_end(a: Segment, s: Fraction, b: Segment, t: Fraction, limit: Int) {
  require s.is_proper(), t.is_proper(), a.is_within_other(s, b, t, limit), not straddles(a, b)
  claim an_end_reaches(a, b, limit)

  length = exact_dot(a.from, a.to, a.to)
  first = exact_dot(a.from, a.to, b.from)
  second = exact_dot(a.from, a.to, b.to)
  first_height = exact_cross(a.from, a.to, b.from)
  second_height = exact_cross(a.from, a.to, b.to)
  is_first_lower = first_height.abs() <= second_height.abs()
  lower = if is_first_lower { first } else { second }
  if length <= 0 {
    point_is_its_end(a, s, b, t, limit)
  } else if advance(a, b, t) <= 0 or advance(a, b, t) >= length * t.whole {
    slide_to_end(a, s, b, t, end(if advance(a, b, t) <= 0 { 0 } else { 1 }), limit)
    ends_are_places(a, b, t, limit)
  } else if 0 <= lower <= length {
    r = Fraction { part: lower, whole: length }
    u = end(if is_first_lower { 0 } else { 1 })
    moves_lower(first_height, second_height, t, u)
    slide_level(a, s, b, t, r, u, limit)
    ends_are_places(a, b, r, limit)
  } else {
    target = if lower < 0 { 0 } else { length }
    u = passing(first, second, target)
    passes_between(first, second, t, target, is_first_lower)
    moves_lower(first_height, second_height, t, u)
    slide_level(a, s, b, t, end(if lower < 0 { 0 } else { 1 }), u, limit)
    ends_are_places(a, b, u, limit)
  }
}

proof fn point_is_its_end(a: Segment, s: Fraction, b: Segment, t: Fraction, limit: Int) {
  require exact_dot(a.from, a.to, a.to) <= 0,
    s.is_proper(),
    t.is_proper(),
    a.is_within_other(s, b, t, limit)
  claim b.is_within(t, a.from, limit)

  prove a.from.x == a.to.x and a.from.y == a.to.y

  scaling_keeps_comparison(4 * miss(b, t, a.from), limit * (t.whole * t.whole), s.whole * s.whole)
}

proof fn crossing_segments_meet(a: Segment, b: Segment, limit: Int) {
  require straddles(a, b), straddles(b, a), limit >= 0
  claim a.reaches_other(b, limit)

  s = passing(exact_cross(b.from, b.to, a.from), exact_cross(b.from, b.to, a.to), 0)
  t = passing(exact_cross(a.from, a.to, b.from), exact_cross(a.from, a.to, b.to), 0)
  prove offset(a.from.x, a.to.x, s, 0) == offset(b.from.x, b.to.x, t, 0)
  prove offset(a.from.y, a.to.y, s, 0) == offset(b.from.y, b.to.y, t, 0)
}

pub proof fn nearest_at_an_end(a: Segment, b: Segment, limit: Int) {
  require limit >= 0
  claim a.reaches_other(b, limit) == (a.crosses(b) or an_end_reaches(a, b, limit))

  if straddles(a, b) and straddles(b, a) {
    crossing_segments_meet(a, b, limit)
  } else {
    prove every s: Fraction {
      every t: Fraction {
        if s.is_proper() and t.is_proper() and a.is_within_other(s, b, t, limit) {
          an_end_reaches(a, b, limit)
        }
      }
    } by {
      // They don't cross, so one of them stays on one side of the other.
      if straddles(a, b) {
        slide_to_an_end(b, t, a, s, limit)
      } else {
        slide_to_an_end(a, s, b, t, limit)
      }
    }

    prove every t: Fraction {
      if t.is_proper()
          and (a.is_within(t, b.from, limit)
            or a.is_within(t, b.to, limit)
            or b.is_within(t, a.from, limit)
            or b.is_within(t, a.to, limit)) {
        a.reaches_other(b, limit)
      }
    } by {
      ends_are_places(a, b, t, limit)
    }
  }
}
