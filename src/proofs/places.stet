// Facts about places, and how near the boxes that they're in have to be.
part of plane

pub proof fn nearness_is_mutual(a: Place, b: Place, limit: Int) {
  claim a.is_within(b, limit) == b.is_within(a, limit)
}

// How far apart two ranges are, or 0 if they overlap.
pub spec fn clearance(low: Int, high: Int, other_low: Int, other_high: Int) -> Int {
  max(0, max(low - other_high, other_low - high))
}

pub spec fn clearances(a: Rectangle, b: Rectangle) -> (Int, Int) {
  (clearance(a.low.x, a.high.x, b.low.x, b.high.x), clearance(a.low.y, a.high.y, b.low.y, b.high.y))
}

pub spec fn box_separation(a: Rectangle, b: Rectangle) -> Int {
  (x, y) = clearances(a, b)
  4 * (x * x + y * y)
}

pub proof fn boxes_are_no_further(a: Rectangle, p: Place, b: Rectangle, q: Place, limit: Int) {
  require a.has(p), b.has(q), p.is_within(q, limit)
  claim box_separation(a, b) <= limit

  smaller_offsets(
    p.x * q.scale - q.x * p.scale,
    p.y * q.scale - q.y * p.scale,
    p.scale * q.scale,
    clearance(a.low.x, a.high.x, b.low.x, b.high.x),
    clearance(a.low.y, a.high.y, b.low.y, b.high.y),
    1,
    limit,
  )
}

pub proof fn segment_places(a: Segment, s: Fraction, b: Segment, t: Fraction, limit: Int) {
  claim a.is_within_other(s, b, t, limit) == a.place_at(s).is_within(b.place_at(t), limit)
}

pub proof fn point_is_a_place(a: Segment, t: Fraction, point: Point, limit: Int) {
  claim a.is_within(t, point, limit) == point.place().is_within(a.place_at(t), limit)
}

pub proof fn side_is_bounded(x: Int, y: Int, length: Int) {
  require length >= 0, x * x + y * y <= length * length
  claim x <= length and y <= length
}
